// What the owner can choose about how a day is played.
import json { Json }
import ./day { Policy }

pub table Speed | label: Str | ticks_per_second: F64 {
  normal        | "1×"       | 3.0
  fast          | "4×"       | 12.0
  fastest       | "16×"      | 48.0
}

pub table Control | label: Str | policy: Policy | hint: Str {
  console         | "Console"  | :console       | "The console empties each load, unless you step in."
  ask             | "Ask me"   | :console       | "The clock stops whenever the console would empty a load."
  by_hand         | "By hand"  | :nothing       | "The console only advises. A forgotten load ends at 20 minutes."
}

// Extra time goes by the policy, so this is what makes By hand the one setting without it.
claim every control: Control { (control.policy == :console) == (control != :by_hand) }

pub Speed is Json
pub Control is Json
