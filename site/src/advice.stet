// When to empty the press. Each minute of squeezing is a minute that the next load has to wait, so
// the console sets a bar for what that minute is worth, and says to stop when the flow is under it.
import ./apples { kilos_per_load }
import ./curve { Curve }
import ./press { changeover, time_left_after }
import ./units { Milliliters, Ticks, minutes, whole_tenths }

// Flows are in milliliters a minute. Less than this isn't worth having, even with nobody waiting.
pub const trickle = 600

const percent_per_load = 12
const percent_per_grower_at_risk = 25
const flow_per_starved_tick = 25

// What the console can see around it. There's nothing here about what's inside any apple.
pub data Situation {
  // The flow that the press has averaged so far today, with its changeovers counted in.
  pace: Milliliters,
  loads_waiting: Size,
  growers_at_risk: Size,

  // The booked growers who are back, and haven't been started.
  kept_waiting: Size = 0,

  // How long the pasteurizer can run on the juice that's in the tanks.
  backlog: Ticks,

  // The next grower couldn't start anyway, since every tank is taken.
  is_next_blocked: Bool,

  // No haste could give anyone in line a turn, so they're left out of the counts above.
  is_line_too_late: Bool = false,
}

// The flow that a minute of squeezing has to beat, by the reason for each part.
pub data Bar { line: Milliliters = 0, pasteurizer: Milliliters = 0 }

pub fn Bar.total(self) -> Int { trickle + @line + @pasteurizer }

pub fn Situation.bar(self) -> Bar {
  // Only the trickle is left when no load is waiting, or the next one has no tank.
  claim if @loads_waiting == 0 or @is_next_blocked { result.line + result.pasteurizer == 0 }

  // However long the line is, it can't ask more of a minute than the press has been making.
  claim result.line <= @pace

  // The pasteurizer only has a say when it would run dry, and asks for at most 0.7 L a minute.
  claim result.pasteurizer <= (if @backlog < minutes(5) { 700 } else { 0 })

  // Every load counts, and every grower at risk or kept waiting, until they ask for the whole pace.
  claim if @loads_waiting > 0 and not @is_next_blocked {
    percent = min(12 * @loads_waiting + 25 * @growers_at_risk + 25 * @kept_waiting, 100)
    result.line == max(@pace - 600, 0) * percent / 100 / 100 * 100
  }

  if @loads_waiting == 0 or @is_next_blocked { return Bar {} }

  urgency = @loads_waiting * percent_per_load
    + (@growers_at_risk + @kept_waiting) * percent_per_grower_at_risk
  starved_ticks = max(changeover - @backlog, 0)
  Bar {
    line: whole_tenths(max(@pace - trickle, 0) * min(urgency, 100) / 100),
    pasteurizer: whole_tenths(starved_ticks * flow_per_starved_tick),
  }
}

// A longer line or a hungrier pasteurizer never makes the console more patient.
pub proof fn pressure_never_lowers_the_bar(calm: Situation, rushed: Situation) {
  require calm.pace == rushed.pace and calm.is_next_blocked == rushed.is_next_blocked
  require calm.loads_waiting <= rushed.loads_waiting and calm.kept_waiting <= rushed.kept_waiting
  require calm.growers_at_risk <= rushed.growers_at_risk and calm.backlog >= rushed.backlog
  claim calm.bar().line <= rushed.bar().line
  claim calm.bar().pasteurizer <= rushed.bar().pasteurizer
}

// `squeeze` has the ticks that are left until the flow should reach the bar or the load's time is
// up, if nothing changes.
pub type Verdict = measuring | squeeze(Int) | empty

pub data Advice { verdict: Verdict, bar: Bar, curve: Curve?, flow: Milliliters? }

pub fn advise(readings: [Milliliters], situation: Situation) -> Advice {
  claim if readings.size < 6 { result.verdict == :measuring }
  claim result.bar == situation.bar()
  claim (result.verdict == :empty)
    == (readings.size >= minutes(20) or (result.flow is some(flow) and flow < result.bar.total()))

  // The console never counts on time that the load won't be given.
  claim if result.verdict is :squeeze(left) { 1 <= left <= minutes(20) - readings.size }

  bar = situation.bar()
  ticks_squeezed = readings.size
  time_left = time_left_after(ticks_squeezed)
  fitted = curve.fit(readings) else {
    verdict: Verdict = if time_left == 0 { :empty } else { :measuring }
    return Advice { verdict, bar, curve: none, flow: none }
  }

  flow = fitted.flow_at(F64(ticks_squeezed)).to_int_clamped(0, Int.max_value())
  if time_left == 0 or flow < bar.total() {
    return Advice { verdict: :empty, bar, curve: fitted, flow }
  }

  time_at_bar = fitted.time_of_flow(F64(bar.total()))
  ticks_left = (time_at_bar - F64(ticks_squeezed)).ceil().to_int_clamped(1, time_left)

  // A few spluttering readings can look nearly level, and foretell more juice than the apples
  // weigh.
  foretold = readings.sum() + fitted.juice_between(ticks_squeezed, ticks_squeezed + ticks_left)
  verdict: Verdict = if foretold > kilos_per_load * 1000 {
    :measuring
  } else {
    :squeeze(ticks_left)
  }

  Advice { verdict, bar, curve: fitted, flow }
}
