// Apples, and the juice that a load of them will really give. The console never sees this curve.
import random { Rng }
import ./press { longest_squeeze }
import ./units { Milliliters, Ticks, seconds_per_tick }

pub const kilos_per_load = 120

// `half_seconds` is how long ripe fruit takes to give half of its juice.
pub table Variety | label: Str       | milliliters_per_kilo: Int | half_seconds: Int {
  gravenstein     | "Gravenstein"    | 740                       | 70
  mcintosh        | "McIntosh"       | 700                       | 125
  northern_spy    | "Northern Spy"   | 710                       | 85
  granny_smith    | "Granny Smith"   | 680                       | 55
  dabinett        | "Dabinett"       | 650                       | 110
  kingston_black  | "Kingston Black" | 620                       | 95
  golden_russet   | "Golden Russet"  | 580                       | 65
}

// Firm fruit holds less juice but drains freely. Soft fruit turns to a paste that clogs the cloths.
pub table Ripeness | juice_percent: Int | time_percent: Int {
  firm             | 88                 | 80
  ripe             | 100                | 100
  soft             | 104                | 180
}

// One filling of the press. `drips` has the juice that it gives in each tick of squeezing.
pub type Load { drips: List<Milliliters> }

pub fn Load.new(drips: [Milliliters]) -> Load { Load { drips } }

// After t seconds a load has given t / (t + half) of its juice. No two loads are quite alike, and
// the flow splutters from tick to tick.
pub fn Load.grown(variety: Variety, ripeness: Ripeness, edit rng: Rng) -> Load {
  usual_juice = kilos_per_load * variety.milliliters_per_kilo * ripeness.juice_percent / 100
  juice = varied(usual_juice, 6, edit rng)
  half = varied(variety.half_seconds * ripeness.time_percent / 100, 15, edit rng)

  var drips = List<Milliliters>()
  for tick in 0..longest_squeeze {
    (from, to) = (tick * seconds_per_tick, (tick + 1) * seconds_per_tick)
    drips.push(varied(juice * to / (to + half) - juice * from / (from + half), 18, edit rng))
  }

  Load { drips }
}

fn varied(amount: Int, percent: Int, edit rng: Rng) -> Int {
  amount * rng.between(100 - percent, 100 + percent) / 100
}

// The juice that runs in this tick of the squeeze. A load that has run out gives none.
pub fn Load.drip(self, tick: Ticks) -> Milliliters { @drips.get(tick) else 0 }
