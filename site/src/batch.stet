// One grower's juice, from the press through a tank and into their bags.
import ./growers { Grower }
import ./heater { Temperature, safe_temperature }
import ./units { Milliliters }

pub const bag_size = 5000

pub type Batch {
  pub readonly grower: Grower,
  pub readonly tank: Int,

  // The flow meter's readings for each of the grower's loads, one for each tick of squeezing.
  pub readonly meter: List<List<Milliliters>>,
  pub readonly loads_done: Int = 0,
  pub readonly in_tank: Milliliters = 0,
  pub readonly bags: Int = 0,

  // This is what's in the bag that's being filled, and at the end it's the grower's odd jug.
  pub readonly remainder: Milliliters = 0,
  pub readonly sent_around: Milliliters = 0,
  pub readonly coolest_bagged: Temperature? = none,
}
  claim @meter.size == @grower.loads.size and 0 <= @loads_done <= @meter.size

  // Nobody's apples are thrown out unpressed.
  claim every load in 0..@loads_done { @meter[load].size >= 1 }

  // Every drop that was metered came from this grower's own apples.
  claim every load, readings in @meter {
    every tick, reading in readings { reading == @grower.loads[load].drip(tick) }
  }

  // Every drop that was metered is in the tank, a full bag or the remainder.
  claim @meter.sum(readings => readings.sum()) == @in_tank + @bags * 5000 + @remainder
  claim @bags >= 0 and @remainder < 5000

  // Nothing has been bagged below 72 °C.
  claim if @coolest_bagged is some(coolest) { coolest >= 720 } else { @bags + @remainder == 0 }

pub fn Batch.new(take grower: Grower, tank: Int) -> Batch {
  meter = List.filled(grower.loads.size, List<Milliliters>())
  Batch { grower, tank, meter }
}

// All that the press has given this grower so far.
pub fn Batch.juice(self) -> Int {
  claim result == @meter.sum(readings => readings.sum())

  @in_tank + @bagged()
}

pub fn Batch.bagged(self) -> Int {
  claim result == @bags * 5000 + @remainder

  @bags * bag_size + @remainder
}

pub fn Batch.loads_left(self) -> Int { @meter.size - @loads_done }

pub fn Batch.is_pressed(self) -> Bool { @loads_done == @meter.size }

pub fn Batch.is_finished(self) -> Bool {
  // The rule about tanks leans on this: there's no juice in the tank, and none to come.
  claim result == (@in_tank == 0 and @loads_done == @grower.loads.size)

  @is_pressed() and @in_tank == 0
}

// Squeezes the current load for a tick, and returns the juice that ran into the tank.
pub fn Batch.squeeze(edit self) -> Milliliters {
  require not @is_pressed()
  claim @meter[@loads_done] == old @meter[@loads_done] + [result]
  claim identical(self, Batch { ..old self, meter: @meter, in_tank: old @in_tank + result })

  drip = @grower.loads[@loads_done].drip(@meter[@loads_done].size)
  @meter[@loads_done].push(drip)
  @in_tank += drip
  drip
}

pub fn Batch.end_load(edit self) {
  require not @is_pressed() and not @meter[@loads_done].is_empty()

  @loads_done += 1
}

// This is the valve after the heater, and the only way from a tank to a bag.
pub fn Batch.pass_heater(edit self, amount: Milliliters, temperature: Temperature) {
  require amount <= @in_tank
  claim if temperature < 720 {
    identical(self, Batch { ..old self, sent_around: old @sent_around + amount })
  } else {
    @bagged() == old @bagged() + amount and @in_tank == old @in_tank - amount
  }

  if temperature < safe_temperature {
    @sent_around += amount
    return
  }

  filled = @remainder + amount
  @in_tank -= amount
  @bags += filled / bag_size
  @remainder = filled % bag_size
  @coolest_bagged = min(temperature, @coolest_bagged else temperature)
}
