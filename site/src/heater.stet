// The pasteurizer's heater. Its burner only runs while juice is passing, since an empty coil would
// scorch. So a heater that's starved cools down, and has to be reheated before it's any use.
import ./units { Milliliters, ticks_per_minute }

// Temperatures are in tenths of a degree Celsius.
pub type Temperature = Int where air_temperature <= it <= working_temperature

pub const air_temperature = 150
pub const working_temperature = 780

// Juice that leaves the heater any cooler than this can't be bagged.
pub const safe_temperature = 720

pub const milliliters_per_tick = 1100
pub const milliliters_per_minute = milliliters_per_tick * ticks_per_minute

// Once the pump has run dry, it waits for this much juice, so that a trickle doesn't rattle it.
const priming_level = 6000

const warming_per_tick = 4
const cooling_per_tick = 4

pub type Activity = starved | reheating | bagging

// It was lit before the opening, and is nearly hot.
pub type Heater { pub readonly temperature: Temperature = 700, is_pumping: Bool = false }

pub fn Heater.new() -> Heater { Heater {} }

pub fn Heater.activity(self) -> Activity {
  if not @is_pumping { return :starved }
  if @temperature < safe_temperature { :reheating } else { :bagging }
}

// Runs for a tick, and returns how much of the tank's juice passed through. That juice leaves at
// the heater's new temperature.
pub fn Heater.run(edit self, in_tank: Milliliters, is_more_coming: Bool) -> Milliliters {
  claim result <= in_tank and result <= milliliters_per_tick
  claim if in_tank > 0 and not is_more_coming { result > 0 }

  needed = if not is_more_coming {
    1
  } else if @is_pumping {
    milliliters_per_tick
  } else {
    priming_level
  }

  @is_pumping = in_tank >= needed
  if not @is_pumping {
    @cool()
    return 0
  }

  @temperature = min(@temperature + warming_per_tick, working_temperature)
  min(in_tank, milliliters_per_tick)
}

// The heater loses less as it nears the temperature of the air.
fn Heater.cool(edit self) {
  above_air = @temperature - air_temperature
  @temperature -= (cooling_per_tick * above_air).ceil_div(working_temperature - air_temperature)
}

// How many ticks of pumping it takes to reach the safe temperature.
pub fn Heater.reheating_time(self) -> Int {
  max(safe_temperature - @temperature, 0).ceil_div(warming_per_tick)
}
