// The simulation counts in whole ticks and milliliters, so no juice is lost to rounding.

pub type Ticks = Int where it >= 0
pub type Milliliters = Int where it >= 0

pub const seconds_per_tick = 10
pub const ticks_per_minute = 60 / seconds_per_tick

pub fn minutes(count: Int) -> Int { count * ticks_per_minute }

// The page shows liters to one decimal. Amounts that are cut down to that still add up on screen.
pub fn whole_tenths(milliliters: Int) -> Int { milliliters / 100 * 100 }
