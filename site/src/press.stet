// How long the press takes over a load.
import ./units { minutes }

// Between two squeezes, the press is emptied and then loaded.
pub const emptying_time = minutes(2)
pub const loading_time = minutes(3)
pub const changeover = emptying_time + loading_time

// No load is squeezed for longer than this, whoever is in charge.
pub const longest_squeeze = minutes(20)

pub fn time_left_after(ticks_squeezed: Int) -> Int { max(longest_squeeze - ticks_squeezed, 0) }
