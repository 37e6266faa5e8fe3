// The extra time that the owner gives a load, by pressing 2 min longer.
part of day

pub const extension = minutes(2)

pub fn Day.can_extend(self) -> Bool {
  @stage == :squeezing and @overtime_left() < time_left_after(@ticks_squeezed())
}

// Has the console leave this load in the press for longer than it would have.
pub fn Day.extend(edit self) {
  spec asked_for = old @overtime_left() + (if old @stage == :squeezing { minutes(2) } else { 0 })
  claim @overtime_left() == min(asked_for, max(minutes(20) - @ticks_squeezed(), 0))
  claim identical(self, Day { ..old self, allowance: @allowance })

  // The owner can ask for more time just when that adds some.
  claim old @can_extend() == (@overtime_left() > old @overtime_left())

  if @stage != :squeezing { return }
  @allowance = max(@allowance, @overtime.ticks) + extension
}

pub fn Day.overtime_left(self) -> Int {
  // The owner is never promised time that the load won't be given.
  claim result == 0 or @ticks_squeezed() + result <= minutes(20)

  min(max(@allowance - @overtime.ticks, 0), time_left_after(@ticks_squeezed()))
}

// How long the load should run past the advice, if the owner has asked for time and not used it.
pub fn Day.extra_time(self) -> Int? {
  spec unused = @allowance - @overtime.ticks
  spec to_go = if @advice().verdict is :squeeze(left) { left } else { 0 }
  spec foreseen = @ticks_squeezed() + to_go
  claim (result is none) == (@stage != :squeezing or unused <= 0)

  // The time so far, the time to go and the extra time never total more than 20 minutes.
  claim if result is some(extra) { extra == 0 or foreseen + extra <= minutes(20) }

  // Only that limit makes it less than the owner asked for.
  claim if result is some(extra) {
    0 <= extra <= unused and (extra == unused or foreseen + extra >= minutes(20))
  }

  if @stage != :squeezing or @allowance <= @overtime.ticks { return none }
  forecast = if @advice().verdict is :squeeze(left) { left } else { 0 }
  min(@overtime_left(), time_left_after(@ticks_squeezed() + forecast))
}
