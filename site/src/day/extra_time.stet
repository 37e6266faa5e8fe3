// Extra time is what the owner asks for with 2 min longer. The console leaves the load in the press
// until it's used up, and each tick of squeezing past the advice uses a tick of it.
part of day

pub const extra_time_per_press = minutes(2)

// What the owner can be told. There's no room if the load should reach 20 minutes anyway.
pub type ExtraTime = not_asked_for | no_room | expected(Ticks)

// Extra time puts off the console's decision, so it means nothing by hand or between squeezes.
fn Day.heeds_extra_time(self, policy: Policy) -> Bool {
  policy == :console and @stage == :squeezing
}

// Whether 2 min longer works.
pub fn Day.can_extend(self, policy: Policy) -> Bool {
  claim if policy != :console { not result }
  claim if result { @can_replay_extend() }

  @heeds_extra_time(policy) and @unused_extra_time < time_left_after(@ticks_squeezed())
}

// This is looser than `can_extend`, since a kept day may have presses that added nothing, and
// doesn't record who was to empty the press at each.
pub fn Day.can_replay_extend(self) -> Bool {
  @stage == :squeezing and @ticks_squeezed() < longest_squeeze
}

pub fn Day.extend(edit self) {
  spec added = if old @stage == :squeezing { minutes(2) } else { 0 }
  claim @unused_extra_time == old @unused_extra_time + added
  claim identical(self, Day { ..old self, unused_extra_time: @unused_extra_time })

  // The owner can ask for more time just when that adds some within the 20 minutes.
  spec time_left = max(minutes(20) - old @ticks_squeezed(), 0)
  claim old @can_extend(:console)
    == (min(@unused_extra_time, time_left) > min(old @unused_extra_time, time_left))

  if @stage == :squeezing { @unused_extra_time += extra_time_per_press }
}

// How long the load should run past the advice, as things stand.
pub fn Day.extra_time(self, policy: Policy) -> ExtraTime {
  spec unused = @unused_extra_time
  spec to_go = if @advice().verdict is :squeeze(left) { left } else { 0 }
  spec foreseen = @ticks_squeezed() + to_go
  claim (result == :not_asked_for) == (policy != :console or @stage != :squeezing or unused == 0)

  // The owner is never promised time that the load won't be given. The time so far, the time to go
  // and the extra time never total more than 20 minutes.
  claim if result is :expected(extra) { foreseen + extra <= minutes(20) }

  // Only that limit makes it less than the owner asked for.
  claim if result == :no_room { foreseen >= minutes(20) }
  claim if result is :expected(extra) {
    1 <= extra <= unused and (extra == unused or foreseen + extra >= minutes(20))
  }

  if not @heeds_extra_time(policy) or @unused_extra_time == 0 { return :not_asked_for }

  forecast = if @advice().verdict is :squeeze(left) { left } else { 0 }
  room = time_left_after(@ticks_squeezed() + forecast)
  if room == 0 { :no_room } else { :expected(min(@unused_extra_time, room)) }
}
