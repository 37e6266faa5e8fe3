// The rules that every tick keeps, which `Day.step` claims of the day before it and after it.
part of day

// A squeeze ends just when it's due, and otherwise the meter takes one more reading.
spec fn squeezes_until_due(before: Day, after: Day, policy: Policy) -> Bool {
  if before.stage != :squeezing { return true }
  if before.is_due(policy) { return after.stage is :emptying(_) }
  after.stage == :squeezing and after.plant.readings().size == before.plant.readings().size + 1
}

// The counts that the console decides by follow the press and the advice, and nothing else.
spec fn keeps_count(before: Day, after: Day) -> Bool {
  is_past_advice =
    before.stage == :squeezing and after.stage == :squeezing and before.advice().verdict == :empty
  past_advice = if is_past_advice { 1 } else { 0 }
  is_new_load = after.stage == :loading(loading_time)

  after.working_ticks == before.working_ticks + (if before.stage == :idle { 0 } else { 1 })
    and after.past_advice_today.ticks == before.past_advice_today.ticks + past_advice
    and after.unused_extra_time
      == (if is_new_load { 0 } else { max(before.unused_extra_time - past_advice, 0) })
}

// No bag gains any juice in a tick that leaves the heater under 72 °C.
spec fn bags_nothing_cool(before: Day, after: Day) -> Bool {
  after.plant.heater.temperature >= 720 or every place, batch in before.plant.batches {
    after.plant.batches[place].bagged() == batch.bagged()
  }
}

// From 15:00, a grower is only started if that uses up a booking.
spec fn starts_only_the_booked_after_closing(before: Day, after: Day) -> Bool {
  after.now < minutes(6 * 60)
    or after.plant.batches.size + after.line.promises_left()
      == before.plant.batches.size + before.line.promises_left()
}

// A tick starts at most one grower. Once a booked grower's time has come, only they or an earlier
// booking can be started.
spec fn starts_bookings_in_turn(before: Day, after: Day) -> Bool {
  started = after.plant.batches.size - before.plant.batches.size
  if started <= 0 { return true }

  started == 1 and every owed in before.line.bookings {
    owed.started_at is not none or owed.at > after.now or any booking in after.line.bookings {
      booking.grower.id == after.plant.batches.last()?.grower.id
        and booking.started_at == after.now
        and booking.at <= owed.at
    }
  }
}

// While there's a tank, the press is never left idle with anyone in line, booked or not.
spec fn is_not_idle_needlessly(day: Day) -> Bool {
  if day.stage != :idle or not day.plant.has_free_tank() { return true }

  day.line.waiting.is_empty() and every booking in day.line.bookings {
    booking.started_at is not none or booking.at > day.now
  }
}

// Every tick brings the end of the day nearer, whoever is in charge.
spec fn nears_the_end(before: Day, after: Day) -> Bool {
  if before.is_over() { identical(after, before) } else { work_left(after) < work_left(before) }
}
