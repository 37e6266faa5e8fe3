// Why nothing that the console says or does depends on what it can't see.
part of day

// Two days that look alike from the console get the same advice, whatever apples are in the press
// or the line, and whoever is still to come.
pub proof fn advice_ignores_what_is_unseen(one: Day, other: Day) {
  require look_alike(one, other)
  claim if one.advice() returns advice {
    if other.advice() returns other_advice { identical(advice, other_advice) }
  }

  prove one.line.tickets() == other.line.tickets()
  prove one.line.slots() == other.line.slots()
  prove one.plant.readings() == other.plant.readings()
  prove one.plant.juice() == other.plant.juice()
  prove one.plant.backlog() == other.plant.backlog()
  prove one.own_loads_to_come() == other.own_loads_to_come()
  prove one.turns() == other.turns()
}

// The same goes for the decision that empties the press, or stops the clock to ask.
pub proof fn emptying_ignores_what_is_unseen(one: Day, other: Day, policy: Policy) {
  require look_alike(one, other)
  require one.unused_extra_time == other.unused_extra_time
  claim if one.is_due(policy) returns is_due {
    if other.is_due(policy) returns is_other_due { is_due == is_other_due }
  }

  advice_ignores_what_is_unseen(one, other)
}

// And for the times that a grower is offered, with the names beside them, and so for the
// suggestion.
pub proof fn offers_ignore_what_is_unseen(one: Day, other: Day, id: Int) {
  require look_alike(one, other)
  claim if one.offers(id) returns offered {
    if other.offers(id) returns other_offered { identical(offered, other_offered) }
  }

  prove one.line.tickets() == other.line.tickets()
  prove one.line.slots() == other.line.slots()
}

spec fn look_alike(one: Day, other: Day) -> Bool {
  (one.now, one.stage, one.working_ticks) == (other.now, other.stage, other.working_ticks)
    and (one.plant.heater, one.plant.served) == (other.plant.heater, other.plant.served)
    and one.plant.batches.size == other.plant.batches.size
    and every place, batch in one.plant.batches {
      gauges(batch) == gauges(other.plant.batches[place])
    }
    and one.line.waiting.size == other.line.waiting.size
    and every place, grower in one.line.waiting { told(grower) == told(other.line.waiting[place]) }
    and one.line.bookings.size == other.line.bookings.size
    and every place, booking in one.line.bookings {
      promised(booking) == promised(other.line.bookings[place])
    }
}

spec fn told(grower: Grower) -> (Int, Int, Int) { (grower.id, grower.loads.size, grower.leaves_at) }

spec fn promised(booking: Booking) -> (Int, Int, Bool) {
  (booking.at, booking.grower.loads.size, booking.started_at is none)
}

spec fn gauges(batch: Batch) -> (List<List<Milliliters>>, Int, Int, Int, Int) {
  (batch.meter, batch.loads_done, batch.in_tank, batch.bags, batch.remainder)
}
