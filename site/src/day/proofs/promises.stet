// Why a booking is kept.
part of day

// Whatever the owner does, a booked grower is served just once, and never before their time.
pub proof fn promises_are_kept(day: Day, place: Int) {
  require 0 <= place < day.line.bookings.size

  spec booking = day.line.bookings[place]
  spec id = booking.grower.id

  require day.invited.count(other => other == id) == 1

  spec times_started = day.plant.batches.count(batch => batch.grower.id == id)

  claim not any departure in day.line.sent_home { departure.grower.id == id }
  claim not any grower in day.line.waiting { grower.id == id }
  claim day.line.bookings.count(other => other.grower.id == id) == 1
  claim times_started == (if booking.started_at is none { 0 } else { 1 })
  claim if day.now < booking.at { times_started == 0 }
  claim if day.is_over() {
    times_started == 1 and day.plant.served == day.plant.batches.size
  }

  // They came just once, so their booking or its batch is the only place that they can be.
  spec owed = day.line.bookings.count(other => other.grower.id == id and other.started_at is none)
  spec begun =
    day.line.bookings.count(other => other.grower.id == id and other.started_at is not none)
  prove appearances(day.line, id) + times_started == 1
  prove if booking.started_at is none { owed >= 1 } else { begun >= 1 }
  prove day.line.bookings.count(other => other.grower.id == id) == owed + begun
  prove day.line.sent_home.count(departure => departure.grower.id == id) == 0
  prove day.line.waiting.count(grower => grower.id == id) == 0
}
