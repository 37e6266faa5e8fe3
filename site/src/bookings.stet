// The times that growers have been promised, and the times that are still free to promise.
import ./growers { Grower, closing_time }
import ./units { Ticks, minutes }

// Bookings start on a quarter hour, and hold one for each load.
const quarter_hour = minutes(15)
const least_notice = minutes(30)

pub data Booking { grower: Grower, made_at: Ticks, at: Ticks, started_at: Ticks? = none }

// All that the console is told about a booking.
pub data Slot { at: Ticks, loads: Size, is_started: Bool = false }

pub fn Booking.slot(self) -> Slot {
  Slot { at: @at, loads: @grower.loads.size, is_started: @started_at is not none }
}

pub fn Slot.is_back(self, now: Ticks) -> Bool { @at <= now and not @is_started }

fn Slot.ends_at(self) -> Int { @at + @loads * quarter_hour }

pub spec fn are_soonest_first(slots: [Slot]) -> Bool {
  every later in 0..slots.size {
    every earlier in 0..later { slots[earlier].at <= slots[later].at }
  }
}

// Whether this slot could be booked now, beside those that the day already has.
pub fn Slot.is_free(self, taken: [Slot], now: Ticks) -> Bool {
  claim result == is_bookable(@at, @loads, taken, now)

  @at % quarter_hour == 0
    and now + least_notice <= @at <= closing_time - @loads * quarter_hour
    and taken.all(other => other.ends_at() <= @at or @ends_at() <= other.at)
}

pub spec fn is_bookable(at: Int, loads: Int, taken: [Slot], now: Int) -> Bool {
  ends_at = at + loads * minutes(15)
  at % minutes(15) == 0
    and at - now >= minutes(30)
    and ends_at <= minutes(6 * 60)
    and not any other in taken {
      other.at < ends_at and at < other.at + other.loads * minutes(15)
    }
}

// Each slot that a grower with this many loads could be given now, soonest first.
pub fn free_slots(loads: Size, taken: [Slot], now: Ticks) -> List<Slot> {
  claim every slot in result {
    slot.loads == loads and is_bookable(slot.at, loads, taken, now)
  }

  claim every at: Ticks {
    if is_bookable(at, loads, taken, now) { result.has(Slot { at, loads }) }
  }

  List
    .filled_by(closing_time / quarter_hour + 1, quarter => Slot {
      at: quarter * quarter_hour,
      loads,
    })
    .filter(slot => slot.is_free(taken, now))
}

// How long after their promised time a booked grower was started.
pub data Wait { name: Text, ticks: Int }

// Of equal waits, this is the earliest booking's.
pub fn longest_wait(bookings: [Booking]) -> Wait? {
  waits = bookings.filter_map(booking => Wait {
    name: booking.grower.name,
    ticks: (try booking.started_at) - booking.at,
  })

  waits.min_by(wait => -wait.ticks)
}
