// The line of growers: who is waiting, who is booked or still to come, and who went home with their
// apples.
import ./bookings { Booking, Slot, are_soonest_first }
import ./growers { Grower, closing_time }
import ./units { Ticks, minutes }

// Turns are estimated at this long for each load, with its changeover.
pub const usual_load_time = minutes(11)

pub type Reason = out_of_time | closing | owner
pub data Departure { grower: Grower, at: Ticks, reason: Reason }

// All that the console is told about a waiting grower.
pub data Ticket { id: Int, loads: Size, leaves_at: Ticks }

// A waiting grower, and when their turn is likely to come.
pub data Turn { key id: Int, at: Ticks, is_too_late: Bool }

pub type Line {
  // This is private, since the console can't know who hasn't arrived yet.
  expected: List<Grower>,

  // Those in line who have no booking. They stand behind any booked growers who are back.
  pub readonly waiting: List<Grower> = [],

  // All of the day's bookings, soonest first. One stays here after its grower has been started.
  pub readonly bookings: List<Booking> = [],
  pub readonly sent_home: List<Departure> = [],
}
  // Only the owner can send a grower home before their deadline.
  claim every departure in @sent_home {
    departure.reason == :owner or departure.at >= departure.grower.leaves_at
  }

  // A booking is on a quarter hour, has half an hour's notice and ends by 15:00. No two overlap.
  claim every booking in @bookings {
    booking.at % minutes(15) == 0
      and booking.made_at + minutes(30) <= booking.at
      and booking.at + booking.grower.loads.size * minutes(15) <= minutes(6 * 60)
  }

  claim every later in 0..@bookings.size {
    every earlier in 0..later {
      @bookings[earlier].at + @bookings[earlier].grower.loads.size * minutes(15)
        <= @bookings[later].at
    }
  }

  // Nobody is started before their time.
  claim every booking in @bookings {
    if booking.started_at is some(start) { start >= booking.at }
  }

pub fn Line.new(growers: [Grower]) -> Line { Line { expected: growers } }

// How many times this grower appears in the line's lists.
pub spec fn appearances(line: Line, id: Int) -> Int {
  line.expected.count(grower => grower.id == id)
    + line.waiting.count(grower => grower.id == id)
    + line.bookings.count(booking => booking.grower.id == id and booking.started_at is none)
    + line.sent_home.count(departure => departure.grower.id == id)
}

// Each booked grower's id, with the time that they were given.
pub spec fn promises(line: Line) -> [(Int, Int)] {
  line.bookings.map(booking => (booking.grower.id, booking.at))
}

pub spec fn is_deserted(line: Line) -> Bool { line.expected.is_empty() and line.waiting.is_empty() }

// Lets in those who have arrived by now, and sends home those who can't wait any longer.
pub fn Line.catch_up(edit self, now: Ticks) {
  claim every id: Int { appearances(self, id) == appearances(old self, id) }
  claim every grower in @waiting { now < grower.leaves_at }
  claim identical(@bookings, old @bookings)

  // A departure has its true time, so the rule about deadlines can't be met by writing a later one.
  claim every departure in @sent_home[old @sent_home.size..] { departure.at == now }

  // Nobody joins the line, where the console can see them, before they arrive.
  claim if every grower in old @waiting { grower.arrives_at <= now } {
    every grower in @waiting { grower.arrives_at <= now }
  }

  claim if now >= closing_time { is_deserted(self) }

  while @expected.first() is some(next) and next.arrives_at <= now {
    @waiting.push(@expected.remove(0))
  }

  while @waiting.find_where(grower => grower.leaves_at <= now) is some(place) {
    reason: Reason = if now >= closing_time { :closing } else { :out_of_time }
    @sent_home.push(Departure { grower: @waiting.remove(place), at: now, reason })
  }
}

pub fn Line.call_next(edit self, now: Ticks) -> Grower? {
  claim result == (old @back(now).first()?.grower else old @waiting.first())
  claim every id: Int {
    appearances(self, id) + (if result?.id == id { 1 } else { 0 }) == appearances(old self, id)
  }

  // A booking only changes to record that its grower has been called.
  claim @bookings.size == old @bookings.size
  claim every place, booking in old @bookings {
    identical(@bookings[place], booking)
      or (booking.started_at is none
        and result?.id == booking.grower.id
        and identical(@bookings[place], Booking { ..booking, started_at: now }))
  }

  if @bookings.find_where(booking => booking.slot().is_back(now)) is some(place) {
    @bookings[place].started_at = now
    return @bookings[place].grower
  }

  if @waiting.is_empty() { return none }
  @waiting.remove(0)
}

pub fn Line.can_book(self, id: Int, at: Ticks, now: Ticks) -> Bool {
  place = @place_of(id) else return false
  Slot { at, loads: @waiting[place].loads.size }.is_free(@slots(), now)
}

// This does nothing unless the grower is waiting without a booking, and the time is free.
pub fn Line.book(edit self, id: Int, at: Ticks, now: Ticks) {
  claim every other: Int { appearances(self, other) == appearances(old self, other) }

  // The booking is for this grower and this time, and the others stay as they were.
  claim if old @can_book(id, at, now) {
    @bookings.size == old @bookings.size + 1 and any booking in @bookings {
      booking.grower.id == id and booking.at == at and booking.made_at == now
    }
  } else {
    identical(self, old self)
  }

  claim every booking in old @bookings {
    any kept in @bookings { identical(kept, booking) }
  }

  if not @can_book(id, at, now) { return }
  grower = @waiting.remove(@place_of(id) else panic("only a waiting grower can be booked"))
  place = @bookings.find_where(other => other.at > at) else @bookings.size
  @bookings.insert(place, Booking { grower, made_at: now, at })
}

// The grower may have left, or been called, since the owner saw them. Then this does nothing.
pub fn Line.send_home(edit self, id: Int, now: Ticks) {
  claim every other: Int { appearances(self, other) == appearances(old self, other) }
  claim identical(@bookings, old @bookings)

  // Nobody else is sent in their place.
  claim every departure in @sent_home[old @sent_home.size..] { departure.grower.id == id }

  place = @place_of(id) else return
  @sent_home.push(Departure { grower: @waiting.remove(place), at: now, reason: :owner })
}

// Puts a grower just ahead of another, or at the back if there's no such grower. Nobody gets ahead
// of a booked grower, so a move there ends just behind them all.
pub fn Line.move(edit self, id: Int, ahead_of: Int?) {
  claim every other: Int { appearances(self, other) == appearances(old self, other) }
  claim identical(@bookings, old @bookings)

  if ahead_of == id { return }
  place = @place_of(id) else return
  moved = @waiting.remove(place)
  is_ahead_of_booked = @bookings.any(booking => booking.grower.id == ahead_of)
  otherwise = if is_ahead_of_booked { 0 } else { @waiting.size }
  @waiting.insert(@waiting.find_where(grower => grower.id == ahead_of) else otherwise, moved)
}

fn Line.place_of(self, id: Int) -> Size? { @waiting.find_where(grower => grower.id == id) }

// The booked growers who have rejoined the line, at its head.
pub fn Line.back(self, now: Ticks) -> List<Booking> {
  @bookings.filter(booking => booking.slot().is_back(now))
}

pub fn Line.away(self, now: Ticks) -> List<Booking> {
  @bookings.filter(booking => now < booking.at)
}

// Everyone who is standing in line, from the front.
pub fn Line.in_order(self, now: Ticks) -> List<Grower> {
  @back(now).map(booking => booking.grower) + @waiting
}

// How many booked growers haven't been started yet.
pub fn Line.promises_left(self) -> Int { @bookings.count(booking => booking.started_at is none) }

pub fn Line.slots(self) -> List<Slot> { @bookings.map(booking => booking.slot()) }

pub fn Line.tickets(self) -> List<Ticket> {
  @waiting.map(grower => Ticket {
    id: grower.id,
    loads: grower.loads.size,
    leaves_at: grower.leaves_at,
  })
}

// Someone whose turn would come too late will have gone by then, so they hold nobody up.
pub fn turns(tickets: [Ticket], slots: [Slot], press_free_at: Ticks) -> List<Turn> {
  proved require are_soonest_first(slots)
  claim result.size == tickets.size
  claim every place, turn in result {
    turn.id == tickets[place].id and turn.is_too_late == (turn.at >= tickets[place].leaves_at)
  }

  // Each turn follows the one ahead of it, and every booking whose time has come by then.
  claim if result.first() is some(first) { first.at == press_free_at + booked_by(first.at, slots) }
  claim every place in 1..result.size {
    (ahead, loads) = (result[place - 1], tickets[place - 1].loads)
    result[place].at
      == ahead.at
        + (if ahead.is_too_late { 0 } else { loads * minutes(11) })
        + (booked_by(result[place].at, slots) - booked_by(ahead.at, slots))
  }

  var found = List<Turn>(), without_bookings = press_free_at
  for ticket in tickets {
    invariant without_bookings
      == (if found.last() is some(ahead) {
        ahead.at
          - booked_by(ahead.at, slots)
          + (if ahead.is_too_late { 0 } else { tickets[found.size - 1].loads * minutes(11) })
      } else {
        press_free_at
      })

    at = behind_bookings(without_bookings, slots)
    is_too_late = at >= ticket.leaves_at
    found.push(Turn { id: ticket.id, at, is_too_late })
    if not is_too_late { without_bookings += ticket.loads * usual_load_time }
  }

  found
}

// Puts a turn off for each booking that it would come at or after.
fn behind_bookings(turn: Ticks, slots: [Slot]) -> Ticks {
  proved require are_soonest_first(slots)
  claim result == turn + booked_by(result, slots)

  var at = turn
  for slot in slots {
    if slot.at > at { break }
    if not slot.is_started { at += slot.loads * usual_load_time }
  }

  at
}

// The press's time that's still owed to the bookings for this time or earlier.
spec fn booked_by(time: Int, slots: [Slot]) -> Int {
  slots.sum(slot => if slot.at <= time and not slot.is_started {
    slot.loads * minutes(11)
  } else {
    0
  })
}
