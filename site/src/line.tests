import ./helpers { grower_with }

fn sample() -> Line {
  Line([
    grower_with(0, [[], []], leaves_at: minutes(60)),
    grower_with(1, [[], [], []], leaves_at: minutes(27)),
    grower_with(2, [[]], arrives_at: 5),
  ])
}

fn ids(line: Line) -> List<Int> { line.waiting.map(grower => grower.id) }

fn departures(line: Line) -> List<(Int, Int, Reason)> {
  line.sent_home.map(departure => (departure.grower.id, departure.at, departure.reason))
}

test "growers join when they arrive, and leave when their time is up" {
  var line = sample()
  line.catch_up(4)
  expect ids(line) == [0, 1] and line.tickets().map(ticket => ticket.loads) == [2, 3]
  line.catch_up(161)
  expect ids(line) == [0, 1, 2]
  line.catch_up(162)
  expect ids(line) == [0, 2]

  expect line.call_next(162)?.id == 0
  line.catch_up(closing_time)
  expect line.call_next(closing_time) is none
  expect departures(line) == [(1, 162, :out_of_time), (2, closing_time, :closing)]
}

test "the owner moves growers and sends them home, and a second try does nothing" {
  var line = sample()
  line.catch_up(5)
  line.move(2, 0)
  expect ids(line) == [2, 0, 1]
  line.move(2, none)
  line.move(0, 0)
  expect ids(line) == [0, 1, 2]

  for _ in 0..2 { line.send_home(1, 9) }
  line.move(1, 0)
  expect ids(line) == [0, 2] and departures(line) == [(1, 9, :owner)]
}

// Growers 0 to 7 are in line, and nobody has the id 8.
type Id = Int where 0 <= it <= 8
type Change = move(Id, Id?) | send_home(Id) | call_next

test "a long line agrees with a plain list, whatever the owner does" (changes: List<Change>) {
  var line = Line(List.filled_by(8, id => grower_with(id, [[]])))
  line.catch_up(0)
  var order = List.filled_by(8, id => Int(id)), gone = List<Int>()
  for change in changes {
    match change {
      :move(id, ahead_of) => {
        line.move(id, ahead_of)
        if order.has(id) and ahead_of != id {
          order.retain(other => other != id)
          order.insert(order.find(ahead_of else -1) else order.size, id)
        }
      }
      :send_home(id) => {
        line.send_home(id, 0)
        if order.has(id) { gone.push(id) }
        order.retain(other => other != id)
      }
      :call_next => {
        expect line.call_next(0)?.id == order.first()
        if not order.is_empty() { _ = order.remove(0) }
      }
    }

    expect ids(line) == order and departures(line).map(departure => departure.0) == gone
  }
}

test "a grower who will have left holds nobody up" {
  var line = sample()
  line.catch_up(5)
  expect turns(line.tickets(), [], 29).map(turn => (turn.at, turn.is_too_late))
    == [(29, false), (161, false), (359, false)]
  expect turns(line.tickets(), [], 30).map(turn => (turn.at, turn.is_too_late))
    == [(30, false), (162, true), (162, false)]
}

test "a booking goes ahead of a turn at its time, but not of one that's a tick sooner" {
  tickets = List.filled_by(3, id => Ticket { id, loads: 1, leaves_at: closing_time })
  slots = [
    Slot { at: 0, loads: 1, is_started: true },
    Slot { at: 180, loads: 2 },
    Slot { at: 360, loads: 1 },
  ]
  expect turns(tickets, slots, 113).map(turn => turn.at) == [113, 179, 443]
  expect turns(tickets, slots, 114).map(turn => turn.at) == [114, 312, 444]
}

type Loads = Int where 1 <= it <= 3

// Runs the press a grower at a time, giving it to the earliest booking whose time has come.
fn plain_turns(tickets: [Ticket], slots: [Slot], press_free_at: Int) -> List<(Int, Bool)> {
  var owed = slots.filter(slot => not slot.is_started), found = List<(Int, Bool)>()
  var clock = press_free_at
  while tickets.get(found.size) is some(ticket) {
    if owed.find_where(slot => slot.at <= clock) is some(place) {
      clock += owed.remove(place).loads * 66
    } else {
      found.push((clock, clock >= ticket.leaves_at))
      if clock < ticket.leaves_at { clock += ticket.loads * 66 }
    }
  }

  found
}

test "the turns agree with running the press a grower at a time" (
  growers: List<(Loads, u8)>,
  booked: List<(Loads, u8, Bool)>,
  press_free_at: u8,
) {
  tickets =
    growers.map(((loads, patience)) => Ticket { id: 0, loads, leaves_at: Int(patience) * 6 })
  slots = booked
    .map(((loads, quarter, is_started)) => Slot { at: Int(quarter % 24) * 90, loads, is_started })
    .sorted_by(slot => slot.at)
  expect turns(tickets, slots, press_free_at).map(turn => (Int(turn.at), turn.is_too_late))
    == plain_turns(tickets, slots, press_free_at)
}
