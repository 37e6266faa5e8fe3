// A day at the press, a tick at a time.
import ./advice { Advice, Situation, advise }
import ./apples { Load }
import ./batch { Batch }
import ./bookings { Booking }
import ./growers { Grower, closing_time }
import ./line { Line, Turn, appearances, is_deserted, promises, usual_load_time }
import ./offers { Offer, offers_for }
import ./plant { Plant, bagging_left }
import ./press { changeover, emptying_time, loading_time, longest_squeeze, time_left_after }
import ./units { Milliliters, Ticks, minutes, ticks_per_minute }

// What the press is doing. Loading and emptying have the ticks that are left.
pub type Stage = idle | loading(Int) | squeezing | emptying(Int)

// What empties the press when the owner doesn't.
pub type Policy = console | timer(Ticks) | nothing

pub const extension = minutes(2)

// Squeezing that went on while the console was saying to stop.
pub data Overtime { ticks: Ticks = 0, juice: Int = 0 }

pub type Day {
  pub readonly now: Ticks = 0,
  pub readonly line: Line,
  pub readonly plant: Plant = Plant(),
  pub readonly stage: Stage = :idle,

  // The ticks that the press has spent on loads, which leaves out those when it stood idle.
  working_ticks: Ticks = 0,
  pub readonly overtime_today: Overtime = Overtime {},
  pub readonly overtime: Overtime = Overtime {},

  // How many ticks of overtime the owner has asked for on this load.
  allowance: Int = 0,

  // The id of everyone who comes today, which only the claims use.
  invited: List<Int>,
}
  // No grower is lost or repeated. Each is still to come, in line, away, gone home, or has a batch.
  claim every id: Int {
    appearances(@line, id) + @plant.batches.count(batch => batch.grower.id == id)
      == @invited.count(other => other == id)
  }

  // Nobody without a booking is in line before they arrive, past their deadline or from 15:00 on.
  // Nobody goes home in the future.
  claim every grower in @line.waiting { grower.arrives_at <= @now < grower.leaves_at }
  claim every departure in @line.sent_home { departure.at <= @now }
  claim if @now >= minutes(6 * 60) { is_deserted(@line) }

  // A booking is only marked as started once its grower really has a batch.
  claim every booking in @line.bookings {
    if booking.started_at is some(start) { start <= @now }
  }
  claim every id: Int {
    @line.bookings.count(booking => booking.grower.id == id and booking.started_at is not none)
      <= @plant.batches.count(batch => batch.grower.id == id)
  }

  claim if @stage is :loading(_) | :squeezing { @plant.has_apples() }
  claim if @stage is :loading(left) { 1 <= left <= loading_time }
  claim if @stage is :emptying(left) { 1 <= left <= emptying_time }

pub fn Day.new(growers: [Grower]) -> Day {
  claim result.allowance == 0 and result.overtime.ticks == 0 and result.working_ticks == 0
  claim result.invited == growers.map(grower => grower.id)

  var early_line = Line(growers)
  early_line.catch_up(0)
  var day = Day { line: early_line, invited: growers.map(grower => grower.id) }
  day.call_growers()
  day
}

pub fn Day.is_over(self) -> Bool {
  // A day never ends before 15:00, or with apples to press, juice in a tank or a receipt owed.
  claim if result {
    @now >= minutes(6 * 60)
      and @plant.served == @plant.batches.size
      and every batch in @plant.batches {
        batch.loads_done == batch.grower.loads.size and batch.in_tank == 0
      }
  }

  // By then, each grower has either been served or gone home, and just once.
  claim if result {
    every id: Int {
      @plant.batches.count(batch => batch.grower.id == id)
          + @line.sent_home.count(departure => departure.grower.id == id)
        == @invited.count(other => other == id)
    }
  }

  @now >= closing_time and @is_quiet() and @line.promises_left() == 0
}

// There's nothing to press, bag or decide until someone arrives.
pub fn Day.is_quiet(self) -> Bool { @stage == :idle and @plant.is_drained() }

// How long the load that's in the press has been squeezed. The meter takes a reading at each tick.
pub fn Day.ticks_squeezed(self) -> Size {
  claim result == @plant.readings().size

  @plant.readings().size
}

pub fn Day.step(edit self, policy: Policy) {
  // A squeeze ends just when it's due, and otherwise the meter takes one more reading.
  claim if old @stage == :squeezing {
    if old @is_due(policy) {
      @stage is :emptying(_)
    } else {
      @stage == :squeezing and @plant.readings().size == old @plant.readings().size + 1
    }
  }

  // The counts that the console decides by follow the press and the advice, and nothing else.
  claim @working_ticks == old @working_ticks + (if old @stage == :idle { 0 } else { 1 })
  claim if @stage == :loading(loading_time) {
    @allowance == 0 and @overtime.ticks == 0
  } else {
    is_overtime =
      old @stage == :squeezing and @stage == :squeezing and old @advice().verdict == :empty
    @allowance == old @allowance
      and @overtime.ticks == old @overtime.ticks + (if is_overtime { 1 } else { 0 })
  }

  // No bag gains any juice in a tick that leaves the heater under 72 °C.
  claim if @plant.heater.temperature < 720 {
    every place, batch in old @plant.batches { @plant.batches[place].bagged() == batch.bagged() }
  }

  // Nobody is sent home or booked in the owner's name. From 15:00, only booked growers are started.
  claim Line.send_home never called and Line.book never called
  claim if @now >= minutes(6 * 60) {
    @plant.batches.size + @line.promises_left()
      == old @plant.batches.size + old @line.promises_left()
  }

  // Every booking stays, with its time.
  claim promises(@line) == promises(old @line)

  // Once a booked grower's time has come, only they or an earlier booking can be started.
  claim @plant.batches.size <= old @plant.batches.size + 1
  claim if @plant.batches.size > old @plant.batches.size {
    every owed in old @line.bookings {
      if owed.started_at is none and owed.at <= @now {
        any booking in @line.bookings {
          booking.grower.id == @plant.batches.last()?.grower.id
            and booking.started_at == @now
            and booking.at <= owed.at
        }
      }
    }
  }

  // While there's a tank, the press is never left idle with anyone in line, booked or not.
  claim if @stage == :idle and @plant.has_free_tank() {
    @line.waiting.is_empty()
      and every booking in @line.bookings { booking.started_at is not none or booking.at > @now }
  }

  // Every tick brings the end of the day nearer, whoever is in charge.
  claim terminates
  claim if old @is_over() {
    identical(self, old self)
  } else {
    work_left(self) < work_left(old self)
  }

  if @is_over() { return }
  if @is_due(policy) { @empty() }

  @work_press()
  @plant.pasteurize()
  @now += 1
  @line.catch_up(@now)
  @call_growers()
}

fn Day.work_press(edit self) {
  match @stage {
    :idle => return
    :loading(left) => @stage = if left > 1 { :loading(left - 1) } else { :squeezing }
    :squeezing => @squeeze()
    :emptying(left) => @stage = if left > 1 { :emptying(left - 1) } else { :idle }
  }

  @working_ticks += 1
}

fn Day.squeeze(edit self) {
  proved require @stage == :squeezing

  is_overtime = @advice().verdict == :empty
  juice = @plant.squeeze()
  if is_overtime {
    @overtime.add(juice)
    @overtime_today.add(juice)
  }
}

fn Overtime.add(edit self, juice: Int) {
  @ticks += 1
  @juice += juice
}

// A grower's loads are pressed one after another, and the next grower needs a tank of their own.
fn Day.call_growers(edit self) {
  if @stage != :idle { return }

  if not @plant.has_apples() and @plant.has_free_tank() and @line.call_next(@now) is some(grower) {
    @plant.admit(grower)
  }

  if @plant.has_apples() {
    @stage = :loading(loading_time)
    @overtime = Overtime {}
    @allowance = 0
  }
}

// Whether the next step will begin by emptying the press.
pub fn Day.is_due(self, policy: Policy) -> Bool {
  // The console follows its own advice, once any time that the owner asked for is up.
  claim if policy == :console and @stage == :squeezing and @ticks_squeezed() < minutes(20) {
    result == (@advice().verdict == :empty and @overtime.ticks >= @allowance)
  }

  // It never empties a load, or stops to ask, while it's advising anything else.
  claim if policy == :console and result and @advice() returns advice { advice.verdict == :empty }

  claim if @stage != :squeezing { not result }
  claim if @stage == :squeezing and @ticks_squeezed() >= minutes(20) { result }

  if @stage != :squeezing { return false }
  if @ticks_squeezed() >= longest_squeeze { return true }

  match policy {
    :console => @advice().verdict == :empty and @overtime_left() == 0
    :timer(ticks) => @can_empty() and @ticks_squeezed() >= ticks
    :nothing => false
  }
}

pub fn Day.overtime_left(self) -> Int {
  // The owner is never promised time that the load won't be given.
  claim result == 0 or @ticks_squeezed() + result <= minutes(20)

  min(max(@allowance - @overtime.ticks, 0), time_left_after(@ticks_squeezed()))
}

// How long the load should run past the advice, if the owner has asked for time and not used it.
pub fn Day.extra_time(self) -> Int? {
  spec unused = @allowance - @overtime.ticks
  spec to_go = if @advice().verdict is :squeeze(left) { left } else { 0 }
  spec foreseen = @ticks_squeezed() + to_go
  claim (result is none) == (@stage != :squeezing or unused <= 0)

  // The time so far, the time to go and the extra time never total more than 20 minutes.
  claim if result is some(extra) { extra == 0 or foreseen + extra <= minutes(20) }

  // Only that limit makes it less than the owner asked for.
  claim if result is some(extra) {
    0 <= extra <= unused and (extra == unused or foreseen + extra >= minutes(20))
  }

  if @stage != :squeezing or @allowance <= @overtime.ticks { return none }
  forecast = if @advice().verdict is :squeeze(left) { left } else { 0 }
  min(@overtime_left(), time_left_after(@ticks_squeezed() + forecast))
}

// What the owner can do

// A load has to give its first juice, or its grower would be served nothing.
pub fn Day.can_empty(self) -> Bool { @stage == :squeezing and @ticks_squeezed() > 0 }

pub fn Day.empty(edit self) {
  if not @can_empty() { return }
  @stage = :emptying(emptying_time)
  @plant.end_load()
}

pub fn Day.can_extend(self) -> Bool {
  @stage == :squeezing and @overtime_left() < time_left_after(@ticks_squeezed())
}

// Has the console leave this load in the press for longer than it would have.
pub fn Day.extend(edit self) {
  spec asked_for = old @overtime_left() + (if old @stage == :squeezing { minutes(2) } else { 0 })
  claim @overtime_left() == min(asked_for, max(minutes(20) - @ticks_squeezed(), 0))
  claim identical(self, Day { ..old self, allowance: @allowance })

  // The owner can ask for more time just when that adds some.
  claim old @can_extend() == (@overtime_left() > old @overtime_left())

  if @stage != :squeezing { return }
  @allowance = max(@allowance, @overtime.ticks) + extension
}

pub fn Day.send_home(edit self, id: Int) { @line.send_home(id, @now) }

pub fn Day.move(edit self, id: Int, ahead_of: Int?) { @line.move(id, ahead_of) }

pub fn Day.can_book(self, id: Int, at: Ticks) -> Bool { @line.can_book(id, at, @now) }

pub fn Day.book(edit self, id: Int, at: Ticks) { @line.book(id, at, @now) }

// Whatever the owner does, a booked grower is served just once, and never before their time.
pub proof fn promises_are_kept(day: Day, place: Int) {
  require 0 <= place < day.line.bookings.size

  spec booking = day.line.bookings[place]
  spec id = booking.grower.id

  require day.invited.count(other => other == id) == 1

  spec times_started = day.plant.batches.count(batch => batch.grower.id == id)

  claim not any departure in day.line.sent_home { departure.grower.id == id }
  claim not any grower in day.line.waiting { grower.id == id }
  claim day.line.bookings.count(other => other.grower.id == id) == 1
  claim times_started == (if booking.started_at is none { 0 } else { 1 })
  claim if day.now < booking.at { times_started == 0 }
  claim if day.is_over() {
    times_started == 1 and day.plant.served == day.plant.batches.size
  }

  // They came just once, so their booking or its batch is the only place that they can be.
  spec owed = day.line.bookings.count(other => other.grower.id == id and other.started_at is none)
  spec begun =
    day.line.bookings.count(other => other.grower.id == id and other.started_at is not none)
  prove appearances(day.line, id) + times_started == 1
  prove if booking.started_at is none { owed >= 1 } else { begun >= 1 }
  prove day.line.bookings.count(other => other.grower.id == id) == owed + begun
  prove day.line.sent_home.count(departure => departure.grower.id == id) == 0
  prove day.line.waiting.count(grower => grower.id == id) == 0
}

// What the console sees

pub fn Day.advice(self) -> Advice {
  claim identical(result, advise(@plant.readings(), @situation()))

  // Nobody's juice is cut short for a line that will be gone before the press could be emptied.
  claim if @stage == :squeezing
      and @own_loads_to_come() == 0
      and @line.back(@now).is_empty()
      and every grower in @line.waiting { grower.leaves_at <= @now + minutes(2) } {
    result.bar.total() == 600
  }

  // This is the only way to learn what a load has left to give.
  claim Load.drip never called

  advise(@plant.readings(), @situation())
}

// Two days that look alike from the console get the same advice, whatever apples are in the press
// or the line, and whoever is still to come.
pub proof fn advice_ignores_what_is_unseen(one: Day, other: Day) {
  require look_alike(one, other)
  claim if one.advice() returns advice {
    if other.advice() returns other_advice { identical(advice, other_advice) }
  }

  prove one.line.tickets() == other.line.tickets()
  prove one.line.slots() == other.line.slots()
  prove one.plant.readings() == other.plant.readings()
  prove one.plant.juice() == other.plant.juice()
  prove one.plant.backlog() == other.plant.backlog()
  prove one.own_loads_to_come() == other.own_loads_to_come()
  prove one.turns() == other.turns()
}

// The same goes for the decision that empties the press, or stops the clock to ask.
pub proof fn emptying_ignores_what_is_unseen(one: Day, other: Day, policy: Policy) {
  require look_alike(one, other)
  require (one.allowance, one.overtime.ticks) == (other.allowance, other.overtime.ticks)
  claim if one.is_due(policy) returns is_due {
    if other.is_due(policy) returns is_other_due { is_due == is_other_due }
  }

  advice_ignores_what_is_unseen(one, other)
}

// And for the times that a grower is offered, with the names beside them, and so for the
// suggestion.
pub proof fn offers_ignore_what_is_unseen(one: Day, other: Day, id: Int) {
  require look_alike(one, other)
  claim if one.offers(id) returns offered {
    if other.offers(id) returns other_offered { identical(offered, other_offered) }
  }

  prove one.line.tickets() == other.line.tickets()
  prove one.line.slots() == other.line.slots()
}

spec fn look_alike(one: Day, other: Day) -> Bool {
  (one.now, one.stage, one.working_ticks) == (other.now, other.stage, other.working_ticks)
    and (one.plant.heater, one.plant.served) == (other.plant.heater, other.plant.served)
    and one.plant.batches.size == other.plant.batches.size
    and every place, batch in one.plant.batches {
      gauges(batch) == gauges(other.plant.batches[place])
    }
    and one.line.waiting.size == other.line.waiting.size
    and every place, grower in one.line.waiting { told(grower) == told(other.line.waiting[place]) }
    and one.line.bookings.size == other.line.bookings.size
    and every place, booking in one.line.bookings {
      promised(booking) == promised(other.line.bookings[place])
    }
}

spec fn told(grower: Grower) -> (Int, Int, Int) { (grower.id, grower.loads.size, grower.leaves_at) }

spec fn promised(booking: Booking) -> (Int, Int, Bool) {
  (booking.at, booking.grower.loads.size, booking.started_at is none)
}

spec fn gauges(batch: Batch) -> (List<List<Milliliters>>, Int, Int, Int, Int) {
  (batch.meter, batch.loads_done, batch.in_tank, batch.bags, batch.remainder)
}

pub fn Day.situation(self) -> Situation {
  // The whole line is counted, however long it is, as long as anyone in it could still be served.
  // A booked grower who's back always can be, and one who's away isn't in it.
  spec returned =
    @line.bookings.filter(booking => booking.at <= @now and booking.started_at is none)
  claim result.kept_waiting == returned.size
  claim if returned.size > 0 or any grower in @line.waiting { @soonest_turn() < grower.leaves_at } {
    result.loads_waiting
        == @own_loads_to_come()
          + returned.sum(booking => booking.grower.loads.size)
          + @line.waiting.sum(grower => grower.loads.size)
      and result.growers_at_risk == @turns().count(turn => turn.is_too_late)
  } else {
    result.loads_waiting == @own_loads_to_come() and result.growers_at_risk == 0
  }

  claim result.backlog == @plant.backlog()
  claim result.pace == @plant.juice() * 6 / (@working_ticks + minutes(2))

  tickets = @line.tickets()
  soonest = @soonest_turn()
  back = @line.slots().filter(slot => slot.is_back(@now))
  is_in_reach = not back.is_empty() or tickets.any(ticket => soonest < ticket.leaves_at)
  Situation {
    pace: @plant.juice() * ticks_per_minute / (@working_ticks + emptying_time),
    loads_waiting: @own_loads_to_come()
      + back.sum(slot => slot.loads)
      + (if is_in_reach { tickets.sum(ticket => ticket.loads) } else { 0 }),
    growers_at_risk: if is_in_reach { @turns().count(turn => turn.is_too_late) } else { 0 },
    kept_waiting: back.size,
    backlog: @plant.backlog(),
    is_next_blocked: @own_loads_to_come() == 0 and not @plant.has_free_tank(),
    is_line_too_late: not is_in_reach and not tickets.is_empty(),
  }
}

// When the press would be free, if every load were emptied after its first tick of squeezing.
fn Day.soonest_turn(self) -> Int {
  this_load = match @stage {
    :idle => 0
    :loading(left) => left + 1 + emptying_time
    :squeezing => (if @can_empty() { 0 } else { 1 }) + emptying_time
    :emptying(left) => left
  }

  @now + this_load + @own_loads_to_come() * (changeover + 1)
}

// The latest grower's loads that haven't gone into the press yet.
pub fn Day.own_loads_to_come(self) -> Int {
  loads_left = @plant.batches.last()?.loads_left() else 0
  if @stage is :loading(_) | :squeezing { loads_left - 1 } else { loads_left }
}

// When the turn of each grower without a booking should come, if every load takes the usual time.
pub fn Day.turns(self) -> List<Turn> {
  // Each of them has a turn, and is at risk just if it's no earlier than their own deadline.
  claim result.size == @line.waiting.size
  claim every place, grower in @line.waiting {
    result[place].id == grower.id
      and result[place].is_too_late == (result[place].at >= grower.leaves_at)
  }

  line.turns(@line.tickets(), @line.slots(), @press_free_at())
}

// The times at which this waiting grower could be told to come back.
pub fn Day.offers(self, id: Int) -> List<Offer> {
  claim every at: Ticks { result.any(offer => offer.at == at) == @can_book(id, at) }

  offers_for(id, @line.tickets(), @line.slots(), @now, @press_free_at())
}

fn Day.press_free_at(self) -> Ticks {
  this_load = match @stage {
    :idle => 0
    :loading(left) => usual_load_time - loading_time + left
    :squeezing => max(usual_load_time - loading_time - @ticks_squeezed(), emptying_time)
    :emptying(left) => left
  }

  @now + this_load + @own_loads_to_come() * usual_load_time
}

// Why the day ends

// First the clock and the bookings run down, then the press's work, and then the pasteurizer's.
pub spec fn work_left(day: Day) -> (Int, Int, Int) {
  (
    max(closing_time - day.now, 0) + day.line.promises_left(),
    pressing_left(day),
    bagging_left(day.plant),
  )
}

// This is at least the ticks that the latest grower still needs. No load takes 200.
spec fn pressing_left(day: Day) -> Int {
  loads = 200 * (day.plant.batches.last()?.loads_left() else 0)
  match day.stage {
    :idle => loads + loading_time + 1
    :loading(left) => loads + left
    :squeezing => loads - min(day.ticks_squeezed(), longest_squeeze)
    :emptying(left) => loads + loading_time + 1 + left
  }
}
