// A day at the press, a tick at a time.
import ./advice { Advice, Situation, advise }
import ./apples { Load }
import ./batch { Batch }
import ./bookings { Booking }
import ./growers { Grower, closing_time }
import ./line { Line, Turn, appearances, is_deserted, promises, usual_load_time }
import ./offers { Offer, offers_for }
import ./plant { Plant, bagging_left }
import ./press { changeover, emptying_time, loading_time, longest_squeeze, time_left_after }
import ./units { Milliliters, Ticks, minutes, ticks_per_minute }

part day/console, day/extra_time, day/moves
part day/proofs/ending, day/proofs/promises, day/proofs/tick, day/proofs/unseen

// What the press is doing. Loading and emptying have the ticks that are left.
pub type Stage = idle | loading(Int) | squeezing | emptying(Int)

// What empties the press when the owner doesn't.
pub type Policy = console | timer(Ticks) | nothing

// Squeezing that went on while the console was saying to stop, whether by hand or on extra time.
pub data PastAdvice { ticks: Ticks = 0, juice: Int = 0 }

pub type Day {
  pub readonly now: Ticks = 0,
  pub readonly line: Line,
  pub readonly plant: Plant = Plant(),
  pub readonly stage: Stage = :idle,

  // The ticks that the press has spent on loads, which leaves out those when it stood idle.
  working_ticks: Ticks = 0,
  pub readonly past_advice_today: PastAdvice = PastAdvice {},

  // What's left of the extra time that the owner has asked for on this load.
  unused_extra_time: Ticks = 0,

  // The id of everyone who comes today, which only the claims use.
  invited: List<Int>,
}
  // No grower is lost or repeated. Each is still to come, in line, away, gone home, or has a batch.
  claim every id: Int {
    appearances(@line, id) + @plant.batches.count(batch => batch.grower.id == id)
      == @invited.count(other => other == id)
  }

  // Nobody without a booking is in line before they arrive, past their deadline or from 15:00 on.
  // Nobody goes home in the future.
  claim every grower in @line.waiting { grower.arrives_at <= @now < grower.leaves_at }
  claim every departure in @line.sent_home { departure.at <= @now }
  claim if @now >= minutes(6 * 60) { is_deserted(@line) }

  // A booking is only marked as started once its grower really has a batch.
  claim every booking in @line.bookings {
    if booking.started_at is some(start) { start <= @now }
  }
  claim every id: Int {
    @line.bookings.count(booking => booking.grower.id == id and booking.started_at is not none)
      <= @plant.batches.count(batch => batch.grower.id == id)
  }

  claim if @stage is :loading(_) | :squeezing { @plant.has_apples() }
  claim if @stage is :loading(left) { 1 <= left <= loading_time }
  claim if @stage is :emptying(left) { 1 <= left <= emptying_time }

pub fn Day.new(growers: [Grower]) -> Day {
  claim result.unused_extra_time == 0 and result.working_ticks == 0
  claim result.past_advice_today.ticks == 0
  claim result.invited == growers.map(grower => grower.id)

  var early_line = Line(growers)
  early_line.catch_up(0)
  var day = Day { line: early_line, invited: growers.map(grower => grower.id) }
  day.call_growers()
  day
}

pub fn Day.is_over(self) -> Bool {
  // A day never ends before 15:00, or with apples to press, juice in a tank or a receipt owed.
  claim if result {
    @now >= minutes(6 * 60)
      and @plant.served == @plant.batches.size
      and every batch in @plant.batches {
        batch.loads_done == batch.grower.loads.size and batch.in_tank == 0
      }
  }

  // By then, each grower has either been served or gone home, and just once.
  claim if result {
    every id: Int {
      @plant.batches.count(batch => batch.grower.id == id)
          + @line.sent_home.count(departure => departure.grower.id == id)
        == @invited.count(other => other == id)
    }
  }

  @now >= closing_time and @is_quiet() and @line.promises_left() == 0
}

// There's nothing to press, bag or decide until someone arrives.
pub fn Day.is_quiet(self) -> Bool { @stage == :idle and @plant.is_drained() }

// How long the load that's in the press has been squeezed. The meter takes a reading at each tick.
pub fn Day.ticks_squeezed(self) -> Size {
  // The claims about the 20 minutes use this too, so a slip here mustn't go unnoticed.
  claim result == @plant.readings().size

  @plant.readings().size
}

// day/proofs/tick.stet spells out the rules that are named here.
pub fn Day.step(edit self, policy: Policy) {
  claim squeezes_until_due(old self, self, policy)
  claim keeps_count(old self, self)
  claim bags_nothing_cool(old self, self)
  claim starts_only_the_booked_after_closing(old self, self)
  claim starts_bookings_in_turn(old self, self)
  claim is_not_idle_needlessly(self)
  claim nears_the_end(old self, self)
  claim terminates

  // Nobody is sent home or booked in the owner's name, and every booking stays, with its time.
  claim Line.send_home never called and Line.book never called
  claim promises(@line) == promises(old @line)

  if @is_over() { return }
  if @is_due(policy) { @empty() }

  @work_press()
  @plant.pasteurize()
  @now += 1
  @line.catch_up(@now)
  @call_growers()
}

fn Day.work_press(edit self) {
  match @stage {
    :idle => return
    :loading(left) => @stage = if left > 1 { :loading(left - 1) } else { :squeezing }
    :squeezing => @squeeze()
    :emptying(left) => @stage = if left > 1 { :emptying(left - 1) } else { :idle }
  }

  @working_ticks += 1
}

fn Day.squeeze(edit self) {
  proved require @stage == :squeezing

  is_past_advice = @advice().verdict == :empty
  juice = @plant.squeeze()
  if is_past_advice {
    @past_advice_today.ticks += 1
    @past_advice_today.juice += juice
    if @unused_extra_time > 0 { @unused_extra_time -= 1 }
  }
}

// A grower's loads are pressed one after another, and the next grower needs a tank of their own.
fn Day.call_growers(edit self) {
  if @stage != :idle { return }

  if not @plant.has_apples() and @plant.has_free_tank() and @line.call_next(@now) is some(grower) {
    @plant.admit(grower)
  }

  if @plant.has_apples() {
    @stage = :loading(loading_time)
    @unused_extra_time = 0
  }
}

// Whether the next step will begin by emptying the press.
pub fn Day.is_due(self, policy: Policy) -> Bool {
  // The console follows its own advice, once any time that the owner asked for is up.
  claim if policy == :console and @stage == :squeezing and @ticks_squeezed() < minutes(20) {
    result == (@advice().verdict == :empty and @unused_extra_time == 0)
  }

  // It never empties a load, or stops to ask, while it's advising anything else.
  claim if policy == :console and result and @advice() returns advice { advice.verdict == :empty }

  claim if @stage != :squeezing { not result }
  claim if @stage == :squeezing and @ticks_squeezed() >= minutes(20) { result }

  if @stage != :squeezing { return false }
  if @ticks_squeezed() >= longest_squeeze { return true }

  match policy {
    :console => @advice().verdict == :empty and @unused_extra_time == 0
    :timer(ticks) => @can_empty() and @ticks_squeezed() >= ticks
    :nothing => false
  }
}
