// What the console sees of a day, and what it makes of that.
part of day

pub fn Day.advice(self) -> Advice {
  claim identical(result, advise(@plant.readings(), @situation()))

  // Nobody's juice is cut short for a line that will be gone before the press could be emptied.
  claim if @stage == :squeezing
      and @own_loads_to_come() == 0
      and @line.back(@now).is_empty()
      and every grower in @line.waiting { grower.leaves_at <= @now + minutes(2) } {
    result.bar.total() == 600
  }

  // This is the only way to learn what a load has left to give.
  claim Load.drip never called

  advise(@plant.readings(), @situation())
}

pub fn Day.situation(self) -> Situation {
  // The whole line is counted, however long it is, as long as anyone in it could still be served.
  // A booked grower who's back always can be, and one who's away isn't in it.
  spec returned =
    @line.bookings.filter(booking => booking.at <= @now and booking.started_at is none)
  claim result.kept_waiting == returned.size
  claim if returned.size > 0 or any grower in @line.waiting { @soonest_turn() < grower.leaves_at } {
    result.loads_waiting
        == @own_loads_to_come()
          + returned.sum(booking => booking.grower.loads.size)
          + @line.waiting.sum(grower => grower.loads.size)
      and result.growers_at_risk == @turns().count(turn => turn.is_too_late)
  } else {
    result.loads_waiting == @own_loads_to_come() and result.growers_at_risk == 0
  }

  claim result.backlog == @plant.backlog()
  claim result.pace == @plant.juice() * 6 / (@working_ticks + minutes(2))

  tickets = @line.tickets()
  soonest = @soonest_turn()
  back = @line.slots().filter(slot => slot.is_back(@now))
  is_in_reach = not back.is_empty() or tickets.any(ticket => soonest < ticket.leaves_at)
  Situation {
    pace: @plant.juice() * ticks_per_minute / (@working_ticks + emptying_time),
    loads_waiting: @own_loads_to_come()
      + back.sum(slot => slot.loads)
      + (if is_in_reach { tickets.sum(ticket => ticket.loads) } else { 0 }),
    growers_at_risk: if is_in_reach { @turns().count(turn => turn.is_too_late) } else { 0 },
    kept_waiting: back.size,
    backlog: @plant.backlog(),
    is_next_blocked: @own_loads_to_come() == 0 and not @plant.has_free_tank(),
    is_line_too_late: not is_in_reach and not tickets.is_empty(),
  }
}

// When the press would be free, if every load were emptied after its first tick of squeezing.
fn Day.soonest_turn(self) -> Int {
  this_load = match @stage {
    :idle => 0
    :loading(left) => left + 1 + emptying_time
    :squeezing => (if @can_empty() { 0 } else { 1 }) + emptying_time
    :emptying(left) => left
  }

  @now + this_load + @own_loads_to_come() * (changeover + 1)
}

// The latest grower's loads that haven't gone into the press yet.
pub fn Day.own_loads_to_come(self) -> Int {
  loads_left = @plant.batches.last()?.loads_left() else 0
  if @stage is :loading(_) | :squeezing { loads_left - 1 } else { loads_left }
}

// When the turn of each grower without a booking should come, if every load takes the usual time.
pub fn Day.turns(self) -> List<Turn> {
  // Each of them has a turn, and is at risk just if it's no earlier than their own deadline.
  claim result.size == @line.waiting.size
  claim every place, grower in @line.waiting {
    result[place].id == grower.id
      and result[place].is_too_late == (result[place].at >= grower.leaves_at)
  }

  line.turns(@line.tickets(), @line.slots(), @press_free_at())
}

// The times at which this waiting grower could be told to come back.
pub fn Day.offers(self, id: Int) -> List<Offer> {
  claim every at: Ticks { result.any(offer => offer.at == at) == @can_book(id, at) }

  offers_for(id, @line.tickets(), @line.slots(), @now, @press_free_at())
}

fn Day.press_free_at(self) -> Ticks {
  this_load = match @stage {
    :idle => 0
    :loading(left) => usual_load_time - loading_time + left
    :squeezing => max(usual_load_time - loading_time - @ticks_squeezed(), emptying_time)
    :emptying(left) => left
  }

  @now + this_load + @own_loads_to_come() * usual_load_time
}
