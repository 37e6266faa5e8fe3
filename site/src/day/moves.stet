// What the owner can do to the press and the line.
part of day

// A load has to give its first juice, or its grower would be served nothing.
pub fn Day.can_empty(self) -> Bool { @stage == :squeezing and @ticks_squeezed() > 0 }

pub fn Day.empty(edit self) {
  if not @can_empty() { return }
  @stage = :emptying(emptying_time)
  @plant.end_load()
}

pub fn Day.send_home(edit self, id: Int) { @line.send_home(id, @now) }

pub fn Day.move(edit self, id: Int, ahead_of: Int?) { @line.move(id, ahead_of) }

pub fn Day.can_book(self, id: Int, at: Ticks) -> Bool { @line.can_book(id, at, @now) }

pub fn Day.book(edit self, id: Int, at: Ticks) { @line.book(id, at, @now) }
