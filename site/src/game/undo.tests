import ../format { time_of_day }
import ../helpers { Step, moves_for }
import ../units { minutes }

// The plain way to undo: a copy of the game from before each decision since the latest booking.
type Copies { game: Game, earlier: List<(Move, Game)> = [] }

fn Copies.play(edit self, move: Move) {
  before = copy @game
  if not @game.play(move) { return }
  match move {
    :tick(_) => return
    :book(_, _) => @earlier.clear()
    else => @earlier.push((move, before))
  }
}

fn Copies.undo(edit self) {
  (offered, unchanged) = (@game.decision_to_undo(), copy @game)
  is_undone = @game.undo()
  if @earlier.pop() is some((move, before)) {
    expect offered?.move == move and offered?.at == before.contest.owner.day.now
    expect is_undone and @game == before
  } else {
    expect offered is none and not is_undone and @game == unchanged
  }
}

test "each undo gives back a copy that was taken just before the decision" (
  plan: Plan,
  steps: List<Step<Control>>,
) {
  set_time_limit(120s)
  var copies = Copies { game: Game(plan) }
  for step in steps {
    for move in moves_for(copies.game, step) { copies.play(move) }
    if step == :undo { copies.undo() }
  }

  copies.play(:finish)
  for _ in 0..=copies.earlier.size { copies.undo() }
}

test "undo stops at a booking, even once its grower has been served" {
  var game = Game(busy_day)
  expect game.play(:reorder(2, 1)) and game.play(:book(1, 180)) and not game.undo()

  booked = copy game
  expect game.play(:send_home(2)) and game.undo() and game == booked

  while game.play(:tick(:console)) {}
  expect game.contest.owner.day.line.promises_left() == 0 and not game.undo()
}

// Without Femi the owner's day ends at 15:11, and the console's goes on until 15:48.
test "a decision's time is the clock's, which stops when the owner's day ends" {
  var game = Game(Plan { crowd: :festival, number: 82 })
  femi = game.contest.owner.day.line.waiting.first_where(grower => grower.name == "Femi")
  expect game.play(:send_home(femi?.id else panic("Femi is an early bird")))
  for _ in 0..minutes(6 * 60 + 30) { expect game.play(:tick(:console)) }

  before = copy game
  expect game.play(:finish)
  expect game.decision_to_undo().map(decision => time_of_day(decision.at)) == "15:11"
  expect game.undo() and game == before
}
