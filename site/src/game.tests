import ./format { time_of_day }
import ./helpers { Step, moves_for }
import ./units { minutes }

const busy_day = Plan { crowd: :busy, number: 8 }

fn once(move: Move) -> Run { Run { move, times: 1 } }

test "ticks in a row are counted, and a move that does nothing isn't recorded" {
  var game = Game(busy_day)
  expect not game.play(:empty) and not game.play(:extend) and game == Game(busy_day)

  for _ in 0..30 { expect game.play(:tick(:ask)) }
  for move in [Move.extend, :extend, :tick(:by_hand)] { expect game.play(move) }
  expect game.history
    == [Run { move: :tick(:ask), times: 30 }, once(:extend), once(:extend), once(:tick(:by_hand))]
  expect replay(busy_day, game.history) == game
}

// Ximena, who is grower 0, is at the press from the start. Her first juice comes at tick 19.
test "a history with a move that couldn't have been made is refused" {
  histories: List<List<Run>> = [
    [Run { move: :tick(:console), times: 18 }, once(:empty)],
    [Run { move: :tick(:by_hand), times: 18 + 120 }, once(:extend)],
    [Run { move: :tick(:console), times: Int.max_value() }],
    [once(:send_home(0))],
    [once(:send_home(21))],
    [once(:send_home(1)), once(:send_home(1))],
    [once(:reorder(-1, 1))],
    [once(:finish), once(:finish)],
    [once(:book(0, 180))],
    [once(:book(21, 180))],
    [once(:book(1, 90))],
    [once(:book(1, 181))],
    [once(:book(1, Int.max_value() / 90 * 90))],
    [once(:book(2, 1980))],
    [once(:book(2, 180)), once(:book(1, 360))],
    [once(:book(1, 180)), once(:book(1, 360))],
    [once(:book(1, 180)), once(:send_home(1))],
    [once(:book(1, 180)), once(:reorder(1, none))],
  ]
  for history in histories { expect replay(busy_day, history) is none }
}

// The plain way to undo: a copy of the game from before each decision since the latest booking.
type Copies { game: Game, earlier: List<(Move, Game)> = [] }

fn Copies.play(edit self, move: Move) {
  before = copy @game
  if not @game.play(move) { return }
  match move {
    :tick(_) => return
    :book(_, _) => @earlier.clear()
    else => @earlier.push((move, before))
  }
}

fn Copies.undo(edit self) {
  (offered, unchanged) = (@game.decision_to_undo(), copy @game)
  is_undone = @game.undo()
  if @earlier.pop() is some((move, before)) {
    expect offered?.move == move and offered?.at == before.contest.owner.day.now
    expect is_undone and @game == before
  } else {
    expect offered is none and not is_undone and @game == unchanged
  }
}

test "each undo gives back a copy that was taken just before the decision" (
  plan: Plan,
  steps: List<Step<Control>>,
) {
  set_time_limit(120s)
  var copies = Copies { game: Game(plan) }
  for step in steps {
    for move in moves_for(copies.game, step) { copies.play(move) }
    if step == :undo { copies.undo() }
  }

  copies.play(:finish)
  for _ in 0..=copies.earlier.size { copies.undo() }
}

test "undo stops at a booking, even once its grower has been served" {
  var game = Game(busy_day)
  expect game.play(:reorder(2, 1)) and game.play(:book(1, 180)) and not game.undo()

  booked = copy game
  expect game.play(:send_home(2)) and game.undo() and game == booked

  while game.play(:tick(:console)) {}
  expect game.contest.owner.day.line.promises_left() == 0 and not game.undo()
}

// Without Femi the owner's day ends at 15:11, and the console's goes on until 15:48.
test "a decision's time is the clock's, which stops when the owner's day ends" {
  var game = Game(Plan { crowd: :festival, number: 82 })
  femi = game.contest.owner.day.line.waiting.first_where(grower => grower.name == "Femi")
  expect game.play(:send_home(femi?.id else panic("Femi is an early bird")))
  for _ in 0..minutes(6 * 60 + 30) { expect game.play(:tick(:console)) }

  before = copy game
  expect game.play(:finish)
  expect game.decision_to_undo().map(decision => time_of_day(decision.at)) == "15:11"
  expect game.undo() and game == before
}

fn ticks(times: Int, control: Control = :console) -> Run { Run { move: :tick(control), times } }

fn are_same_day(one: List<Run>, other: List<Run>, other_plan: Plan = busy_day) -> Bool {
  (first, second) = (replay(busy_day, one), replay(other_plan, other))
  (first else panic("impossible")).is_same_day(second else panic("impossible"))
}

// The console empties Ximena's load after tick 52.
test "two games are the same day if they have the same moment and decisions, and went alike" {
  expect are_same_day([], []) and not are_same_day([], [], other_plan: busy_day.next())
  expect are_same_day([ticks(52)], [ticks(20, :ask), ticks(32, :by_hand)])
  expect not are_same_day([ticks(52)], [ticks(51)])
  expect not are_same_day([ticks(53)], [ticks(53, :by_hand)])

  // Each of these pairs leaves the press and the line just the same.
  expect not are_same_day([ticks(53)], [ticks(52), once(:empty), ticks(1)])
  expect not are_same_day([ticks(30), once(:extend)], [ticks(29), once(:extend), ticks(1)])
  expect not are_same_day([], [once(:reorder(2, 1)), once(:reorder(1, 2))])
}
