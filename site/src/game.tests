const busy_day = Plan { crowd: :busy, number: 8 }

fn once(move: Move) -> Run { Run { move, times: 1 } }

test "ticks in a row are counted, and a move that does nothing isn't recorded" {
  var game = Game(busy_day)
  expect not game.play(:empty) and not game.play(:extend) and game == Game(busy_day)

  for _ in 0..30 { expect game.play(:tick(:ask)) }
  for move in [Move.extend, :extend, :tick(:by_hand)] { expect game.play(move) }
  expect game.history
    == [Run { move: :tick(:ask), times: 30 }, once(:extend), once(:extend), once(:tick(:by_hand))]
  expect replay(busy_day, game.history) == game
}

// Ximena, who is grower 0, is at the press from the start. Her first juice comes at tick 19.
test "a history with a move that couldn't have been made is refused" {
  histories: List<List<Run>> = [
    [Run { move: :tick(:console), times: 18 }, once(:empty)],
    [Run { move: :tick(:by_hand), times: 18 + 120 }, once(:extend)],
    [Run { move: :tick(:console), times: Int.max_value() }],
    [once(:send_home(0))],
    [once(:send_home(21))],
    [once(:send_home(1)), once(:send_home(1))],
    [once(:reorder(-1, 1))],
    [once(:finish), once(:finish)],
    [once(:book(0, 180))],
    [once(:book(21, 180))],
    [once(:book(1, 90))],
    [once(:book(1, 181))],
    [once(:book(1, Int.max_value() / 90 * 90))],
    [once(:book(2, 1980))],
    [once(:book(2, 180)), once(:book(1, 360))],
    [once(:book(1, 180)), once(:book(1, 360))],
    [once(:book(1, 180)), once(:send_home(1))],
    [once(:book(1, 180)), once(:reorder(1, none))],
  ]
  for history in histories { expect replay(busy_day, history) is none }
}
