const busy_day = Plan { crowd: :busy, number: 8 }

fn once(move: Move) -> Run { Run { move, times: 1 } }

fn ticks(times: Int, control: Control = :console) -> Run { Run { move: :tick(control), times } }

test "ticks in a row are counted, and a move that does nothing isn't recorded" {
  var game = Game(busy_day)
  expect not game.play(:empty) and not game.play(:extend) and game == Game(busy_day)

  for _ in 0..30 { expect game.play(:tick(:ask)) }
  for move in [Move.extend, :extend, :tick(:by_hand)] { expect game.play(move) }
  expect game.history
    == [Run { move: :tick(:ask), times: 30 }, once(:extend), once(:extend), once(:tick(:by_hand))]
  expect replay(busy_day, game.history) == game
}
