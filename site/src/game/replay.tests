// Ximena, who is grower 0, is at the press from the start. Her first juice comes at tick 19.
test "a history with a move that couldn't have been made is refused" {
  histories: List<List<Run>> = [
    [Run { move: :tick(:console), times: 18 }, once(:empty)],
    [Run { move: :tick(:by_hand), times: 18 + 120 }, once(:extend)],
    [Run { move: :tick(:console), times: Int.max_value() }],
    [once(:send_home(0))],
    [once(:send_home(21))],
    [once(:send_home(1)), once(:send_home(1))],
    [once(:reorder(-1, 1))],
    [once(:finish), once(:finish)],
    [once(:book(0, 180))],
    [once(:book(21, 180))],
    [once(:book(1, 90))],
    [once(:book(1, 181))],
    [once(:book(1, Int.max_value() / 90 * 90))],
    [once(:book(2, 1980))],
    [once(:book(2, 180)), once(:book(1, 360))],
    [once(:book(1, 180)), once(:book(1, 360))],
    [once(:book(1, 180)), once(:send_home(1))],
    [once(:book(1, 180)), once(:reorder(1, none))],
  ]
  for history in histories { expect replay(busy_day, history) is none }
}
