import ./helpers { Step, moves_for }

fn take_step(edit game: Game, step: Step<Control>) {
  for move in moves_for(game, step) { _ = game.play(move) }
  if step == :undo { _ = game.undo() }
}

test "reloads change nothing, wherever they come" (
  plan: Plan,
  steps: List<Step<Control>>,
  speed: Speed,
  control: Control,
) {
  set_time_limit(120s)
  var steady = Game(plan), reloaded = Game(plan)
  for step in steps + [:reload] {
    take_step(edit steady, step)
    take_step(edit reloaded, step)
    if step == :reload {
      opened = opening(text_for(reloaded, speed, control), none)
      expect opened
        == OnScreen { game: steady, speed, control, notice: :brought_back, has_been_played: true }
      reloaded = opened.game
    }
  }

  expect steady.play(:finish) == reloaded.play(:finish)
  expect opening(text_for(reloaded, speed, control), plan).game == steady
}

// Browsers hold text like this, so it's written out and not made by `text_for`.
const sample = `{"plan":{"crowd":"busy","number":8},"speed":"fast","control":"ask","history":[{"move":{"tick":"ask"},"times":52},{"move":"extend","times":1},{"move":{"send_home":2},"times":1}]}`

test "the text of a kept day opens, with its extra time and the grower who was sent home" {
  day = opening(sample, none).game.contest.owner.day
  expect (day.now, day.plant.juice(), day.extra_time(:console)) == (52, 56_698, :expected(12))
  expect day.line.sent_home.map(departure => departure.grower.name) == ["Nell"]
}

const with_booking = sample.replace(`"send_home":2`, `"book":[2,270]`)

test "the text of a kept day opens, with its booking" {
  line = opening(with_booking, none).game.contest.owner.day.line
  expect line.bookings.map(booking => (booking.grower.name, booking.at)) == [("Nell", 270)]
}

test "text that can't be read, or that breaks a rule, opens at 9:00" {
  text: Text = each(
    "",
    "null",
    "\{}",
    sample.first_bytes(100),
    sample.replace(`"number":8`, `"number":0`),
    sample.replace("fast", "warp"),
    sample.replace("52", "-1"),
    sample.replace("52", "3"),
    sample.replace("52", "9000000000000000"),
    sample.replace(`"extend","times":1`, `"extend","times":9000000000000000`),
    sample.replace(`"send_home":2`, `"send_home":0`),
    with_booking.replace("270", "180"),
    with_booking.replace("270", "-90"),
  )
  expect opening(text, none) == OnScreen { game: Game(first_plan), notice: :unreadable }
}
