// The questions that Ask me stops the clock for.
import test_tabs { becomes_true, css, wait }
import ../day { Day }
import ../format { time_of_day }
import ../growers { Plan }
import ../page_helpers {
  book, drag_to_top, is_asking, open_page, play_to_question, send_home, skip_to_closing, text_of,
  wait_for_question, wait_for_verdict,
}

with test_tabs

// The figures for Ximena's load were worked out apart from this program, from her meter readings.
test "Ask me stops the clock at the advice, at any speed, and shows the reasons" {
  tab = open_page()
  tab.set_frame_rate(each(7, 10))
  play_to_question(tab, "9:08", speed: each("1×", "16×"))
  wait(1m)
  expect text_of(tab, ".clock") == "9:08"
  expect text_of(tab, ".hint") == "Your call. The clock is stopped until you answer."
  expect text_of(tab, ".verdict p") == "Another 2 min would give about 4.3 L."
  expect text_of(tab, ".reckoning dd") == "2.7 | 2.8 | 0.6 | +2.2 | +0.0"
  expect tab.is_visible("4 loads waiting") and tab.is_visible("fed for 6 min 50 s")
}

// Each time of day at which the advice turns to emptying, if it's always taken at once.
fn times_of_advice(plan: Plan) -> List<Text> {
  var day = Day(plan.growers()), times = List<Text>()
  while not day.is_over() {
    if day.stage == :squeezing and day.advice().verdict == :empty {
      times.push(time_of_day(day.now))
      day.empty()
    }

    day.step(:nothing)
  }

  times
}

// This day begins with a three-load lot of soft McIntosh, the slowest apples that there are.
test "Ask me stops at the advice for every load of a day" {
  set_time_limit(120s)
  tab = open_page("/?crowd=quiet&day=277")
  tab.set_frame_rate(4)
  for button in ["Ask me", "16×", "Start"] { tab.click(button) }
  for time in times_of_advice(Plan { crowd: :quiet, number: 277 }) {
    wait_for_question(tab)
    expect text_of(tab, ".clock") == time
    tab.click("Empty now")
  }

  expect becomes_true(1m, () => text_of(tab, ".report h2") == "You matched the console")
  expect tab.is_visible("3 loads of soft McIntosh")
}

test "either answer to the question starts the clock again" {
  tab = open_page()
  play_to_question(tab, "9:08", speed: "1×")
  tab.click("2 min longer")
  expect text_of(tab, ".hint") == "On your word, this load has 2 min to run past the advice."
  wait(1m)
  expect text_of(tab, ".clock") == "9:10" and is_asking(tab)

  tab.click("Empty now")
  expect tab.is_disabled("Empty now") and tab.is_disabled("2 min longer")
  wait_for_verdict(tab, "Loading Priya’s apples")
  expect text_of(tab, ".clock") == "9:12"
}

test "a question that goes away unanswered leaves the day paused" {
  tab = open_page()
  play_to_question(tab, "9:08")
  if each(true, false) { book(tab, "Nell") } else { send_home(tab, "Nell") }
  wait(20s)
  expect text_of(tab, ".clock, .play, .verdict h2") == "9:08 | Resume | Keep squeezing"

  tab.click("Resume")
  wait_for_question(tab)
  expect text_of(tab, ".clock") == "9:12"
}

test "a question that stands after a booking sets the clock going when it's answered" {
  tab = open_page()
  tab.set_frame_rate(4)
  play_to_question(tab, "10:20")
  book(tab, "Otto")
  expect is_asking(tab) and text_of(tab, ".clock, .play") == "10:20 | Pause"
  tab.click("Empty now")
  expect becomes_true(5s, () => text_of(tab, ".clock") != "10:20")
}

type LineChange = drag | send_home | book

test "no change to the line starts the clock, and only one that ends the question pauses the day" {
  set_time_limit(120s)
  change = each(LineChange.all)
  tab = open_page("/?crowd=busy&day=9")
  tab.set_frame_rate(4)
  play_to_question(tab, "9:16")

  var stood = List<Bool>()
  for _ in 0..8 {
    wait_for_question(tab)

    // The clock only shows minutes, but the load's time shows every tick.
    time = text_of(tab, ".clock, figcaption strong")
    if tab.texts(css(".waiting:not(.booked) strong")).last() is some(name) {
      match change {
        :drag => drag_to_top(tab, name)
        :send_home => send_home(tab, name)
        :book => book(tab, name)
      }

      wait(1s)
      expect text_of(tab, ".clock, figcaption strong") == time
      expect tab.is_visible(if is_asking(tab) { "Pause" } else { "Resume" })
      stood.push(is_asking(tab))
    }

    tab.click(if is_asking(tab) { "Empty now" } else { "Resume" })
  }

  expect stood.has(false)
  if change == :drag { expect stood.has(true) }
}

test "choosing Console at a question has it empty the load, which is no decision of the owner's" {
  tab = open_page()
  play_to_question(tab, "9:08", speed: "1×")
  expect text_of(tab, ".verdict h2, .reckoning .total dd") == "Empty the press | 2.7 | 2.8"
  tab.click("Console")
  wait_for_verdict(tab, "Emptying the press")
  expect text_of(tab, ".clock, figcaption")
    == "9:08 | Last: Ximena’s load 1 of 1 56.6 L in 5 min 40 s"
  expect tab.is_disabled("Undo")

  skip_to_closing(tab)
  expect text_of(tab, ".summary")
    == "You pressed 1,839.1 L for 19 growers, and 3 went home without juice."
}

test "choosing By hand at a question lets the load run to twenty minutes, with nothing to undo" {
  tab = open_page()
  play_to_question(tab, "9:08", speed: "1×")
  tab.click("By hand")
  wait_for_verdict(tab, "Emptying the press")
  expect text_of(tab, ".clock, figcaption strong") == "9:23 | 70.3 L in 20 min"
  expect tab.is_disabled("Undo")
}
