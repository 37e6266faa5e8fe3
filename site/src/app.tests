import test_tabs { BrowserTab, becomes_true, css, wait }
import ./day { Day }
import ./format { time_of_day }
import ./growers { Plan }
import ./page_helpers {
  is_asking, open_page, play_to_question, send_home, skip_to_closing, text_of, wait_for_question,
  wait_for_verdict,
}

with test_tabs

test "the clock runs only between Start and Pause, at the chosen speed" {
  tab = open_page()
  wait(5s)
  expect text_of(tab, ".clock") == "9:00" and tab.is_disabled("Empty now")
  expect text_of(tab, ".reckoning dd") == "– | – | 0.6 | – | +0.7"

  tab.click("Start")
  wait(10.5s)
  tab.click("Pause")
  wait(5s)
  expect text_of(tab, ".clock") == "9:05"

  tab.click("16×")
  tab.click("Resume")
  wait(5.1s)
  expect text_of(tab, ".clock") == "9:45"
}

test "the console takes a load through each stage by itself" {
  tab = open_page()
  tab.click("Start")
  for verdict in [
    "Loading Ximena’s apples",
    "Measuring the flow",
    "Keep squeezing",
    "Emptying the press",
    "Loading Priya’s apples",
  ] {
    wait_for_verdict(tab, verdict)
  }
}

// The figures for Ximena's load were worked out apart from this program, from her meter readings.
test "Ask me stops the clock at the advice, at any speed, and shows the reasons" {
  tab = open_page()
  tab.set_frame_rate(each(7, 10))
  play_to_question(tab, "9:08", speed: each("1×", "16×"))
  wait(1m)
  expect text_of(tab, ".clock") == "9:08"
  expect text_of(tab, ".hint") == "Your call. The clock is stopped until you answer."
  expect text_of(tab, ".verdict p") == "Another 2 min would give about 4.3 L."
  expect text_of(tab, ".reckoning dd") == "2.7 | 2.8 | 0.6 | +2.2 | +0.0"
  expect tab.is_visible("4 loads waiting") and tab.is_visible("fed for 6 min 50 s")
}

// The pace is 5.274 L a minute, so one load waiting asks for 12% of 4.674.
test "a hungry pasteurizer's part of the bar is shown, and the parts add up" {
  tab = open_page("/?crowd=quiet&day=2")
  play_to_question(tab, "9:23")
  expect text_of(tab, ".reckoning div:not(.flow-now) dd") == "1.3 | 0.6 | +0.5 | +0.2"
}

// Each time of day at which the advice turns to emptying, if it's always taken at once.
fn times_of_advice(plan: Plan) -> List<Text> {
  var day = Day(plan.growers()), times = List<Text>()
  while not day.is_over() {
    if day.stage == :squeezing and day.advice().verdict == :empty {
      times.push(time_of_day(day.now))
      day.empty()
    }

    day.step(:nothing)
  }

  times
}

// This day begins with a three-load lot of soft McIntosh, the slowest apples that there are.
test "Ask me stops at the advice for every load of a day" {
  set_time_limit(120s)
  tab = open_page("/?crowd=quiet&day=277")
  tab.set_frame_rate(4)
  for button in ["Ask me", "16×", "Start"] { tab.click(button) }
  for time in times_of_advice(Plan { crowd: :quiet, number: 277 }) {
    wait_for_question(tab)
    expect text_of(tab, ".clock") == time
    tab.click("Empty now")
  }

  expect becomes_true(1m, () => text_of(tab, ".report h2") == "You matched the console")
  expect tab.is_visible("3 loads of soft McIntosh")
}

test "either answer to the question starts the clock again" {
  tab = open_page()
  play_to_question(tab, "9:08", speed: "1×")
  tab.click("2 min longer")
  expect text_of(tab, ".hint") == "On your word, this load has 2 min to run past the advice."
  wait(1m)
  expect text_of(tab, ".clock") == "9:10" and is_asking(tab)

  tab.click("Empty now")
  expect tab.is_disabled("Empty now") and tab.is_disabled("2 min longer")
  wait_for_verdict(tab, "Loading Priya’s apples")
  expect text_of(tab, ".clock") == "9:12"
}

test "a load can be extended to twenty minutes and no further, and the chart grows to fit" {
  tab = open_page()
  play_to_question(tab, "9:08")
  expect text_of(tab, ".minute").ends_with("10 min")

  // The advice came after 5 min 40 s, so the eighth extension is cut short.
  for _ in 0..8 {
    tab.click("2 min longer")
    wait_for_question(tab)
  }

  expect text_of(tab, ".clock") == "9:23" and text_of(tab, ".minute").ends_with("20 min")
  expect tab.is_disabled("2 min longer") and not tab.is_disabled("Empty now")
}

test "the time that the owner is promised stops at twenty minutes, however much they ask for" {
  tab = open_page()
  play_to_question(tab, "9:08")
  tab.click("Pause")

  // The advice came after 5 min 40 s.
  for _ in 0..12 { tab.press("l") }
  expect text_of(tab, ".hint") == "On your word, this load has 14 min 20 s to run past the advice."
}

test "by hand, the advice waits for the owner, for up to twenty minutes" {
  tab = open_page()
  tab.click("By hand")
  tab.click("Start")
  wait_for_verdict(tab, "Empty the press")
  expect tab.is_disabled("2 min longer")
  wait_for_verdict(tab, "Emptying the press")
  expect text_of(tab, ".clock") == "9:23"
}

test "a lull passes quickly, and the clock slows down again for the next grower" {
  tab = open_page("/?crowd=quiet&day=3")
  for button in ["16×", "Start"] { tab.click(button) }
  wait_for_verdict(tab, "Waiting for a grower")
  tab.click("1×")
  expect becomes_true(1m, () => tab.is_visible("The clock runs fast until someone comes."))

  lull_began = minute_of(tab)
  wait(1s)
  expect minute_of(tab) - lull_began == 8

  expect becomes_true(1m, () => text_of(tab, ".verdict h2").starts_with("Loading"))
  arrived = minute_of(tab)
  wait(4s)
  expect minute_of(tab) - arrived == 2
}

fn minute_of(tab: BrowserTab) -> Int {
  [hours, minutes] = text_of(tab, ".clock").split(':').list().filter_map(part => part.to_int())
    else panic("no clock")
  hours * 60 + minutes
}

test "the page fits a phone, during the day and after it" {
  tab = open_page()
  tab.resize(360, 740)
  play_to_question(tab, "9:08")
  expect not tab.overflows_horizontally(css("html"))
  skip_to_closing(tab)
  expect not tab.overflows_horizontally(css("html"))
}

test "the keyboard can reach everything that has a tooltip, during the day and after it" {
  tab = open_page()
  play_to_question(tab, "9:08")
  send_home(tab, "Nell")
  if each(false, true) { skip_to_closing(tab) }
  expect tab.count(css("[data-tip]:not(button)")) > 0
  expect tab.texts(css("[data-tip]:not(button):not([tabindex='0'])")) == []
}

test "no jumble of clicks and keys breaks the page" {
  set_time_limit(120s)
  tab = open_page()
  play_to_question(tab, "9:08", speed: "1×")
  tab.run_random_steps(60)
  expect tab.is_visible("A Day at the Press")
}

test "a whole day can be played through on the clock" {
  set_time_limit(120s)
  tab = open_page()
  tab.set_frame_rate(4)
  for button in ["16×", "Start"] { tab.click(button) }
  wait(46s)
  expect text_of(tab, ".report h2") == "You matched the console"
  expect text_of(tab, ".clock") == "15:00"
}
