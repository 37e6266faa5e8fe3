// The 2 min longer button and its key, and what the console says of the extra time.
import test_tabs { BrowserTab, css }
import ../page_helpers {
  open_page, pause_as_the_clock_turns, paused_at_question, play_to_question, text_of,
  wait_for_question, wait_for_verdict,
}

with test_tabs

fn ask_for_longer(tab: BrowserTab, presses: Int) {
  for _ in 0..presses { tab.click("2 min longer") }
}

fn expect_extra(tab: BrowserTab, time: Str, can_ask: Bool) {
  expect text_of(tab, ".hint") == "On your word, this load has {time} to run past the advice."
  expect tab.is_enabled("2 min longer") == can_ask
}

test "a load can be extended to twenty minutes and no further, and the chart grows to fit" {
  tab = open_page()
  play_to_question(tab, "9:08")
  expect text_of(tab, ".minute").ends_with("10 min")

  // The advice came after 5 min 40 s, so the eighth press is cut short.
  for _ in 0..8 {
    tab.click("2 min longer")
    wait_for_question(tab)
  }

  expect text_of(tab, ".clock") == "9:23" and text_of(tab, ".minute").ends_with("20 min")
  expect tab.is_disabled("2 min longer") and not tab.is_disabled("Empty now")
}

test "a load that should run to twenty minutes is promised no extra time" {
  tab = open_page("/?crowd=quiet&day=64")
  tab.click("Start")
  pause_as_the_clock_turns(tab, "9:35")
  expect text_of(tab, ".verdict p").starts_with("About 10 min to go")
  expect text_of(tab, ".hint") == "The console empties each load, unless you step in."
  ask_for_longer(tab, 1)
  expect text_of(tab, ".hint")
    == "This load should reach the 20-minute limit, so there’s no time to add."

  tab.click("Resume")
  wait_for_verdict(tab, "Emptying the press")
  expect text_of(tab, ".clock, .hint")
    == "9:45 | The console empties each load, unless you step in."
}

test "the extra time that's shown leaves room for the time to go" {
  tab = open_page("/?crowd=busy&day=8")
  tab.click("Start")
  pause_as_the_clock_turns(tab, "9:05")
  expect text_of(tab, ".verdict p").starts_with("About 3 min 30 s to go")
  ask_for_longer(tab, 7)
  expect_extra(tab, "14 min", can_ask: true)
  ask_for_longer(tab, 1)
  expect_extra(tab, "14 min 30 s", can_ask: true)
  ask_for_longer(tab, 1)
  expect_extra(tab, "14 min 30 s", can_ask: false)

  // By hand, nothing ends the load at the advice, so there's no extra time to speak of.
  tab.click("By hand")
  expect text_of(tab, ".hint").starts_with("The console only advises.")
}

// The advice came after 5 min 40 s, so the eighth press is cut short.
test "once all of the twenty minutes are asked for, no more presses are taken" {
  tab = paused_at_question("9:08")
  if each(true, false) {
    ask_for_longer(tab, 8)
  } else {
    for _ in 0..8 { tab.press("l") }
  }

  expect_extra(tab, "14 min 20 s", can_ask: false)
  for _ in 0..4 { tab.press("l") }
  expect_extra(tab, "14 min 20 s", can_ask: false)
  tab.click(css(".undo"))
  expect_extra(tab, "14 min", can_ask: true)
}

test "a kept day opens even if some of its presses added nothing" {
  presses = `,{"move":"extend","times":1}`.repeat(10)
  history = `{"move":{"tick":"ask"},"times":52}` + presses
  start = `{"plan":{"crowd":"busy","number":8},"speed":"fast","control":"ask","history":[`
  tab = open_page()
  tab.store(:local, "day", start + history + "]}")
  tab.reload()
  expect text_of(tab, ".keeping span, .clock") == "Your day was kept. | 9:08"
  expect_extra(tab, "14 min 20 s", can_ask: false)
}

test "squeezing past the advice by hand uses up extra time, but takes none from a later press" {
  tab = open_page()
  play_to_question(tab, "9:08", speed: "1×")
  tab.click("Pause")
  ask_for_longer(tab, 2)
  for button in ["By hand", "Resume"] { tab.click(button) }
  pause_as_the_clock_turns(tab, "9:10")
  tab.click("Console")
  expect_extra(tab, "2 min 40 s", can_ask: true)

  for button in ["By hand", "Resume"] { tab.click(button) }
  pause_as_the_clock_turns(tab, "9:14")
  tab.click("Console")
  expect text_of(tab, ".hint") == "The console empties each load, unless you step in."
  ask_for_longer(tab, 1)
  expect_extra(tab, "2 min", can_ask: true)

  tab.click("Resume")
  wait_for_verdict(tab, "Emptying the press")
  expect text_of(tab, ".clock, figcaption strong") == "9:16 | 66.9 L in 13 min"
}
