import test_tabs { BrowserTab, becomes_true, wait }
import ../page_helpers { open_page, text_of, wait_for_verdict }

with test_tabs

test "the clock runs only between Start and Pause, at the chosen speed" {
  tab = open_page()
  wait(5s)
  expect text_of(tab, ".clock") == "9:00" and tab.is_disabled("Empty now")
  expect text_of(tab, ".reckoning dd") == "– | – | 0.6 | – | +0.7"

  tab.click("Start")
  wait(10.5s)
  tab.click("Pause")
  wait(5s)
  expect text_of(tab, ".clock") == "9:05"

  tab.click("16×")
  tab.click("Resume")
  wait(5.1s)
  expect text_of(tab, ".clock") == "9:45"
}

test "a lull passes quickly, and the clock slows down again for the next grower" {
  tab = open_page("/?crowd=quiet&day=3")
  for button in ["16×", "Start"] { tab.click(button) }
  wait_for_verdict(tab, "Waiting for a grower")
  tab.click("1×")
  expect becomes_true(1m, () => tab.is_visible("The clock runs fast until someone comes."))

  lull_began = minute_of(tab)
  wait(1s)
  expect minute_of(tab) - lull_began == 8

  expect becomes_true(1m, () => text_of(tab, ".verdict h2").starts_with("Loading"))
  arrived = minute_of(tab)
  wait(4s)
  expect minute_of(tab) - arrived == 2
}

fn minute_of(tab: BrowserTab) -> Int {
  [hours, minutes] = text_of(tab, ".clock").split(':').list().filter_map(part => part.to_int())
    else panic("no clock")
  hours * 60 + minutes
}

test "a whole day can be played through on the clock" {
  set_time_limit(120s)
  tab = open_page()
  tab.set_frame_rate(4)
  for button in ["16×", "Start"] { tab.click(button) }
  wait(46s)
  expect text_of(tab, ".report h2") == "You matched the console"
  expect text_of(tab, ".clock") == "15:00"
}
