import test_tabs
import ../page_helpers { open_page, play_to_question, text_of, wait_for_verdict }

with test_tabs

test "the console takes a load through each stage by itself" {
  tab = open_page()
  tab.click("Start")
  for verdict in [
    "Loading Ximena’s apples",
    "Measuring the flow",
    "Keep squeezing",
    "Emptying the press",
    "Loading Priya’s apples",
  ] {
    wait_for_verdict(tab, verdict)
  }
}

// The pace is 5.274 L a minute, so one load waiting asks for 12% of 4.674.
test "a hungry pasteurizer's part of the bar is shown, and the parts add up" {
  tab = open_page("/?crowd=quiet&day=2")
  play_to_question(tab, "9:23")
  expect text_of(tab, ".reckoning div:not(.flow-now) dd") == "1.3 | 0.6 | +0.5 | +0.2"
}

test "by hand, the advice waits for the owner, for up to twenty minutes" {
  tab = open_page()
  tab.click("By hand")
  tab.click("Start")
  wait_for_verdict(tab, "Empty the press")
  expect tab.is_disabled("2 min longer")
  wait_for_verdict(tab, "Emptying the press")
  expect text_of(tab, ".clock") == "9:23"
}
