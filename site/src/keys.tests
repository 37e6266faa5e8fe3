import test_tabs { css, wait }
import ./page_helpers { open_page, text_of, wait_for_verdict }

with test_tabs

test "a load can be run from the keyboard" {
  tab = open_page()
  for key in ["e", "l", "2", "p"] { tab.press(key) }
  expect text_of(tab, ".top-bar [aria-pressed=true]") == "4×"

  wait_for_verdict(tab, "Keep squeezing")
  for key in ["p", "l", "l"] { tab.press(key) }
  expect text_of(tab, ".hint") == "On your word, this load has 4 min to run past the advice."
  tab.press("e")
  expect text_of(tab, ".verdict h2") == "Emptying the press"
}

// Ximena's only load is in at tick 18, which is 6 seconds in, and its first juice comes at tick 19.
test "a load can't be emptied before its first juice has run" {
  tab = open_page()
  tab.press("p")
  wait_for_verdict(tab, "Measuring the flow")
  for key in ["p", "e"] { tab.press(key) }
  expect text_of(tab, ".verdict h2") == "Measuring the flow" and tab.is_disabled("Empty now")

  tab.press("p")
  wait(0.5s)
  tab.press("e")
  expect text_of(tab, ".verdict h2") == "Emptying the press"
  expect text_of(tab, "figcaption strong") == "5.2 L in 10 s"
}

test "the help holds the clock, and keeps the keys to itself" {
  tab = open_page()
  tab.press("p")
  tab.press("?")
  tab.press("3")
  wait(10s)
  expect tab.count(css("dialog")) == 1 and text_of(tab, ".clock") == "9:00"
  expect tab.is_visible("Booking a time") and tab.is_visible("When they come back")
  expect tab.is_visible("Undoing a slip") and tab.is_visible("What can’t be undone")

  tab.press("escape")
  wait(2.5s)
  expect text_of(tab, ".clock") == "9:01"
}
