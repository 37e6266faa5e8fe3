import test_tabs { css, wait }
import ../page_helpers {
  busy_address, expect_the_10_20_day_came_back, heading, open_page, other_day_notice,
  pause_and_book_otto, play_to_question, quiet_address, skip_to_closing, take_advice_until, text_of,
  unsaved_notice,
}

with test_tabs

test "an address that makes no sense opens the first day" {
  expect open_page("/?crowd=mob&day=-3").is_visible("Busy Saturday, day 8")
}

test "an address with just a crowd, or just a number, names a day" {
  tab = open_page(busy_address)
  play_to_question(tab, "9:08", speed: "4×")
  tab.visit("/?crowd=quiet")
  expect heading(tab) == "Quiet Tuesday, day 8 | {other_day_notice} | 9:00"
  tab.visit("/?day=3")
  expect heading(tab) == "Busy Saturday, day 3 | {other_day_notice} | 9:00"
}

// site/test/back_and_forward.py has these two cases for a page that the browser brings back.
test "Back to a day that was running opens it at 9:00, and leaves the kept one" {
  tab = open_page(quiet_address)
  tab.click("Start")
  wait(2.5s)
  tab.visit(busy_address)
  play_to_question(tab, "10:20")
  pause_and_book_otto(tab)
  tab.back()
  wait(5s)
  expect heading(tab) == "Quiet Tuesday, day 3 | {other_day_notice} | 9:00"
  tab.forward()
  expect_the_10_20_day_came_back(tab)
}

test "Back to the kept day shows its latest moment" {
  tab = open_page(busy_address)
  tab.click("Start")
  wait(2.5s)
  tab.click("Pause")
  tab.visit("/")
  for button in ["Ask me", "16×", "Resume"] { tab.click(button) }
  take_advice_until(tab, "10:20")
  pause_and_book_otto(tab)
  tab.back()
  expect_the_10_20_day_came_back(tab)
}

test "Back to another day's address opens that day, even if the page isn't loaded again" {
  tab = open_page(busy_address)
  play_to_question(tab, "9:08", speed: "4×")
  tab.visit("{busy_address}#top")
  for button in ["New day", "Set up the press", "1×", "Start"] { tab.click(button) }
  wait(2.5s)
  tab.back()
  wait(5s)
  expect heading(tab) == "Busy Saturday, day 8 | {other_day_notice} | 9:00"
  tab.forward()
  wait(5s)
  expect heading(tab) == "Busy Saturday, day 9 | Your day was kept. | 9:01"
}

test "Back leaves a day that the browser wouldn't save on screen, and stopped" {
  tab = open_page(busy_address)
  tab.set_storage_full(true)
  tab.visit("{busy_address}#top")
  tab.click("Start")
  wait(2.5s)
  tab.back()
  wait(5s)
  expect heading(tab) == "Busy Saturday, day 8 | {unsaved_notice} | 9:01"
    and tab.is_visible("Resume")
}

test "Back starts the views over, as a reload does, and the keys still work" {
  tab = open_page(busy_address)
  skip_to_closing(tab)
  tab.visit("{busy_address}#top")
  for button in ["Yield", "How it works"] { tab.click(button) }
  expect text_of(tab, "[aria-sort$=scending]") == "Yield"
  tab.back()
  expect text_of(tab, "[aria-sort$=scending]") == "No." and tab.count(css("dialog")) == 0
  tab.press("u")
  expect heading(tab) == "Busy Saturday, day 8 | 9:00"
}
