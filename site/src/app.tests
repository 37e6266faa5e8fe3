import test_tabs { css }
import ./page_helpers { open_page, play_to_question, send_home, skip_to_closing }

with test_tabs

test "the page fits a phone, during the day and after it" {
  tab = open_page()
  tab.resize(360, 740)
  play_to_question(tab, "9:08")
  expect not tab.overflows_horizontally(css("html"))
  skip_to_closing(tab)
  expect not tab.overflows_horizontally(css("html"))
}

test "the keyboard can reach everything that has a tooltip, during the day and after it" {
  tab = open_page()
  play_to_question(tab, "9:08")
  send_home(tab, "Nell")
  if each(false, true) { skip_to_closing(tab) }
  expect tab.count(css("[data-tip]:not(button)")) > 0
  expect tab.texts(css("[data-tip]:not(button):not([tabindex='0'])")) == []
}

test "no jumble of clicks and keys breaks the page" {
  set_time_limit(120s)
  tab = open_page()
  play_to_question(tab, "9:08", speed: "1×")
  tab.run_random_steps(60)
  expect tab.is_visible("A Day at the Press")
}
