import test_tabs { css }
import ../page_helpers {
  drag_to_top, open_page, play_to_question, send_home, skip_to_closing, text_of, wait_for_question,
  wait_for_verdict,
}

with test_tabs

test "two minutes past the advice show as liters gained, and on the timeline" {
  tab = open_page()
  play_to_question(tab, "9:08", speed: "1×")
  expect text_of(tab, ".gained dd") == "0.0 L | 56.6 L against its 56.6 L"

  // Ximena's readings in those two minutes add up to 4.3 L.
  tab.click("2 min longer")
  wait_for_question(tab)
  expect text_of(tab, ".gained dd") == "+4.3 L | 60.9 L against its 56.6 L"
  expect text_of(tab, ".past_advice dd") == "4.3 L | in 2 min of the press’s time"
  expect text_of(tab, ".score.better") == "+4.3 L"

  expect tab.attribute(css(".lane:nth-child(1) .past_advice"), "d") == "M52 9h12"
  expect tab.attribute(css(".lane:nth-child(1) .squeezing"), "d") == "M18 9h34"
  expect tab.attribute(css(".lane:nth-child(2) .changeover"), "d") == "M0 9h18M52 9h12"
  expect tab.attribute(css(".lane:nth-child(2) .reheating"), "d") == "M19 25h23"
  expect text_of(tab, ".lane:nth-child(1) small") == "3 min 50 s reheating"

  // This figure is the whole day's, so it stays when the next load goes in.
  tab.click("Empty now")
  wait_for_verdict(tab, "Loading Priya’s apples")
  expect text_of(tab, ".past_advice .score") == "4.3 L"
}

test "a grower who's sent home counts against the owner, and not the console" {
  tab = open_page()
  expect text_of(tab, ".sent-home dd") == "0 | the same as the console alone"
  play_to_question(tab, "9:08")
  send_home(tab, "Nell")
  expect text_of(tab, ".sent-home dd") == "1 | 1 more than the console alone"
  expect text_of(tab, ".score.worse") == "1"
  expect tab.attribute(css(".lane:nth-child(1) .mark"), "data-tip") == "Nell, 9:08"

  // That's tick 52 of the timeline's 2,340.
  expect (tab.attribute(css(".mark"), "style") else "").contains("2.22%")
  expect tab.count(css(".mark")) == 1
}

test "sending fewer growers home than the console shows as better" {
  tab = open_page("/?crowd=busy&day=57")
  drag_to_top(tab, "Yusuf")
  skip_to_closing(tab)
  expect text_of(tab, ".sent-home dd") == "1 | 1 fewer than the console alone"
  expect text_of(tab, ".score.better") == "+35.9 L | 1" and tab.count(css(".score.worse")) == 0
  expect text_of(tab, ".report h2") == "You beat the console"
}
