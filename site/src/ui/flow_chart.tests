import test_tabs { css, wait }
import ../page_helpers { open_page, play_to_question, text_of, wait_for_verdict }

with test_tabs

test "the chart has the load's readings, its curve and the bar, each at its height" {
  tab = open_page()
  play_to_question(tab, "9:08")
  expect text_of(tab, "figcaption span, figcaption strong")
    == "Ximena’s load 1 of 1 | 56.6 L in 5 min 40 s"
  expect tab.count(css(".reading")) == 34 and tab.count(css(".stop")) == 0

  // A flow is drawn at 228 − 208 × √(flow / 64). The first reading is 31.7 L a minute, the curve
  // has come down to 2.76, and the bar is 2.8.
  expect tab.attribute(css(".reading:first-of-type"), "cy") == "81.6"
  expect tab.attribute(css(".reading:first-of-type"), "cx") == "33.7"
  expect (tab.attribute(css(".forecast"), "points") else "").starts_with("279.3,184.8 ")
  expect tab.attribute(css("line.bar"), "y1") == "184.5"
}

test "the marker is where the console's words say that the squeeze will end" {
  tab = open_page()
  tab.click("Open the press")
  wait(16.2s)
  tab.click("Pause")

  // After 30 ticks the bar is 2.9, which the curve should reach at 32.6.
  expect text_of(tab, "figcaption strong") == "54.7 L in 5 min"
  expect text_of(tab, ".verdict p") == "About 30 s to go, for 1.5 L more."
  expect tab.attribute(css(".stop"), "cx") == "272"
}

test "between squeezes, the chart keeps the last load, without a bar" {
  tab = open_page()
  tab.click("Start")
  wait_for_verdict(tab, "Loading Priya’s apples")
  expect text_of(tab, "figcaption span") == "Last: Ximena’s load 1 of 1"
  expect tab.count(css(".reading")) == 34 and tab.count(css("line.bar")) == 0
}
