import test_tabs { becomes_true, css }
import ../page_helpers { book, open_page, play_to_question, text_of, wait_for_verdict }

with test_tabs

test "the picture has each grower, with a crate for each load that's still to go in" {
  tab = open_page()
  expect text_of(tab, ".figure") == "Ximena | Priya | Nell" and tab.count(css(".crate")) == 4

  tab.click("Start")
  wait_for_verdict(tab, "Loading Priya’s apples")
  expect text_of(tab, ".figure") == "Priya | Nell" and tab.count(css(".crate")) == 3
}

test "those at the back of a long line are counted, though they're out of the picture" {
  tab = open_page("/?crowd=festival&day=458")
  play_to_question(tab, "9:36")
  expect tab.is_visible("9 waiting, 6 may leave") and tab.count(css(".at-risk")) == 6
  expect text_of(tab, ".more") == "+2 more"
  expect tab.count(css(".figure")) == 1 + 7
}

test "a booked grower walks off with their apples, and comes back to the head of the line" {
  tab = open_page()
  book(tab, "Priya", "9:30")
  expect text_of(tab, ".figure.leaving") == "Priya" and tab.count(css(".leaving .crate")) == 1

  for button in ["By hand", "16×", "Start"] { tab.click(button) }
  expect becomes_true(1m, () => not text_of(tab, ".figure").contains("Priya"))
  expect becomes_true(1m, () => tab.is_visible("Promised for 9:30"))
  expect text_of(tab, ".figure[style*='368px']") == "Priya" and tab.count(css(".leaving")) == 0
}
