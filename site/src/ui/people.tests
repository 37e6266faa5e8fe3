import test_tabs { css }
import ../page_helpers { open_page, text_of, wait_for_verdict }

with test_tabs

test "the picture has each grower, with a crate for each load that's still to go in" {
  tab = open_page()
  expect text_of(tab, ".figure") == "Ximena | Priya | Nell" and tab.count(css(".crate")) == 4

  tab.click("Start")
  wait_for_verdict(tab, "Loading Priya’s apples")
  expect text_of(tab, ".figure") == "Priya | Nell" and tab.count(css(".crate")) == 3
}
