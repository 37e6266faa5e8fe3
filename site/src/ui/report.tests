import test_tabs { BrowserTab, becomes_true, css }
import ../page_helpers {
  are_apart, drag_to_top, open_page, play_to_question, send_home, skip_to_closing, text_of,
}

with test_tabs

test "a day that's left to the console matches it, and the receipts account for everyone" {
  tab = open_page()
  skip_to_closing(tab)
  expect text_of(tab, ".report h2") == "You matched the console"
  expect text_of(tab, ".summary")
    == "You pressed 1,839.1 L for 19 growers, and 3 went home without juice."
  expect tab.count(css(".gone .badge")) == 3
    and text_of(tab, ".totals").starts_with("19 growers served")
  expect tab.is_disabled("Skip to closing") and tab.is_disabled("Closed")
  expect tab.is_visible("Pasteurizer: off") and tab.count(css(".bookings")) == 0
}

test "the chart puts each way of running the day at its liters and its growers sent home" {
  tab = open_page()
  for name in ["Priya", "Nell"] { send_home(tab, name) }
  skip_to_closing(tab)
  expect text_of(tab, ".report h2") == "The console did better"
  expect text_of(tab, ".gained dd") == "−28.7 L | 1,810.4 L against its 1,839.1 L"
  expect text_of(tab, ".best-timer")
    == "A timer squeezes every load for the same time, from 1 to 20 minutes. The best of all twenty is 4 minutes, with 1,770.0 L and 3 sent home."

  // The scales run from 800 to 2,000 liters, and from 0 to 14 growers.
  expect text_of(tab, ".report .count:not(.title)") == "0 | 2 | 4 | 6 | 8 | 10 | 12 | 14"
  expect tab.attribute(css(".ours"), "transform") == "translate(190 78)"
  expect tab.attribute(css(".theirs"), "transform") == "translate(190 72)"
  expect tab.attribute(css(".best"), "transform") == "translate(190 87)"
  expect tab.attribute(css(".timed", text: "20 min"), "transform") == "translate(471 250)"
}

test "the report names the best of all twenty timers, and the chart has it" {
  (address, label, words) = each(
    ("/?crowd=quiet&day=3", "11 min", "11 minutes, with 1,237.8 L and 1"),
    ("/?crowd=busy&day=8", "4 min", "4 minutes, with 1,770.0 L and 3"),
    ("/?crowd=busy&day=95", "4 min", "4 minutes, with 1,650.2 L and nobody"),
  )
  tab = open_page(address)
  skip_to_closing(tab)
  expect text_of(tab, ".best-timer").ends_with("The best of all twenty is {words} sent home.")
  expect text_of(tab, ".report .best") == label
}

test "a timer that beats the console has its dot above the console's" {
  tab = open_page("/?crowd=quiet&day=3")
  skip_to_closing(tab)
  (best, theirs) = (tab.bounding_box(css(".best circle")), tab.bounding_box(css(".theirs circle")))
  expect best.y + best.height / 2.0 < theirs.y + theirs.height / 2.0
}

fn expect_labels_apart(tab: BrowserTab) {
  for window_width in [1366, 390] {
    tab.resize(window_width, 900)
    labels = tab.bounding_boxes(css(".report svg text"))
    expect are_apart(labels)
    for dot in tab.bounding_boxes(css(".report circle")) {
      expect not labels.any(label => label.overlaps(dot))
    }
  }
}

test "when the results are close, no label covers another label or a dot" {
  tab = open_page()
  play_to_question(tab, "9:08")
  tab.click("Pause")
  tab.click("2 min longer")
  drag_to_top(tab, "Nell")
  skip_to_closing(tab)
  expect text_of(tab, ".gained .score") == "+4.2 L"
  expect text_of(tab, ".point:not(.timed)") == "Console | You | 4 min"
  expect_labels_apart(tab)
}

test "the labels keep apart on a day that's left to the console" {
  tab = open_page(each("/?crowd=quiet&day=3", "/?crowd=busy&day=95", "/?crowd=festival&day=82"))
  skip_to_closing(tab)
  expect text_of(tab, ".ours") == "You and the console"
  expect_labels_apart(tab)
}

// The console's own day ends at 15:20, with the owner's last grower still being served.
test "Skip to closing finishes an owner's day that runs later than the console's" {
  tab = open_page("/?crowd=festival&day=3")
  send_home(tab, "Tomas")
  skip_to_closing(tab)
  expect text_of(tab, ".clock") == "15:23"
  expect text_of(tab, ".tank text") == "clean | clean | clean"
  expect text_of(tab, ".totals").starts_with("{26 - tab.count(css(".gone .badge"))} growers served")
}

// The console's own day ends at 15:48. Without Nell the owner's ends later, and without Femi
// sooner.
test "on the clock, the report waits for whichever day ends later" {
  set_time_limit(120s)
  (name, clock, score, summary) = each(
    ("Nell", "15:49", "−66.6 L | 2,507.8 L", "2,507.8 L for 21 growers, and 5"),
    ("Femi", "15:11", "−310.4 L | 2,264.0 L", "2,264.0 L for 20 growers, and 6"),
  )
  tab = open_page("/?crowd=festival&day=82")
  tab.set_frame_rate(4)
  send_home(tab, name)
  for button in ["16×", "Start"] { tab.click(button) }
  expect becomes_true(1m, () => tab.count(css(".report")) == 1)
  expect text_of(tab, ".clock") == clock
  expect text_of(tab, ".gained dd") == "{score} against its 2,574.4 L"
  expect text_of(tab, ".summary") == "You pressed {summary} went home without juice."
}

fn column_of(tab: BrowserTab, place: Int) -> List<F64> {
  tab.texts(css(".ledger tbody td:nth-child({place})"))
    .map(text => text.replace(" L", "").to_float() else panic("not a number"))
}

test "at closing, each receipt's bags and remainder make its yield, and the yields make the total" {
  tab = open_page()
  tab.resize(1366, 2400)
  skip_to_closing(tab)
  (yields, bags, remainders) = (column_of(tab, 5), column_of(tab, 6), column_of(tab, 7))
  expect yields.size == 19
  for row, juice in yields {
    expect juice.is_near(bags[row] * 5.0 + remainders[row], 0.001)
  }

  // Each of the 19 yields is rounded down by less than a tenth.
  expect 1839.1 - 1.9 < yields.sum() <= 1839.1
}
