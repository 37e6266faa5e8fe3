import test_tabs { BrowserTab, css, role, wait }
import ../page_helpers { are_apart, open_page, send_home, skip_to_closing, text_of }

with test_tabs

// The tick at which the last stroke of a lane's bagging ends. Each is written as "M2447 25h5".
fn end_of_bagging(tab: BrowserTab, lane: Int) -> Int {
  path = tab.attribute(css(".lane:nth-child({lane}) .bagging"), "d") else panic("no bagging")
  (_, some(stroke)) = path.cut_last('M') else panic("no stroke")
  stroke.split_text(" 25h").list().sum(part => part.to_int() else panic("not a number"))
}

fn view_boxes(tab: BrowserTab) -> List<Text?> {
  [1, 2].map(lane => tab.attribute(css(".lane:nth-child({lane}) svg"), "viewBox"))
}

// With the console alone, this day's last drop is bagged at tick 2,452, which is 15:48.
test "the timeline grows past 15:30, to the end of whichever day runs later" {
  (name, owner_ends, length, three_o_clock, priya) =
    each(("Nell", 2455, 2455, "87.98%", "85.25%"), ("Femi", 2231, 2452, "88.09%", "85.36%"))
  tab = open_page("/?crowd=festival&day=82")
  expect view_boxes(tab).all(box => box == "0 0 2340 30")

  send_home(tab, name)
  skip_to_closing(tab)
  expect (end_of_bagging(tab, 1), end_of_bagging(tab, 2)) == (owner_ends, 2452)
  expect view_boxes(tab).all(box => box == "0 0 {length} 30")

  // Each lane has a mark for everyone who went home, whatever the reason.
  expect tab.count(css(".lane:nth-child(1) .mark")) == tab.count(css(".gone .badge"))
  expect tab.count(css(".lane:nth-child(2) .mark")) == 4

  // The hours keep to the same scale, and so does the mark for Priya, who gives up at tick 2,093.
  expect text_of(tab, ".hours span") == "9:00 | 10:00 | 11:00 | 12:00 | 13:00 | 14:00 | 15:00"
  expect tab.attribute(css(".hours span:last-child"), "style") == "left: {three_o_clock};"
  expect tab.attribute(css(".lane:nth-child(1) [data-tip='Priya, 14:48']"), "style")
    == "left: {priya}; margin-bottom: 0px;"
}

test "the keyboard can find out whom the console sent home, and when" {
  // A scroll hides a tooltip until the focus comes back, so the timeline has to be in view.
  tab = open_page()
  tab.resize(1280, 1200)
  skip_to_closing(tab)

  // The report's heading has the focus. Its two buttons come next, and then the owner's three
  // marks.
  for _ in 0..2 + 3 { tab.press("tab") }
  for tip in ["Otto, 10:23", "Rosa, 10:43", "Jun, 10:45"] {
    tab.press("tab")
    wait(1s)
    expect tab.texts(role(:tooltip)) == [tip]
    expect tab.is_focused(css(".lane:nth-child(2) [data-tip='{tip}']"))
  }
}

// Rosa leaves at 10:43 and Jun at 10:45 in the console's day. The owner sends two home at 9:00.
test "crosses that are close together keep apart, and the pointer can go from one to the next" {
  tab = open_page()
  tab.resize(each(1366, 390), 2400)
  for name in ["Priya", "Nell"] { send_home(tab, name) }
  skip_to_closing(tab)
  expect are_apart(tab.bounding_boxes(css(".mark, .lane strong, .lane svg")))

  for (lane, tip) in [
    (1, "Priya, 9:00"), (1, "Nell, 9:00"), (1, "Priya, 9:00"),
    (2, "Rosa, 10:43"), (2, "Jun, 10:45"), (2, "Rosa, 10:43"),
  ] {
    tab.point_at(css(".lane:nth-child({lane}) [data-tip='{tip}']"), 8.0, 8.0)
    wait(1s)
    expect tab.texts(role(:tooltip)) == [tip]
  }
}

test "the crosses are stacked again when the window changes" {
  tab = open_page("/?crowd=festival&day=458")
  skip_to_closing(tab)
  for width in [1366, 700, 390, 320] {
    tab.resize(width, 900)
    wait(1s)
    crosses = tab.bounding_boxes(css(".mark"))
    expect crosses.size >= 10 and are_apart(crosses)
  }
}
