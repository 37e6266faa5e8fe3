import test_tabs { BrowserTab, css, wait }
import ../page_helpers {
  begin_new_day, book, drag_to_top, heading, open_page, pause_and_book_otto, play_to_question,
  send_home, skip_to_closing, text_of,
}

with test_tabs

test "a new day starts paused at nine, and its address brings the same growers back" {
  tab = open_page()
  tab.click("Start")
  wait(5s)
  tab.click("New day")
  expect tab.is_visible("The day that you’re playing will be dropped.")
  tab.type(css("select"), "festival")
  tab.type("Day number", "42")
  tab.click("Set up the press")
  wait(5s)
  expect text_of(tab, ".clock") == "9:00" and tab.is_visible("Harvest festival, day 42")

  line = text_of(tab, ".waiting")
  tab.reload()
  expect tab.is_visible("Harvest festival, day 42") and text_of(tab, ".waiting") == line
}

test "a bad day number is refused, and Cancel goes back to the day in hand" {
  tab = open_page()
  tab.click("Start")
  wait(2.5s)
  tab.click("New day")
  tab.type("Day number", each("", "0", "10000", "soon"))
  expect tab.is_disabled("Set up the press")
  tab.click("Cancel")
  wait(2.2s)
  expect text_of(tab, ".clock") == "9:02" and tab.is_visible("Busy Saturday, day 8")
}

test "the report leads to the same day afresh, or to the next" {
  tab = open_page("/?crowd=quiet&day=3")
  skip_to_closing(tab)
  expect text_of(tab, ".summary").ends_with("12 growers, and nobody went home without juice.")
  tab.click("Play this day again")
  expect tab.is_visible("Quiet Tuesday, day 3") and text_of(tab, ".gained .score") == "0.0 L"
  expect text_of(tab, ".totals") == "0 growers served, 0 bags filled"

  skip_to_closing(tab)
  tab.click("Next day")
  expect tab.is_visible("Quiet Tuesday, day 4") and tab.is_visible("Open the press")
}

test "the day after 9999 is day 1" {
  tab = open_page("/?crowd=quiet&day=9999")
  skip_to_closing(tab)
  tab.click("Next day")
  expect heading(tab) == "Quiet Tuesday, day 1 | 9:00" and text_of(tab, ".play") == "Start"
  expect tab.address() == "/?crowd=quiet&day=1"
}

const played = "The day that you’re playing will be dropped."
const other = "The kept day will be dropped."

fn warnings(tab: BrowserTab) -> List<Text> {
  tab.click("New day")
  shown = tab.texts(css("dialog .warning"))
  tab.click("Cancel")
  shown
}

test "a booking at 9:00 is warned of" {
  tab = open_page("/?crowd=busy&day=8")
  expect warnings(tab) == []
  book(tab, "Nell")
  expect warnings(tab) == [played]
}

test "a different day that's kept is warned of, and Cancel leaves it" {
  tab = open_page()
  play_to_question(tab, "10:20")
  pause_and_book_otto(tab)
  tab.visit("/?crowd=quiet&day=3")
  expect warnings(tab) == [other]
  tab.visit("/?crowd=busy&day=8")
  expect text_of(tab, ".clock, .away strong") == "10:20 | Otto"
}

type Played = not_at_all | settings | tick | drag | send_home | book | undo | to_the_end

fn play(tab: BrowserTab, how: Played) {
  match how {
    :not_at_all => return
    :settings => for button in ["4×", "By hand"] { tab.click(button) }
    :tick => {
      tab.click("Start")
      wait(0.5s)
      tab.click("Pause")
    }
    :drag => drag_to_top(tab, "Nell")
    :send_home => send_home(tab, "Nell")
    :book => book(tab, "Nell")
    :undo => {
      skip_to_closing(tab)
      tab.press("u")
    }
    :to_the_end => skip_to_closing(tab)
  }
}

test "however a day was played, New day warns of all that it would drop, and of nothing else" {
  set_time_limit(120s)
  tab = open_page("/?crowd=busy&day=8")
  how = each(Played.all)
  play(tab, how)
  is_kept = how is not :not_at_all | :settings
  on_screen: List<Text> = if is_kept and how != :to_the_end { [played] } else { [] }
  expect warnings(tab) == on_screen
  tab.reload()
  expect warnings(tab) == on_screen

  elsewhere = open_page("/?crowd=quiet&day=3")
  expect warnings(elsewhere) == (if is_kept { [other] } else { [] })
  skip_to_closing(elsewhere)
  expect warnings(tab) == on_screen + [other]

  begin_new_day(tab)
  expect warnings(tab) == [] and warnings(elsewhere) == []
}
