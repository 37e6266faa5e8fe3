import test_tabs { BoundingBox, BrowserTab, becomes_true, css, open_tab, wait }

pub const busy_address = "/?crowd=busy&day=8"
pub const quiet_address = "/?crowd=quiet&day=3"
pub const other_day_notice = "A different day is kept. Playing here will replace it."
pub const unsaved_notice = "The browser won’t save, so a reload will lose this day."

pub fn open_page(address: Str = "/") -> BrowserTab {
  tab = open_tab(address)
  tab.set_frame_rate(10)
  tab
}

pub fn text_of(tab: BrowserTab, selector: Str) -> Text { tab.texts(css(selector)).join(" | ") }

// The day, the notice if there is one, and the time.
pub fn heading(tab: BrowserTab) -> Text { text_of(tab, ".top-bar hgroup p, .keeping span, .clock") }

pub fn wait_for_verdict(tab: BrowserTab, verdict: Str) {
  expect becomes_true(2m, () => text_of(tab, ".verdict h2") == verdict)
}

pub fn pause_as_the_clock_turns(tab: BrowserTab, time: Str) {
  expect becomes_true(2m, () => text_of(tab, ".clock") == time)
  tab.click("Pause")
}

pub fn is_asking(tab: BrowserTab) -> Bool { tab.count(css(".asking")) == 1 }

pub fn wait_for_question(tab: BrowserTab) { expect becomes_true(1m, () => is_asking(tab)) }

// Starts the day with Ask me, and stops at the question that's asked at this time of day.
pub fn play_to_question(tab: BrowserTab, time: Str, speed: Str = "16×") {
  for button in ["Ask me", speed, "Start"] { tab.click(button) }
  take_advice_until(tab, time)
}

// Takes the console's advice at each question that comes before this time of day.
pub fn take_advice_until(tab: BrowserTab, time: Str) {
  wait_for_question(tab)
  while text_of(tab, ".clock") != time {
    tab.click("Empty now")
    wait_for_question(tab)
  }

  expect text_of(tab, ".verdict h2") == "Empty the press"
}

// Opens busy day 8, plays to a question and pauses there.
pub fn paused_at_question(time: Str) -> BrowserTab {
  tab = open_page()
  tab.set_frame_rate(4)
  play_to_question(tab, time)
  tab.click("Pause")
  tab
}

pub fn skip_to_closing(tab: BrowserTab) {
  tab.click("Skip to closing")
  tab.click("Finish the day")
}

pub fn begin_new_day(tab: BrowserTab) {
  tab.click("New day")
  tab.click("Set up the press")
}

pub fn send_home(tab: BrowserTab, name: Str) {
  tab.click("Send {name} home")
  tab.click("Send home")
}

pub fn drag_to_top(tab: BrowserTab, name: Str) {
  tab.drag(css(".who strong", text: name), css(".at-press"))
}

// The names of those who went home without juice.
pub fn gone(tab: BrowserTab) -> List<Text> {
  tab.texts(css(".gone .badge")).map(badge => Text(badge.cut(' ').0))
}

pub fn are_apart(boxes: [BoundingBox]) -> Bool {
  boxes.all(box => boxes.count(other => other.overlaps(box)) == 1)
}

// Books this grower for the given time, or else for the suggested one.
pub fn book(tab: BrowserTab, name: Str, time: Str? = none) {
  tab.click("Come back, {name}")
  if time is some(chosen) { tab.click(css(".offer strong", text: chosen)) }
  tab.click(css("dialog .primary"))
}

// At busy day 8's 10:20 question, this leaves a day that no other could be mistaken for.
pub fn pause_and_book_otto(tab: BrowserTab) {
  tab.click("Pause")
  book(tab, "Otto", time: "11:00")
}

pub fn expect_the_10_20_day_came_back(tab: BrowserTab) {
  wait(5s)
  expect heading(tab) == "Busy Saturday, day 8 | Your day was kept. | 10:20"
  expect text_of(tab, ".play, .away strong") == "Resume | Otto"
}
