import test_tabs { BoundingBox, BrowserTab, becomes_true, css, open_tab }

pub fn open_page(address: Str = "/") -> BrowserTab {
  tab = open_tab(address)
  tab.set_frame_rate(10)
  tab
}

pub fn text_of(tab: BrowserTab, selector: Str) -> Text { tab.texts(css(selector)).join(" | ") }

pub fn wait_for_verdict(tab: BrowserTab, verdict: Str) {
  expect becomes_true(2m, () => text_of(tab, ".verdict h2") == verdict)
}

pub fn is_asking(tab: BrowserTab) -> Bool { tab.count(css(".asking")) == 1 }

pub fn wait_for_question(tab: BrowserTab) { expect becomes_true(1m, () => is_asking(tab)) }

// Plays until the console first wants the press emptied, where the clock stops by itself.
pub fn play_to_first_question(tab: BrowserTab) {
  tab.click("Ask me")
  tab.click("Start")
  wait_for_verdict(tab, "Empty the press")
}

// Takes the console's advice at each question, until it asks one at this time of day.
pub fn play_to_question_at(tab: BrowserTab, time: Str) {
  for button in ["Ask me", "16×", "Start"] { tab.click(button) }
  take_advice_until(tab, time)
}

// The ticket's cases start from a question on busy day 8, with the clock paused.
pub fn paused_at_question(time: Str) -> BrowserTab {
  tab = open_page()
  tab.set_frame_rate(4)
  play_to_question_at(tab, time)
  tab.click("Pause")
  tab
}

pub fn take_advice_until(tab: BrowserTab, time: Str) {
  loop {
    wait_for_question(tab)
    if text_of(tab, ".clock") == time { return }
    tab.click("Empty now")
  }
}

pub fn skip_to_closing(tab: BrowserTab) {
  tab.click("Skip to closing")
  tab.click("Finish the day")
}

pub fn begin_new_day(tab: BrowserTab) {
  tab.click("New day")
  tab.click("Set up the press")
}

pub fn send_home(tab: BrowserTab, name: Str) {
  tab.click("Send {name} home")
  tab.click("Send home")
}

pub fn drag_to_top(tab: BrowserTab, name: Str) {
  tab.drag(css(".who strong", text: name), css(".at-press"))
}

// The names of those who went home without juice.
pub fn gone(tab: BrowserTab) -> List<Text> {
  tab.texts(css(".gone .badge")).map(badge => Text(badge.cut(' ').0))
}

pub fn are_apart(boxes: [BoundingBox]) -> Bool {
  boxes.all(box => boxes.count(other => other.overlaps(box)) == 1)
}

// Books this grower for the given time, or else for the suggested one.
pub fn book(tab: BrowserTab, name: Str, time: Str? = none) {
  tab.click("Come back, {name}")
  if time is some(chosen) { tab.click(css(".offer strong", text: chosen)) }
  tab.click(css("dialog .primary"))
}

// Plays busy day 8 on to its 10:20 question, pauses, and books Otto.
pub fn play_the_10_20_day(tab: BrowserTab) {
  tab.set_frame_rate(4)
  for button in ["Ask me", "16×"] { tab.click(button) }
  tab.click(css(".play"))
  take_advice_until(tab, "10:20")
  tab.click("Pause")
  book(tab, "Otto", time: "11:00")
}
