// The Undo button and its key.
import test_tabs { BrowserTab, becomes_true, css, wait }
import ../page_helpers {
  begin_new_day, book, drag_to_top, gone, is_asking, open_page, paused_at_question, send_home,
  skip_to_closing, take_advice_until, text_of, wait_for_verdict,
}

with test_tabs

fn undo(tab: BrowserTab) { tab.click(css(".undo")) }

fn can_undo(tab: BrowserTab) -> Bool { not tab.is_disabled(css(".undo")) }

// The tooltip always says the same as the name.
fn undo_name(tab: BrowserTab) -> Text {
  name = tab.name_of(css(".undo"))
  expect tab.attribute(css(".undo"), "data-tip") == name
  name
}

fn expect_stopped_at(tab: BrowserTab, time: Str) {
  wait(30s)
  expect text_of(tab, ".clock, .play") == "{time} | Resume"
}

fn expect_total(tab: BrowserTab, liters: Str) {
  expect text_of(tab, ".summary").starts_with("You pressed {liters} ")
}

fn expect_ximena_got(tab: BrowserTab, receipt: Str) {
  tab.resize(1366, 2400)
  expect text_of(tab, ".ledger td").contains("Ximena | 1 | 1 load of ripe Dabinett | {receipt} |")
}

test "there's nothing to undo in what the console does, and U leaves the clock running" {
  tab = open_page()
  expect tab.is_disabled("Undo")
  for button in ["4×", "Start"] { tab.click(button) }
  expect becomes_true(1m, () => text_of(tab, ".clock") == "9:30")

  shown = tab.screen()
  tab.press("u")
  expect tab.is_disabled("Undo") and tab.screen() == shown
  expect becomes_true(1m, () => text_of(tab, ".clock") == "9:31")
}

test "a load that was emptied by a slip gets its juice, even after the day has closed" {
  tab = open_page()
  tab.click("Start")
  expect becomes_true(1m, () => not tab.is_disabled("Empty now"))
  shown = text_of(tab, "main")
  tab.click("Empty now")
  expect text_of(tab, ".clock, figcaption strong") == "9:03 | 5.2 L in 10 s"
  skip_to_closing(tab)
  expect_total(tab, "1,793.2 L")

  for name in ["Undo Skip to closing at 9:03", "Undo Empty now at 9:03"] { tab.click(name) }
  expect_stopped_at(tab, "9:03")
  expect text_of(tab, "main") == shown and tab.is_disabled("Undo")

  skip_to_closing(tab)
  expect_total(tab, "1,839.1 L")
  expect text_of(tab, ".report h2") == "You matched the console"
  expect_ximena_got(tab, "5 min 40 s | 56.6 L")
}

test "undoing an answer brings its question back, in both days" {
  tab = paused_at_question("10:20")
  expect undo_name(tab) == "Undo Empty now at 10:12"
  undo(tab)
  expect text_of(tab, ".clock") == "10:12" and is_asking(tab)
  expect text_of(tab, "figcaption") == "Tomas’s load 1 of 2 56.0 L in 2 min 50 s"
  expect text_of(tab, ".gained dd") == "0.0 L | 476.0 L against its 476.0 L"
  expect undo_name(tab) == "Undo Empty now at 10:04"
}

test "Skip to closing is undone first, and then sending Dov home" {
  tab = paused_at_question("10:20")
  shown = text_of(tab, "main")
  send_home(tab, "Dov")
  skip_to_closing(tab)
  expect_total(tab, "1,865.3 L for 20 growers,")
  expect undo_name(tab) == "Undo Skip to closing at 10:20"

  undo(tab)
  expect tab.count(css(".report")) == 0
  expect text_of(tab, ".clock, .gained dd") == "10:20 | 0.0 L | 537.0 L against its 537.0 L"
  expect text_of(tab, ".gone .badge") == "Dov at 10:20, sent by you"
  expect undo_name(tab) == "Undo sending Dov home at 10:20"

  undo(tab)
  expect text_of(tab, ".waiting strong") == "Dov | Otto | Bram | Rosa | Hugo | Jun"
  expect tab.count(css(".gone")) == 0 and text_of(tab, "main") == shown
}

test "undo works after a reload, and a reload keeps the day as it left it" {
  tab = paused_at_question("10:20")
  drag_to_top(tab, "Otto")
  skip_to_closing(tab)
  expect_total(tab, "1,886.1 L")

  tab.reload()
  expect tab.is_visible("Your day was kept.")
  undo(tab)
  expect not tab.is_visible("Your day was kept.")
  tab.reload()
  expect text_of(tab, ".clock") == "10:20" and text_of(tab, ".waiting strong").starts_with("Otto")
  expect undo_name(tab) == "Undo moving Otto at 10:20"

  undo(tab)
  skip_to_closing(tab)
  expect_total(tab, "1,839.1 L")
  expect gone(tab) == ["Otto", "Rosa", "Jun"]
}

test "holding a key down takes back only one decision" {
  (held, left, total, receipt) = each(
    (some("u"), "2 min", "1,841.6 L", "7 min 40 s | 60.9 L"),
    (some("enter"), "2 min", "1,841.6 L", "7 min 40 s | 60.9 L"),
    (none, "4 min", "1,842.6 L", "9 min 40 s | 63.9 L"),
  )
  tab = paused_at_question("9:08")
  for _ in 0..2 { tab.click("2 min longer") }
  if held is some(key) {
    if key == "enter" { tab.focus(css(".undo")) }
    tab.key_down(key)
    for _ in 0..3 { tab.key_repeat(key) }
    tab.key_up(key)
  }

  expect undo_name(tab) == "Undo 2 min longer at 9:08"
  expect text_of(tab, ".hint") == "On your word, this load has {left} to run past the advice."
  skip_to_closing(tab)
  expect_total(tab, total)
  expect_ximena_got(tab, receipt)
}

test "undo stops a running clock, and leaves the settings as they are now" {
  tab = paused_at_question("9:08")
  for button in ["Empty now", "Resume"] { tab.click(button) }
  take_advice_until(tab, "9:16")
  for button in ["By hand", "4×"] { tab.click(button) }
  expect becomes_true(1m, () => text_of(tab, ".clock") == "9:17")

  tab.press("u")
  for _ in 0..2 {
    expect_stopped_at(tab, "9:08")
    expect text_of(tab, "figcaption strong") == "56.6 L in 5 min 40 s"
    expect not tab.is_disabled("Empty now")
    expect text_of(tab, ".segmented [aria-pressed=true]") == "4× | By hand"
    tab.reload()
  }
}

test "a new day has nothing to undo, before or after a reload" {
  tab = paused_at_question("10:20")
  expect can_undo(tab)
  begin_new_day(tab)
  expect not can_undo(tab)
  tab.reload()
  expect not can_undo(tab)
}

test "a booking can't be undone, nor a decision before it, but a later one can" {
  tab = paused_at_question("10:20")
  book(tab, "Otto")
  shown = text_of(tab, "main")
  tab.press("u")
  expect not can_undo(tab) and text_of(tab, "main") == shown

  skip_to_closing(tab)
  undo(tab)
  expect not can_undo(tab) and text_of(tab, "main") == shown
  expect text_of(tab, ".away strong") == "Otto"
}

test "a grower who was moved is still named once they're at the press" {
  tab = open_page()
  drag_to_top(tab, "Nell")
  for button in ["4×", "Start"] { tab.click(button) }
  wait_for_verdict(tab, "Loading Nell’s apples")
  expect undo_name(tab) == "Undo moving Nell at 9:00"

  undo(tab)
  expect text_of(tab, ".clock, .play, .waiting strong") == "9:00 | Start | Priya | Nell"
}

test "a grower who was moved by keyboard is still named once they've given up" {
  tab = paused_at_question("10:20")
  tab.press_in("Move Jun", "space")
  for key in ["up", "space"] { tab.press(key) }
  expect text_of(tab, ".waiting strong") == "Dov | Otto | Bram | Rosa | Jun | Hugo"

  for button in ["Console", "4×", "Resume"] { tab.click(button) }
  expect becomes_true(1m, () => tab.is_visible("Jun at 10:45, couldn’t wait"))
  expect undo_name(tab) == "Undo moving Jun at 10:20"

  undo(tab)
  expect text_of(tab, ".clock, .waiting strong") == "10:20 | Dov | Otto | Bram | Rosa | Hugo | Jun"
}

test "picking a grower up and putting them back isn't a decision" {
  tab = open_page()
  for _ in 0..2 { tab.press_in("Move Nell", "space") }
  expect not can_undo(tab)
  drag_to_top(tab, "Priya")
  expect not can_undo(tab)
}

test "U does nothing behind a dialog, and the keys still work after the last undo" {
  tab = open_page()
  send_home(tab, "Nell")
  tab.click("Come back, Priya")
  tab.press("u")
  tab.click("Cancel")
  expect undo_name(tab) == "Undo sending Nell home at 9:00"

  undo(tab)
  tab.press("p")
  expect text_of(tab, ".play") == "Pause"
}
