import test_tabs { BrowserTab, css, wait }
import ./page_helpers {
  drag_to_top, gone, open_page, pause_and_book_otto, play_to_question, skip_to_closing,
  take_advice_until, text_of,
}

with test_tabs

const busy_address = "/?crowd=busy&day=8"
const quiet_address = "/?crowd=quiet&day=3"
const different = "A different day is kept. Playing here will replace it."

// The day, the notice if there is one, and the time.
fn heading(tab: BrowserTab) -> Text { text_of(tab, ".top-bar hgroup p, .keeping span, .clock") }

test "a reload brings back the day, its settings and the question that was waiting" {
  tab = open_page(busy_address)
  play_to_question(tab, "9:08", speed: "4×")
  shown = text_of(tab, "main")
  tab.reload()
  expect heading(tab) == "Busy Saturday, day 8 | Your day was kept. | 9:08"
  expect text_of(tab, "figcaption strong") == "56.6 L in 5 min 40 s"
  expect text_of(tab, ".segmented [aria-pressed=true]") == "4× | Ask me"
  expect page_helpers.is_asking(tab) and text_of(tab, "main") == shown

  skip_to_closing(tab)
  expect heading(tab) == "Busy Saturday, day 8 | 15:00"
  expect text_of(tab, ".summary")
    == "You pressed 1,839.1 L for 19 growers, and 3 went home without juice."
}

test "a running day comes back stopped, with settings that were chosen after the last move" {
  tab = open_page()
  tab.click("Start")
  wait(10.5s)
  tab.close()
  wait(1h)

  later = open_page()
  wait(10s)
  expect text_of(later, ".clock") == "9:05" and later.is_visible("Resume")
  for (button, chosen) in [("16×", "16× | Console"), ("By hand", "16× | By hand")] {
    later.click(button)
    later.reload()
    expect text_of(later, ".segmented [aria-pressed=true]") == chosen
  }
}

test "extra time, the line's order and the report are all kept, until the day is played again" {
  tab = open_page(busy_address)
  play_to_question(tab, "9:08", speed: "4×")
  tab.click("2 min longer")
  drag_to_top(tab, "Nell")
  tab.reload()
  expect text_of(tab, ".waiting strong") == "Nell | Priya"

  skip_to_closing(tab)
  expect text_of(tab, ".summary")
    == "You pressed 1,843.3 L for 19 growers, and 3 went home without juice."
  expect text_of(tab, ".gained .score") == "+4.2 L"
  tab.resize(1366, 2400)
  expect text_of(tab, ".ledger td")
    .contains("Ximena | 1 | 1 load of ripe Dabinett | 7 min 40 s | 60.9 L")

  shown = text_of(tab, "main")
  tab.reload()
  expect text_of(tab, "main") == shown

  tab.click("Play this day again")
  tab.reload()
  expect heading(tab) == "Busy Saturday, day 8 | 9:00"
  expect text_of(tab, ".totals") == "0 growers served, 0 bags filled"
}

test "a grower who was sent home stays home" {
  tab = open_page(busy_address)
  play_to_question(tab, "9:08", speed: "4×")
  page_helpers.send_home(tab, "Nell")
  tab.reload()
  expect text_of(tab, ".gone .badge") == "Nell at 9:08, sent by you"

  skip_to_closing(tab)
  expect text_of(tab, ".summary").starts_with("You pressed 1,846.1 L for 20 growers")
  expect gone(tab) == ["Nell", "Jun"]
}

test "another day only replaces the kept one once it's played" {
  tab = open_page(busy_address)
  play_to_question(tab, "9:08", speed: "4×")
  tab.visit(quiet_address)
  expect heading(tab) == "Quiet Tuesday, day 3 | {different} | 9:00"

  // None of these moves the clock, and there's nothing in the press yet.
  for key in ["3", "e", "l"] { tab.press(key) }
  tab.click("By hand")
  tab.visit("/")
  expect heading(tab) == "Busy Saturday, day 8 | Your day was kept. | 9:08"

  tab.visit(quiet_address)
  skip_to_closing(tab)
  tab.visit(busy_address)
  expect heading(tab) == "Busy Saturday, day 8 | {different} | 9:00"

  // The link has to bring a friend the same growers.
  tab.visit("/?crowd=mob")
  expect heading(tab).starts_with("Quiet Tuesday, day 3 | Your day was kept.")
  expect tab.address() == quiet_address
}

test "half an address names a day, as it always has" {
  tab = open_page(busy_address)
  play_to_question(tab, "9:08", speed: "4×")
  tab.visit("/?crowd=quiet")
  expect heading(tab) == "Quiet Tuesday, day 8 | {different} | 9:00"
  tab.visit("/?day=3")
  expect heading(tab) == "Busy Saturday, day 3 | {different} | 9:00"
}

test "New day and Next day drop the kept day at once" {
  tab = open_page(quiet_address)
  skip_to_closing(tab)
  buttons: List<Str> = each(["New day", "Set up the press"], ["Next day"])
  for button in buttons { tab.click(button) }
  tab.click("4×")
  tab.visit("/")
  expect heading(tab) == "Busy Saturday, day 8 | 9:00"
}

test "two tabs go on with their own days, and the last one played is kept" {
  (busy, quiet) = (open_page(busy_address), open_page(quiet_address))
  busy.click("Start")
  wait(4.5s)
  quiet.click("Start")
  wait(8.5s)
  quiet.click("Pause")
  busy.click("By hand")
  expect heading(busy) == "Busy Saturday, day 8 | {different} | 9:02" and busy.is_visible("Resume")
  expect heading(open_page()) == "Quiet Tuesday, day 3 | Your day was kept. | 9:04"

  page_helpers.send_home(busy, "Nell")
  expect heading(quiet) == "Quiet Tuesday, day 3 | {different} | 9:04"
  quiet.close()
  expect heading(open_page()) == "Busy Saturday, day 8 | Your day was kept. | 9:02"
}

test "an undo is playing, so its tab's day is the one that's kept" {
  (busy, quiet) = (open_page(busy_address), open_page(quiet_address))
  for tab in [busy, quiet] { skip_to_closing(tab) }
  busy.press("u")
  expect heading(open_page()) == "Busy Saturday, day 8 | Your day was kept. | 9:00"

  // Now it has nothing left to undo, so the key does nothing.
  quiet.press("u")
  busy.press("u")
  expect heading(open_page()) == "Quiet Tuesday, day 3 | Your day was kept. | 9:00"
}

test "nonsense in place of the kept day opens at 9:00, says so, and can be played" {
  tab = open_page(busy_address)
  play_to_question(tab, "9:08", speed: "4×")
  text = tab.stored(:local, storage_key) else panic("nothing was kept")
  tab.store(:local, storage_key, each("nonsense", text.replace("52", "9223372036854775807")))
  tab.reload()
  expect heading(tab) == "Busy Saturday, day 8 | Your day couldn’t be brought back. | 9:00"

  play_to_question(tab, "9:08")
  tab.reload()
  expect heading(tab) == "Busy Saturday, day 8 | Your day was kept. | 9:08"
}

const warning = "The browser won’t save, so a reload will lose this day."

test "with the storage full, the day plays on and says that a reload will lose it" {
  tab = open_page()
  tab.set_storage_full(true)
  play_to_question(tab, "9:08")
  expect tab.is_visible(warning)
  skip_to_closing(tab)
  expect text_of(tab, ".summary").starts_with("You pressed 1,839.1 L") and tab.is_visible(warning)
}

test "a save that fails leaves no older copy to pass for the day, and a later one mends it" {
  tab = open_page(busy_address)
  play_to_question(tab, "9:08", speed: "4×")
  tab.click("Pause")
  tab.set_storage_full(true)
  tab.click("2 min longer")
  expect tab.is_visible(warning) and heading(open_page()) == "Busy Saturday, day 8 | 9:00"

  tab.set_storage_full(false)
  tab.click("2 min longer")
  expect not tab.is_visible(warning)
  tab.reload()
  expect text_of(tab, ".hint") == "On your word, this load has 4 min to run past the advice."
}

test "a long day that's reloaded again and again on the clock still matches the console" {
  set_time_limit(120s)
  tab = open_page("/?crowd=festival&day=82")
  tab.set_frame_rate(4)
  tab.click("16×")
  for _ in 0..6 {
    tab.press("p")
    wait(10s)
    shown = text_of(tab, ".clock, .desk, .timeline, .totals")
    tab.reload()
    expect text_of(tab, ".clock, .desk, .timeline, .totals") == shown
  }

  expect text_of(tab, ".clock, .report h2") == "15:48 | You matched the console"
  expect text_of(tab, ".summary").starts_with("You pressed 2,574.4 L")
}

fn expect_the_10_20_day_came_back(tab: BrowserTab) {
  wait(5s)
  expect heading(tab) == "Busy Saturday, day 8 | Your day was kept. | 10:20"
  expect text_of(tab, ".play, .away strong") == "Resume | Otto"
}

// site/test/back_and_forward.py has these two cases for a page that the browser brings back.
test "Back to a day that was running opens it at 9:00, and leaves the kept one" {
  tab = open_page(quiet_address)
  tab.click("Start")
  wait(2.5s)
  tab.visit(busy_address)
  play_to_question(tab, "10:20")
  pause_and_book_otto(tab)
  tab.back()
  wait(5s)
  expect heading(tab) == "Quiet Tuesday, day 3 | {different} | 9:00"
  tab.forward()
  expect_the_10_20_day_came_back(tab)
}

test "Back to the kept day shows its latest moment" {
  tab = open_page(busy_address)
  tab.click("Start")
  wait(2.5s)
  tab.click("Pause")
  tab.visit("/")
  for button in ["Ask me", "16×", "Resume"] { tab.click(button) }
  take_advice_until(tab, "10:20")
  pause_and_book_otto(tab)
  tab.back()
  expect_the_10_20_day_came_back(tab)
}

test "Back to another day's address opens that day, even if the page isn't loaded again" {
  tab = open_page(busy_address)
  play_to_question(tab, "9:08", speed: "4×")
  tab.visit("{busy_address}#top")
  for button in ["New day", "Set up the press", "1×", "Start"] { tab.click(button) }
  wait(2.5s)
  tab.back()
  wait(5s)
  expect heading(tab) == "Busy Saturday, day 8 | {different} | 9:00"
  tab.forward()
  wait(5s)
  expect heading(tab) == "Busy Saturday, day 9 | Your day was kept. | 9:01"
}

test "Back leaves a day that the browser wouldn't save on screen, and stopped" {
  tab = open_page(busy_address)
  tab.set_storage_full(true)
  tab.visit("{busy_address}#top")
  tab.click("Start")
  wait(2.5s)
  tab.back()
  wait(5s)
  expect heading(tab) == "Busy Saturday, day 8 | {warning} | 9:01" and tab.is_visible("Resume")
}

test "Back starts the views over, as a reload does, and the keys still work" {
  tab = open_page(busy_address)
  skip_to_closing(tab)
  tab.visit("{busy_address}#top")
  for button in ["Yield", "How it works"] { tab.click(button) }
  expect text_of(tab, "[aria-sort$=scending]") == "Yield"
  tab.back()
  expect text_of(tab, "[aria-sort$=scending]") == "No." and tab.count(css("dialog")) == 0
  tab.press("u")
  expect heading(tab) == "Busy Saturday, day 8 | 9:00"
}

test "a tab that was hidden stays paused, and says that a different day is kept" {
  set_time_limit(120s)
  quiet = open_page(quiet_address)
  quiet.click("Start")
  (running_time, time) = each((0s, "9:00"), (2.5s, "9:01"))
  wait(running_time)
  quiet.hide()
  busy = open_page(busy_address)
  play_to_question(busy, "10:20")
  pause_and_book_otto(busy)

  quiet.show()
  wait(5s)
  expect heading(quiet) == "Quiet Tuesday, day 3 | {different} | {time}"
  expect text_of(quiet, ".play") == "Resume"
  busy.reload()
  expect_the_10_20_day_came_back(busy)
}

test "the notice is in whichever tab wasn't played last" {
  set_time_limit(120s)
  (first, second) = (open_page(busy_address), open_page(busy_address))
  play_to_question(first, "10:20")
  pause_and_book_otto(first)
  expect heading(first) == "Busy Saturday, day 8 | 10:20"
  expect heading(second) == "Busy Saturday, day 8 | {different} | 9:00"

  second.click("Start")
  wait(2.5s)
  second.click("Pause")
  expect heading(first) == "Busy Saturday, day 8 | {different} | 10:20"
  expect heading(second) == "Busy Saturday, day 8 | 9:01"

  first.click("Empty now")
  expect heading(first) == "Busy Saturday, day 8 | 10:20"
  expect heading(second) == "Busy Saturday, day 8 | {different} | 9:01"
  first.reload()
  expect_the_10_20_day_came_back(first)
  expect text_of(first, ".verdict h2") == "Emptying the press"
}

test "of two tabs that are started at once, just one goes on, and its day is kept" {
  tabs = [open_page(busy_address), open_page(quiet_address)]
  for tab in tabs { tab.click("Start") }
  wait(4.5s)
  expect tabs.count(tab => tab.is_visible("Pause")) == 1
  for tab in tabs { expect tab.is_visible(different) == tab.is_visible("Resume") }
}

test "a clock that's waiting for an answer or a dialog is paused too" {
  tab = open_page(busy_address)
  play_to_question(tab, "9:08", speed: "4×")
  has_dialog = each(false, true)
  if has_dialog {
    for button in ["Empty now", "How it works"] { tab.click(button) }
  }

  if each(false, true) {
    tab.hide()
    tab.show()
  } else {
    skip_to_closing(open_page(quiet_address))
  }

  tab.click(if has_dialog { "Back to the press" } else { "Empty now" })
  wait(5s)
  expect text_of(tab, ".clock, .play") == "9:08 | Resume"
}

test "the notice goes when the kept day is dropped, or is undone to the one on screen" {
  first = open_page(busy_address)
  play_to_question(first, "9:08", speed: "4×")
  second = open_page()
  second.click("1×")
  expect heading(first) == "Busy Saturday, day 8 | 9:08" and first.is_visible("Pause")
  expect heading(second) == "Busy Saturday, day 8 | Your day was kept. | 9:08"

  first.click("Empty now")
  expect heading(second) == "Busy Saturday, day 8 | {different} | 9:08"
  buttons: List<Str> = each(["Undo Empty now at 9:08"], ["New day", "Set up the press"])
  for button in buttons { first.click(button) }
  expect heading(second) == "Busy Saturday, day 8 | 9:08"
}

test "a save that the tab didn't hear of is found as it's shown, or before its next tick" {
  tab = open_page(busy_address)
  play_to_question(tab, "9:08", speed: "4×")
  text = tab.stored(:local, storage_key)
  tab.visit(quiet_address)
  tab.click("Start")
  wait(2.5s)
  is_hidden = each(false, true)
  if is_hidden { tab.hide() }
  tab.store(:local, storage_key, text, is_heard: false)
  if is_hidden { tab.show() }
  wait(5s)
  expect heading(tab) == "Quiet Tuesday, day 3 | {different} | 9:01"
  expect tab.stored(:local, storage_key) == text
}

test "text that wouldn't open isn't a different day" {
  tab = open_page(busy_address)
  play_to_question(tab, "9:08", speed: "4×")
  text = tab.stored(:local, storage_key) else panic("nothing was kept")
  tab.visit(quiet_address)
  tab.store(:local, storage_key, each("nonsense", text.replace("52", "9223372036854775807")))
  expect heading(tab) == "Quiet Tuesday, day 3 | 9:00"
}
