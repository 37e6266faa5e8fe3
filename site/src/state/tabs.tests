// Tabs of one browser, which share its one kept day.
import random
import test_tabs { BrowserTab, css, wait }
import ../page_helpers {
  begin_new_day, busy_address, expect_the_10_20_day_came_back, heading, open_page, other_day_notice,
  pause_and_book_otto, play_to_question, quiet_address, send_home, skip_to_closing, text_of,
}

with test_tabs

test "two tabs go on with their own days, and the last one played is kept" {
  (busy, quiet) = (open_page(busy_address), open_page(quiet_address))
  busy.click("Start")
  wait(4.5s)
  quiet.click("Start")
  wait(8.5s)
  quiet.click("Pause")
  busy.click("By hand")
  expect heading(busy) == "Busy Saturday, day 8 | {other_day_notice} | 9:02"
    and busy.is_visible("Resume")
  expect heading(open_page()) == "Quiet Tuesday, day 3 | Your day was kept. | 9:04"

  send_home(busy, "Nell")
  expect heading(quiet) == "Quiet Tuesday, day 3 | {other_day_notice} | 9:04"
  quiet.close()
  expect heading(open_page()) == "Busy Saturday, day 8 | Your day was kept. | 9:02"
}

test "an undo is playing, so its tab's day is the one that's kept" {
  (busy, quiet) = (open_page(busy_address), open_page(quiet_address))
  for tab in [busy, quiet] { skip_to_closing(tab) }
  busy.press("u")
  expect heading(open_page()) == "Busy Saturday, day 8 | Your day was kept. | 9:00"

  // Now it has nothing left to undo, so the key does nothing.
  quiet.press("u")
  busy.press("u")
  expect heading(open_page()) == "Quiet Tuesday, day 3 | Your day was kept. | 9:00"
}

test "a tab that was hidden stays paused, and says that a different day is kept" {
  set_time_limit(120s)
  quiet = open_page(quiet_address)
  quiet.click("Start")
  (running_time, time) = each((0s, "9:00"), (2.5s, "9:01"))
  wait(running_time)
  quiet.hide()
  busy = open_page(busy_address)
  busy.set_frame_rate(4)
  play_to_question(busy, "10:20")
  pause_and_book_otto(busy)

  quiet.show()
  wait(5s)
  expect heading(quiet) == "Quiet Tuesday, day 3 | {other_day_notice} | {time}"
  expect text_of(quiet, ".play") == "Resume"
  busy.reload()
  expect_the_10_20_day_came_back(busy)
}

test "the notice is in whichever tab wasn't played last" {
  set_time_limit(120s)
  (first, second) = (open_page(busy_address), open_page(busy_address))
  first.set_frame_rate(4)
  play_to_question(first, "10:20")
  pause_and_book_otto(first)
  expect heading(first) == "Busy Saturday, day 8 | 10:20"
  expect heading(second) == "Busy Saturday, day 8 | {other_day_notice} | 9:00"

  second.click("Start")
  wait(2.5s)
  second.click("Pause")
  expect heading(first) == "Busy Saturday, day 8 | {other_day_notice} | 10:20"
  expect heading(second) == "Busy Saturday, day 8 | 9:01"

  first.click("Empty now")
  expect heading(first) == "Busy Saturday, day 8 | 10:20"
  expect heading(second) == "Busy Saturday, day 8 | {other_day_notice} | 9:01"
  first.reload()
  expect_the_10_20_day_came_back(first)
  expect text_of(first, ".verdict h2") == "Emptying the press"
}

test "of two tabs that are started at once, just one goes on, and its day is kept" {
  tabs = [open_page(busy_address), open_page(quiet_address)]
  for tab in tabs { tab.click("Start") }
  wait(4.5s)
  expect tabs.count(tab => tab.is_visible("Pause")) == 1
  for tab in tabs {
    expect tab.is_visible(other_day_notice) == tab.is_visible("Resume")
  }
}

test "a clock that's waiting for an answer or a dialog is paused too" {
  tab = open_page(busy_address)
  play_to_question(tab, "9:08", speed: "4×")
  has_dialog = each(false, true)
  if has_dialog {
    for button in ["Empty now", "How it works"] { tab.click(button) }
  }

  if each(false, true) {
    tab.hide()
    tab.show()
  } else {
    skip_to_closing(open_page(quiet_address))
  }

  tab.click(if has_dialog { "Back to the press" } else { "Empty now" })
  wait(5s)
  expect text_of(tab, ".clock, .play") == "9:08 | Resume"
}

test "the notice goes when the kept day is dropped, or is undone to the one on screen" {
  first = open_page(busy_address)
  play_to_question(first, "9:08", speed: "4×")
  second = open_page()
  second.click("1×")
  expect heading(first) == "Busy Saturday, day 8 | 9:08" and first.is_visible("Pause")
  expect heading(second) == "Busy Saturday, day 8 | Your day was kept. | 9:08"

  first.click("Empty now")
  expect heading(second) == "Busy Saturday, day 8 | {other_day_notice} | 9:08"
  buttons: List<Str> = each(["Undo Empty now at 9:08"], ["New day", "Set up the press"])
  for button in buttons { first.click(button) }
  expect heading(second) == "Busy Saturday, day 8 | 9:08"
}

test "a save that the tab didn't hear of is found as it's shown, or before its next tick" {
  tab = open_page(busy_address)
  play_to_question(tab, "9:08", speed: "4×")
  text = tab.stored(:local, "day")
  tab.visit(quiet_address)
  tab.click("Start")
  wait(2.5s)
  is_hidden = each(false, true)
  if is_hidden { tab.hide() }
  tab.store(:local, "day", text, is_heard: false)
  if is_hidden { tab.show() }
  wait(5s)
  expect heading(tab) == "Quiet Tuesday, day 3 | {other_day_notice} | 9:01"
  expect tab.stored(:local, "day") == text
}

test "text that wouldn't open isn't a different day" {
  tab = open_page(busy_address)
  play_to_question(tab, "9:08", speed: "4×")
  text = tab.stored(:local, "day") else panic("nothing was kept")
  tab.visit(quiet_address)
  tab.store(:local, "day", each("nonsense", text.replace("52", "9223372036854775807")))
  expect heading(tab) == "Quiet Tuesday, day 3 | 9:00"
}

test "a tab that gave way stays paused, even once its day is the kept one again" {
  first = open_page(busy_address)
  play_to_question(first, "9:08")
  second = open_page(busy_address)
  expect heading(second) == "Busy Saturday, day 8 | Your day was kept. | 9:08"

  second.click("2 min longer")
  expect heading(first) == "Busy Saturday, day 8 | {other_day_notice} | 9:08"
  expect text_of(first, ".play") == "Resume"

  second.click("Undo 2 min longer at 9:08")
  expect heading(first) == "Busy Saturday, day 8 | 9:08" and text_of(first, ".play") == "Resume"

  first.click("Empty now")
  wait(5s)
  expect heading(first) == "Busy Saturday, day 8 | 9:08"
  expect heading(second) == "Busy Saturday, day 8 | {other_day_notice} | 9:08"
}

test "a tab whose day couldn't be brought back goes on saying so when a different one is kept" {
  first = open_page(busy_address)
  first.store(:local, "day", "nonsense")
  first.reload()
  expect text_of(first, ".keeping span") == "Your day couldn’t be brought back."

  skip_to_closing(open_page(quiet_address))
  expect first.texts(css(".keeping span"))
    == ["Your day couldn’t be brought back.", other_day_notice]
}

// A plain model of whose day is kept and whose clock runs

type Which = Int where 0 <= it <= 1
type Deed = press_play | send_home | new_day | choose_speed | hide | show | reload

// The tabs have different crowds, so they never show the same day.
const crowds: List<Text> = ["busy", "quiet"]

data Model { running: Which? = none, kept: Which? = none }

fn Model.play(edit self, which: Which) {
  @kept = which
  if @running != which { @running = none }
}

fn Model.stop(edit self, which: Which) {
  if @running == which { @running = none }
}

fn carry_out(deed: Deed, tab: BrowserTab, which: Which, edit model: Model) {
  if deed != :hide { tab.show() }
  match deed {
    :press_play => {
      tab.click(css(".play"))
      if model.running == which {
        model.stop(which)
      } else {
        model = Model { running: which, kept: which }
      }
    }
    :send_home => if tab.texts(css(".waiting strong")).first() is some(name) {
      send_home(tab, name)
      model.play(which)
    }
    :new_day => {
      begin_new_day(tab)
      model.stop(which)

      // A tab that's running keeps its day again at the next tick.
      model.kept = model.running
    }
    :choose_speed => tab.click("4×")
    :hide => {
      tab.hide()
      model.stop(which)
    }
    :show => return
    :reload => {
      tab.reload()
      model.stop(which)
    }
  }
}

// Two tabs are too slow for hundreds of generated runs, so this takes a few long ones.
test "only playing changes the kept day, and a tab whose day isn't kept is paused and says so" {
  set_time_limit(120s)
  var rng = random.new(each(1, 2, 3))
  tabs = crowds.map(crowd => open_page("/?crowd={crowd}&day=8"))
  for tab in tabs { tab.set_frame_rate(4) }
  var model = Model {}
  for _ in 0..50 {
    which: Which = rng.below(2)
    deed = if rng.below(4) == 0 { Deed.press_play } else { Deed.all[rng.below(Deed.all.size)] }
    before = tabs[0].stored(:local, "day")
    was_still = model.running is none
    carry_out(deed, tabs[which], which, edit model)
    wait(1s)

    stored = tabs[0].stored(:local, "day")
    if was_still and deed is :hide | :show | :reload { expect stored == before }
    expect crowds.find_where(crowd => stored?.contains(crowd) else false) == model.kept
    for place, tab in tabs {
      expect (text_of(tab, ".play") == "Pause") == (model.running == place)
      expect tab.is_visible(other_day_notice) == (model.kept == 1 - place)
    }
  }
}
