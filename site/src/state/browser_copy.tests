import test_tabs { wait }
import ../page_helpers {
  busy_address, drag_to_top, gone, heading, is_asking, open_page, other_day_notice,
  play_to_question, quiet_address, send_home, skip_to_closing, text_of, unsaved_notice,
}

with test_tabs

test "a reload brings back the day, its settings and the question that was waiting" {
  tab = open_page(busy_address)
  play_to_question(tab, "9:08", speed: "4×")
  shown = text_of(tab, "main")
  tab.reload()
  expect heading(tab) == "Busy Saturday, day 8 | Your day was kept. | 9:08"
  expect text_of(tab, "figcaption strong") == "56.6 L in 5 min 40 s"
  expect text_of(tab, ".segmented [aria-pressed=true]") == "4× | Ask me"
  expect is_asking(tab) and text_of(tab, "main") == shown

  skip_to_closing(tab)
  expect heading(tab) == "Busy Saturday, day 8 | 15:00"
  expect text_of(tab, ".summary")
    == "You pressed 1,839.1 L for 19 growers, and 3 went home without juice."
}

test "a running day comes back stopped, with settings that were chosen after the last move" {
  tab = open_page()
  tab.click("Start")
  wait(10.5s)
  tab.close()
  wait(1h)

  later = open_page()
  wait(10s)
  expect text_of(later, ".clock") == "9:05" and later.is_visible("Resume")
  for (button, chosen) in [("16×", "16× | Console"), ("By hand", "16× | By hand")] {
    later.click(button)
    later.reload()
    expect text_of(later, ".segmented [aria-pressed=true]") == chosen
  }
}

test "extra time, the line's order and the report are all kept, until the day is played again" {
  tab = open_page(busy_address)
  play_to_question(tab, "9:08", speed: "4×")
  tab.click("2 min longer")
  drag_to_top(tab, "Nell")
  tab.reload()
  expect text_of(tab, ".waiting strong") == "Nell | Priya"

  skip_to_closing(tab)
  expect text_of(tab, ".summary")
    == "You pressed 1,843.3 L for 19 growers, and 3 went home without juice."
  expect text_of(tab, ".gained .score") == "+4.2 L"
  tab.resize(1366, 2400)
  expect text_of(tab, ".ledger td")
    .contains("Ximena | 1 | 1 load of ripe Dabinett | 7 min 40 s | 60.9 L")

  shown = text_of(tab, "main")
  tab.reload()
  expect text_of(tab, "main") == shown

  tab.click("Play this day again")
  tab.reload()
  expect heading(tab) == "Busy Saturday, day 8 | 9:00"
  expect text_of(tab, ".totals") == "0 growers served, 0 bags filled"
}

test "a grower who was sent home stays home" {
  tab = open_page(busy_address)
  play_to_question(tab, "9:08", speed: "4×")
  send_home(tab, "Nell")
  tab.reload()
  expect text_of(tab, ".gone .badge") == "Nell at 9:08, sent by you"

  skip_to_closing(tab)
  expect text_of(tab, ".summary").starts_with("You pressed 1,846.1 L for 20 growers")
  expect gone(tab) == ["Nell", "Jun"]
}

test "another day only replaces the kept one once it's played" {
  tab = open_page(busy_address)
  play_to_question(tab, "9:08", speed: "4×")
  tab.visit(quiet_address)
  expect heading(tab) == "Quiet Tuesday, day 3 | {other_day_notice} | 9:00"

  // None of these moves the clock, and there's nothing in the press yet.
  for key in ["3", "e", "l"] { tab.press(key) }
  tab.click("By hand")
  tab.visit("/")
  expect heading(tab) == "Busy Saturday, day 8 | Your day was kept. | 9:08"

  tab.visit(quiet_address)
  skip_to_closing(tab)
  tab.visit(busy_address)
  expect heading(tab) == "Busy Saturday, day 8 | {other_day_notice} | 9:00"

  // The link has to bring a friend the same growers.
  tab.visit("/?crowd=mob")
  expect heading(tab).starts_with("Quiet Tuesday, day 3 | Your day was kept.")
  expect tab.address() == quiet_address
}

test "New day and Next day drop the kept day at once" {
  tab = open_page(quiet_address)
  skip_to_closing(tab)
  buttons: List<Str> = each(["New day", "Set up the press"], ["Next day"])
  for button in buttons { tab.click(button) }
  tab.click("4×")
  tab.visit("/")
  expect heading(tab) == "Busy Saturday, day 8 | 9:00"
}

test "nonsense in place of the kept day opens at 9:00, says so, and can be played" {
  tab = open_page(busy_address)
  play_to_question(tab, "9:08", speed: "4×")
  text = tab.stored(:local, "day") else panic("nothing was kept")
  tab.store(:local, "day", each("nonsense", text.replace("52", "9223372036854775807")))
  tab.reload()
  expect heading(tab) == "Busy Saturday, day 8 | Your day couldn’t be brought back. | 9:00"

  play_to_question(tab, "9:08")
  tab.reload()
  expect heading(tab) == "Busy Saturday, day 8 | Your day was kept. | 9:08"
}

test "with the storage full, the day plays on and says that a reload will lose it" {
  tab = open_page()
  tab.set_storage_full(true)
  play_to_question(tab, "9:08")
  expect tab.is_visible(unsaved_notice)
  skip_to_closing(tab)
  expect text_of(tab, ".summary").starts_with("You pressed 1,839.1 L")
    and tab.is_visible(unsaved_notice)
}

test "a save that fails leaves no older copy to pass for the day, and a later one mends it" {
  tab = open_page(busy_address)
  play_to_question(tab, "9:08", speed: "4×")
  tab.click("Pause")
  tab.set_storage_full(true)
  tab.click("2 min longer")
  expect tab.is_visible(unsaved_notice) and heading(open_page()) == "Busy Saturday, day 8 | 9:00"

  tab.set_storage_full(false)
  tab.click("2 min longer")
  expect not tab.is_visible(unsaved_notice)
  tab.reload()
  expect text_of(tab, ".hint") == "On your word, this load has 4 min to run past the advice."
}

test "a long day that's reloaded again and again on the clock still matches the console" {
  set_time_limit(120s)
  tab = open_page("/?crowd=festival&day=82")
  tab.set_frame_rate(4)
  tab.click("16×")
  for _ in 0..6 {
    tab.press("p")
    wait(10s)
    shown = text_of(tab, ".clock, .desk, .timeline, .totals")
    tab.reload()
    expect text_of(tab, ".clock, .desk, .timeline, .totals") == shown
  }

  expect text_of(tab, ".clock, .report h2") == "15:48 | You matched the console"
  expect text_of(tab, ".summary").starts_with("You pressed 2,574.4 L")
}
