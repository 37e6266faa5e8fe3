import test_tabs { BrowserTab, becomes_true, css, open_blank_tab, wait }
import ../game { Game }
import ../growers { Plan }
import ../kept
import ../page_helpers {
  are_apart, book, gone, open_page, pause_as_the_clock_turns, paused_at_question, skip_to_closing,
  take_advice_until, text_of,
}

with test_tabs

// Every quarter hour from the first time to the last, which are written as 930 for 9:30.
fn quarters(first: Int, last: Int) -> List<Text> {
  List
    .filled_by(24, n => (9 + n / 4) * 100 + n % 4 * 15)
    .filter(time => first <= time <= last)
    .map(time => "{time / 100}:{(time % 100).zero_pad(2)}")
}

// Opens the grower's dialog, reads its times and cancels it.
fn offered(tab: BrowserTab, name: Str) -> List<Text> {
  tab.click("Come back, {name}")
  times = tab.texts(css(".offer strong"))
  tab.click("Cancel")
  times
}

fn away(tab: BrowserTab) -> Text { text_of(tab, ".away strong, .away small") }

// Each receipt that has a promise, newest first: its grower, its two times and its yield.
fn booked_receipts(tab: BrowserTab) -> List<Text> {
  tab.resize(1366, 2400)
  cells = tab.texts(css("tr:has(.promise) :is(td:nth-child(1), .promise, td:nth-child(5))"))
  cells.chunks(3).map(receipt => receipt.join(" | "))
}

test "growers who are booked before the start are listed as away, and are served later" {
  set_time_limit(120s)
  tab = open_page()
  expect offered(tab, "Nell") == quarters(930, 1415)
  book(tab, "Nell", "9:30")
  expect offered(tab, "Priya") == quarters(1015, 1445)
  book(tab, "Priya", "10:15")
  expect tab.is_visible("0 waiting") and tab.is_visible("Nobody is waiting just now.")
  expect away(tab) == "Nell | 3 loads, back at 9:30 | Priya | 1 load, back at 10:15"
  expect text_of(tab, ".sent-home .score") == "0"

  skip_to_closing(tab)
  expect text_of(tab, ".summary").starts_with("You pressed 1,848.3 L for 19 growers")
  [priya, nell] = booked_receipts(tab) else panic("two growers were booked")
  expect nell.starts_with("Nell | Promised for 9:30, started at 9:39")
  expect priya.starts_with("Priya | Promised for 10:15, started at 10:20")
}

test "each time names whom it puts at risk, and booking it does just that" {
  set_time_limit(120s)
  tab = paused_at_question("9:56")
  before = text_of(tab, "main")
  tab.click("Come back, Otto")
  expect tab.texts(css(".offer strong")) == quarters(1030, 1445)
  expect tab.texts(css(".names"))[..3]
    == ["Dov would likely give up", "Bram would likely give up", "Puts nobody at risk"]
  expect text_of(tab, ".offer:has(.badge) strong, dialog .primary") == "11:00 | Book for 11:00"
  tab.click("Cancel")
  expect text_of(tab, "main") == before

  book(tab, "Otto", "10:30")
  expect tab.has_text(css(".waiting", showing: "Dov"), "Likely to give up at 10:37")
  expect tab.has_text(css(".waiting", showing: "Bram"), "Turn about 10:45")
  skip_to_closing(tab)
  expect text_of(tab, ".summary").starts_with("You pressed 1,887.2 L for 20 growers")
  expect gone(tab) == ["Rosa", "Jun"]
  expect booked_receipts(tab) == ["Otto | Promised for 10:30, started at 10:38 | 71.1 L"]
}

test "bookings for the suggested times lower the bar, and survive a reload" {
  set_time_limit(120s)
  tab = paused_at_question("10:20")
  expect text_of(tab, ".bar dd") == "6.5"
  for name in ["Otto", "Rosa", "Jun"] { book(tab, name) }
  expect text_of(tab, ".bar dd") == "3.4"

  tab.reload()
  expect away(tab)
    == "Otto | 1 load, back at 11:00 | Rosa | 2 loads, back at 11:15 | Jun | 1 load, back at 11:45"
  skip_to_closing(tab)
  expect text_of(tab, ".summary").starts_with("You pressed 1,822.3 L for 20 growers")
  expect gone(tab) == ["Mateo", "Kofi"]
}

test "a grower who's back heads the line, raises the bar, and can't be moved or passed" {
  set_time_limit(120s)
  tab = paused_at_question("10:20")
  for name in ["Otto", "Rosa", "Jun"] { book(tab, name) }
  tab.click("Resume")
  take_advice_until(tab, "11:01")
  tab.click("Pause")
  expect text_of(tab, ".waiting strong") == "Otto | Una | Femi"
  expect tab.is_visible("3 waiting, 1 may leave")
  expect tab.texts(css(".times"))
    == ["Promised for 11:00", "Likely to give up at 11:36", "Turn about 11:39, leaves at 11:49"]
  expect text_of(tab, ".bar dd") == "6.2"
  expect tab.is_visible("5 loads waiting, 1 may leave, 1 kept waiting")

  for (name, is_shown) in [("Otto", false), ("Una", true)] {
    for button in ["Move {name}", "Come back, {name}", "Send {name} home"] {
      expect tab.is_visible(button) == is_shown
    }
  }

  tab.drag(css(".who strong", text: "Otto"), css(".away"))
  expect text_of(tab, ".waiting strong") == "Otto | Una | Femi"
  tab.drag(css(".who strong", text: "Femi"), css(each(".booked strong", ".at-press")))
  expect text_of(tab, ".waiting strong") == "Otto | Femi | Una"
  skip_to_closing(tab)
  expect text_of(tab, ".summary").starts_with("You pressed 1,856.3 L")
  expect gone(tab) == ["Una", "Mateo"]
  expect text_of(tab, ".bookings")
    == "You made 3 bookings. The longest wait past a promised time was Rosa’s 13 min."
}

test "two booked growers who are kept waiting head the line in order, and both raise the bar" {
  set_time_limit(120s)
  tab = open_page()
  book(tab, "Priya", "9:30")
  book(tab, "Nell", "9:45")
  for button in ["By hand", "Start"] { tab.click(button) }
  pause_as_the_clock_turns(tab, "9:45")
  expect text_of(tab, ".at-press strong") == "Ines is at the press"
  expect text_of(tab, ".waiting strong") == "Priya | Nell | Tomas | Dov | Otto"
  expect text_of(tab, ".line header p") == "5 waiting, 3 may leave"
  expect text_of(tab, ".bar dd") == "3.0"
  expect tab.is_visible("11 loads waiting, 3 may leave, 2 kept waiting")

  skip_to_closing(tab)
  expect text_of(tab, ".summary")
    == "You pressed 1,692.4 L for 17 growers, and 5 went home without juice."
  expect text_of(tab, ".bookings")
    == "You made 2 bookings. The longest wait past a promised time was Priya’s 35 min 10 s."
}

test "bookings in the afternoon's lull serve everyone, and change no other day" {
  set_time_limit(120s)
  tab = paused_at_question("10:20")
  book(tab, "Otto", "12:45")
  book(tab, "Rosa", "14:30")
  expect offered(tab, "Jun") == quarters(1100, 1230) + quarters(1300, 1415)
  book(tab, "Jun", "12:30")
  expect text_of(tab, ".away strong") == "Jun | Otto | Rosa"

  skip_to_closing(tab)
  expect text_of(tab, ".summary").starts_with("You pressed 2,102.4 L for 22 growers, and nobody")
  expect text_of(tab, ".bookings").starts_with("You made 3 bookings.")
  expect text_of(tab, ".bookings").ends_with("’s 4 min 40 s.")
  expect text_of(tab, ".gained dd") == "+263.3 L | 2,102.4 L against its 1,839.1 L"
  expect text_of(tab, ".sent-home dd") == "0 | 3 fewer than the console alone"
  expect text_of(tab, ".best-timer").contains("is 4 minutes, with 1,770.0 L")
}

fn with_last_hour_booked() -> BrowserTab {
  tab = paused_at_question("10:20")
  for (name, time) in [("Otto", "14:45"), ("Rosa", "14:15"), ("Jun", "14:00")] {
    book(tab, name, time)
  }

  tab
}

test "the times run out, and then the dialog says so" {
  set_time_limit(120s)
  tab = with_last_hour_booked()
  tab.click("Resume")
  take_advice_until(tab, "13:05")
  expect offered(tab, "Wren") == ["13:45"]
  take_advice_until(tab, "13:19")
  tab.click("Come back, Wren")
  expect text_of(tab, "dialog p").starts_with("There’s no time for Wren.")
  expect text_of(tab, "dialog button") == "Cancel"
}

test "a booked grower is still in line after 15:00, and the day waits for them" {
  set_time_limit(120s)
  tab = with_last_hour_booked()
  for button in ["By hand", "Resume"] { tab.click(button) }
  expect becomes_true(1m, () => text_of(tab, ".clock").starts_with("15:"))
  expect text_of(tab, ".waiting strong") == "Otto" and not tab.is_visible("The gate is shut.")
  expect becomes_true(1m, () => tab.is_visible("The gate is shut."))

  expect becomes_true(1m, () => tab.is_visible("Closed"))
  expect text_of(tab, ".clock, .summary")
    == "15:51 | You pressed 1,479.5 L for 14 growers, and 8 went home without juice."
  expect not gone(tab).any(name => name is "Otto" | "Rosa" | "Jun")
  expect booked_receipts(tab)[0].starts_with("Otto | Promised for 14:45, started at 15:24")
}

test "a booked grower who finds the press idle is started on the dot" {
  set_time_limit(120s)
  tab = open_page("/?crowd=quiet&day=3")
  book(tab, "Lena", "11:00")
  skip_to_closing(tab)
  expect booked_receipts(tab) == ["Lena | Promised for 11:00, started at 11:00 | 149.4 L"]
  expect text_of(tab, ".summary, .bookings")
    == "You pressed 1,250.9 L for 12 growers, and nobody went home without juice. | You made 1 booking, and no booked grower had to wait."

  tab.resize(360, 4000)
  (card, promise) = (tab.bounding_box(css("tr:has(.promise)")), tab.bounding_box(css(".promise")))
  expect card.x <= promise.x and promise.x + promise.width <= card.x + card.width
  expect not tab.overflows_horizontally(css("html"))
}

// The owner books every time that there is, and never empties the press.
fn booked_solid(plan: Plan) -> Game {
  var game = Game(plan)
  while game.play(:tick(:by_hand)) {
    id = game.contest.owner.day.line.waiting.first()?.id else continue
    at = game.contest.owner.day.offers(id).first()?.at else continue
    expect game.play(:book(id, at))
  }

  game
}

test "a day that's booked solid runs into the evening, and still fits a phone" {
  set_time_limit(120s)
  game = booked_solid(Plan { crowd: :festival, number: 458 })
  tab = open_page()
  tab.store(:local, "day", kept.text_for(game, :normal, :by_hand))
  tab.resize(360, 4000)
  tab.reload()
  expect tab.count(css(".promise")) == game.contest.owner.day.line.bookings.size
  expect text_of(tab, ".hours span") == "9:00 | 11:00 | 13:00 | 15:00 | 17:00"
  expect are_apart(tab.bounding_boxes(css(".hours span")))
  expect not tab.overflows_horizontally(css("html"))
}

test "a grower can be booked by keyboard, and the clock waits meanwhile" {
  tab = open_page()
  tab.press("p")
  tab.press_in("Come back, Nell", "enter")
  wait(1m)
  tab.press("escape")
  expect text_of(tab, ".clock") == "9:00" and tab.is_focused("Come back, Nell")

  // An Enter that's held down opens the dialog, and goes no further.
  tab.key_down("enter")
  tab.key_repeat("enter")
  tab.key_up("enter")
  expect tab.is_focused(css(".offer:has(.badge) input"))

  for key in ["down", "down", "enter"] { tab.press(key) }
  expect away(tab) == "Nell | 3 loads, back at 10:00" and tab.is_focused(css(".away li"))
}

test "a grower can be booked on a phone, for the last time in the list" {
  (width, height) = each((360, 740), (740, 360))
  tab = open_blank_tab()
  tab.add_touch_screen()
  tab.resize(width, height)
  tab.visit("/")
  tab.tap("Come back, Priya")
  button = tab.bounding_box(css("dialog .primary"))
  expect button.y + button.height <= F64(height) and not tab.overflows_horizontally(css("dialog"))

  tab.tap(css(".offer strong", text: "14:45"))
  tab.tap("Book for 14:45")
  expect away(tab) == "Priya | 1 load, back at 14:45"
  expect not tab.overflows_horizontally(css("html"))
}
