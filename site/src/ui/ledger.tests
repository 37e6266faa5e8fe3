import test_tabs { becomes_true, css }
import ../contest { Contest }
import ../format { degrees, duration, liters }
import ../growers { Plan }
import ../page_helpers { are_apart, open_page, send_home, skip_to_closing, text_of }
import ../wording

with test_tabs

test "a receipt appears when the last drop is bagged, and its bags and remainder are the yield" {
  tab = open_page()
  expect tab.is_visible("A grower gets a receipt when their last drop is bagged.")
  tab.click("4×")
  tab.click("Start")
  expect becomes_true(1m, () => text_of(tab, ".totals") == "1 grower served, 11 bags filled")

  // Ximena's 34 readings add up to 56.698 L, and the heater sent 1.1 L around in each of 23 ticks.
  expect text_of(tab, ".ledger tbody td")
    == "Ximena | 1 | 1 load of ripe Dabinett | 5 min 40 s | 56.6 L | 11 | 1.6 L | 25.3 L | 72.0 °C"
}

test "a grower who went home is listed with the reason, and has no receipt" {
  tab = open_page()
  send_home(tab, "Priya")
  expect text_of(tab, ".gone .badge") == "Priya at 9:00, sent by you"
  expect text_of(tab, ".totals") == "0 growers served, 0 bags filled"
}

test "at closing, every receipt is its own grower's, and everyone else has a time and a reason" {
  tab = open_page("/?crowd=festival&day=82")
  tab.resize(1366, 2400)
  send_home(tab, "Femi")
  skip_to_closing(tab)

  var contest = Contest(Plan { crowd: :festival, number: 82 })
  contest.owner.day.send_home(2)
  contest.finish()

  // The newest receipt is on top.
  var cells = List<Text>(), bags = 0
  for place, batch in reverse contest.owner.day.plant.batches {
    juice = batch.meter.sum(readings => readings.sum())
    bags += juice / 5000
    cells.extend([
      batch.grower.name,
      "{place + 1}",
      wording.apples_of(batch.grower),
      duration(batch.meter.sum(readings => readings.size)),
      liters(juice),
      "{juice / 5000}",
      liters(juice % 5000),
      if batch.sent_around == 0 { "–" } else { liters(batch.sent_around) },
      degrees(batch.coolest_bagged else panic("nothing was bagged")),
    ])
  }

  expect tab.texts(css(".ledger tbody td")) == cells
  expect text_of(tab, ".totals") == "20 growers served, {bags} bags filled"
  expect tab.texts(css(".gone .badge")) == [
    "Femi at 9:00, sent by you",
    "Lena at 12:51, couldn’t wait",
    "Ximena at 13:07, couldn’t wait",
    "Yusuf at 13:10, couldn’t wait",
    "Priya at 14:48, couldn’t wait",
    "Rosa at 15:00, still in line at closing",
  ]
}

test "on a phone, a receipt has the same figures in four rows" {
  tab = open_page()
  tab.resize(1366, 2400)
  skip_to_closing(tab)
  figures = tab.texts(css(".ledger tbody td"))

  tab.resize(390, 4000)
  expect tab.texts(css(".ledger tbody td")) == figures and figures.size == 19 * 9
  expect tab.bounding_boxes(css(".ledger tbody tr")).all(receipt => receipt.height <= 4.0 * 26.0)
  expect are_apart(tab.bounding_boxes(css(".ledger tbody td")))
  expect tab.bounding_box(css(".page")).height < 4000.0
}
