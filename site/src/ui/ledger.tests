import test_tabs { becomes_true, css }
import ../page_helpers { open_page, text_of }

with test_tabs

test "a receipt appears when the last drop is bagged, and its bags and remainder are the yield" {
  tab = open_page()
  expect tab.is_visible("A grower gets a receipt when their last drop is bagged.")
  tab.click("4×")
  tab.click("Start")
  expect becomes_true(1m, () => text_of(tab, ".totals") == "1 grower served, 11 bags filled")

  // Ximena's 34 readings add up to 56.698 L, and the heater sent 1.1 L around in each of 23 ticks.
  expect text_of(tab, ".ledger tbody td")
    == "Ximena | 1 | 1 load of ripe Dabinett | 5 min 40 s | 56.6 L | 11 | 1.6 L | 25.3 L | 72.0 °C"
}

test "a grower who went home is listed with the reason, and has no receipt" {
  tab = open_page()
  tab.click("Send Priya home")
  tab.click("Send home")
  expect text_of(tab, ".gone .badge") == "Priya at 9:00, sent by you"
  expect text_of(tab, ".totals") == "0 growers served, 0 bags filled"
}
