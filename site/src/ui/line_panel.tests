import test_tabs { becomes_true, css, wait }
import ../page_helpers { open_page, text_of, wait_for_verdict }

with test_tabs

test "the line shows each grower's apples, likely turn and deadline" {
  tab = open_page()
  expect text_of(tab, ".at-press strong") == "Ximena is at the press"
  expect text_of(tab, ".waiting strong") == "Priya | Nell"
  expect tab.texts(css(".waiting small")) == [
    "1 load of ripe Granny Smith", "Turn about 9:11, leaves at 10:30",
    "3 loads of ripe Dabinett", "Turn about 9:22, leaves at 10:20",
  ]
}

test "a grower who's dragged to the front is pressed next" {
  tab = open_page()
  tab.drag(css(".who strong", text: "Nell"), css(".at-press"))
  expect text_of(tab, ".waiting strong") == "Nell | Priya"
  expect text_of(tab, ".times")
    == "Turn about 9:11, leaves at 10:20 | Turn about 9:44, leaves at 10:30"
  tab.click("Start")
  wait_for_verdict(tab, "Loading Nell’s apples")
}

test "sending someone home is asked first, and the clock waits for the answer" {
  tab = open_page()
  tab.click("Start")
  tab.click("Send Priya home")
  wait(1m)
  tab.click("Let them wait")
  expect text_of(tab, ".clock") == "9:00" and text_of(tab, ".waiting strong") == "Priya | Nell"

  tab.click("Send Priya home")
  tab.click("Send home")
  expect text_of(tab, ".waiting strong") == "Nell" and text_of(tab, ".figure.leaving") == "Priya"
  wait_for_verdict(tab, "Loading Nell’s apples")
}

test "a grower whose turn will come too late is flagged, and then leaves" {
  tab = open_page()
  for button in ["By hand", "16×", "Start"] { tab.click(button) }
  expect becomes_true(1m, () => tab.is_visible("Likely to give up at 10:04"))
  expect becomes_true(1m, () => text_of(tab, ".figure.leaving") == "Ines")
  expect text_of(tab, ".clock") == "10:04" and not tab.is_visible("Send Ines home")
}
