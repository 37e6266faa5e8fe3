import test_tabs { becomes_true, css, wait }
import ../page_helpers {
  drag_to_top, open_page, paused_at_question, play_to_question, send_home, text_of,
  wait_for_verdict,
}

with test_tabs

test "the line shows each grower's apples, likely turn and deadline" {
  tab = open_page()
  expect text_of(tab, ".at-press strong") == "Ximena is at the press"
  expect text_of(tab, ".waiting strong") == "Priya | Nell"
  expect tab.texts(css(".waiting small")) == [
    "1 load of ripe Granny Smith", "Turn about 9:11, leaves at 10:30",
    "3 loads of ripe Dabinett", "Turn about 9:22, leaves at 10:20",
  ]
}

// The press should be free at 9:33, and each load takes 11 minutes. So the last three turns would
// come at 10:17, which is none of their deadlines.
test "in a long line, each grower who's at risk shows their own deadline, and the console counts them" {
  tab = open_page("/?crowd=festival&day=1842")
  play_to_question(tab, "9:05")
  expect text_of(tab, ".waiting strong") == "Sven | Ada | Greta | Ines | Cleo"
  expect tab.texts(css(".times")) == [
    "Turn about 9:33, leaves at 10:17", "Turn about 10:06, leaves at 10:12",
    "Likely to give up at 10:10", "Likely to give up at 9:45", "Likely to give up at 9:52",
  ]
  expect text_of(tab, ".at-risk strong") == "Greta | Ines | Cleo"
  expect tab.is_visible("11 loads waiting, 3 may leave")

  // Without Sven's three loads, Greta is in time. The last two turns would come at 10:06.
  send_home(tab, "Sven")
  expect tab.texts(css(".times")) == [
    "Turn about 9:33, leaves at 10:12", "Turn about 9:44, leaves at 10:10",
    "Likely to give up at 9:45", "Likely to give up at 9:52",
  ]
  expect tab.is_visible("8 loads waiting, 2 may leave")
}

test "the heading counts the rows that are marked, and says nothing of them when there are none" {
  expect text_of(open_page(), ".line header p") == "2 waiting"

  tab = paused_at_question("10:20")
  expect text_of(tab, ".line header p") == "6 waiting, 3 may leave"
  send_home(tab, "Dov")
  expect text_of(tab, ".line header p") == "5 waiting, 2 may leave"
  expect tab.count(css(".at-risk")) == 2
}

test "a grower who's dragged to the front is pressed next" {
  tab = open_page()
  drag_to_top(tab, "Nell")
  expect text_of(tab, ".waiting strong") == "Nell | Priya"
  expect text_of(tab, ".times")
    == "Turn about 9:11, leaves at 10:20 | Turn about 9:44, leaves at 10:30"
  tab.click("Start")
  wait_for_verdict(tab, "Loading Nell’s apples")
}

test "sending someone home is asked first, and the clock waits for the answer" {
  tab = open_page()
  tab.click("Start")
  tab.click("Send Priya home")
  wait(1m)
  tab.click("Let them wait")
  expect text_of(tab, ".clock") == "9:00" and text_of(tab, ".waiting strong") == "Priya | Nell"

  send_home(tab, "Priya")
  expect text_of(tab, ".waiting strong") == "Nell" and text_of(tab, ".figure.leaving") == "Priya"
  wait_for_verdict(tab, "Loading Nell’s apples")
}

test "a grower whose turn will come too late is flagged, and then leaves" {
  tab = open_page()
  for button in ["By hand", "16×", "Start"] { tab.click(button) }
  expect becomes_true(1m, () => tab.is_visible("Likely to give up at 10:04"))
  expect becomes_true(1m, () => text_of(tab, ".figure.leaving") == "Ines")
  expect text_of(tab, ".clock") == "10:04" and not tab.is_visible("Send Ines home")
}

test "on a phone, the panel is only as tall as the line" {
  tab = open_page()
  tab.resize(390, 800)
  for name in ["Priya", "Nell"] {
    (room, last) =
      (tab.bounding_box(css(".line .rows")), tab.bounding_box(css(".waiting", showing: "Nell")))
    expect (room.y + room.height).is_near(last.y + last.height, 24.0)
    send_home(tab, name)
    wait(1s)
  }

  expect tab.is_visible("Nobody is waiting just now.")
  expect tab.bounding_box(css(".line .rows")).height < 60.0
}
