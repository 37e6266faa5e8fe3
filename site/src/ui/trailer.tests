import test_tabs { becomes_true, css, wait }
import ../page_helpers { open_page, play_to_question, text_of }

with test_tabs

test "what has been pressed is shown in the tank and the bags" {
  tab = open_page()
  expect text_of(tab, ".tank text") == "Ximena | 0.0 L | clean | clean"

  // Of 56.698 L, 11 have been bagged in the ten ticks since the heater reached 72 degrees.
  play_to_question(tab, "9:08", speed: "1×")
  expect text_of(tab, ".tank text") == "Ximena | 45.6 L | clean | clean"
  expect tab.attribute(css(".level"), "height") == "33.6"
    and tab.attribute(css(".level"), "y") == "51.4"
  expect text_of(tab, ".temperature") == "75.6 °C" and text_of(tab, ".stack") == "Ximena: 2 bags"
  expect tab.count(css(".box")) == 2 and tab.count(css(".jug")) == 0

  tab.click("Empty now")
  expect becomes_true(1m, () => tab.count(css(".jug")) == 1)
  expect tab.count(css(".box")) == 11 and tab.texts(css(".tank .name")) == ["Priya"]

  // Priya's juice is piped to the second tank, whose middle is at 732.
  expect tab.attribute(css(".stream.filling"), "d") == "M590 174H614V64H720V84"
}

test "juice is drawn going around while the heater is too cool, and never into a bag" {
  tab = open_page()
  tab.click("Start")
  wait(10s)
  expect tab.is_visible("too cool: going around again") and tab.count(css(".stream.cool")) == 1
  expect tab.attribute(css(".stream.cool"), "d") == "M956 112H982V44H674V84"
  expect tab.count(css(".box")) == 0 and tab.is_visible("Pasteurizer: reheating")

  always(() => tab.count(css(".too-cool")) + tab.count(css(".stream.hot")) < 2, () => wait(10s))
  expect tab.count(css(".stream.hot")) == 1 and tab.count(css(".stream.cool")) == 0
}

// Ximena is the third grower, and her load has slowed so much that the heater has cooled.
test "cool juice is drawn going back to the tank that it came from" {
  tab = open_page("/?crowd=quiet&day=267")
  play_to_question(tab, "9:49")
  expect text_of(tab, ".tank text") == "clean | clean | Ximena | 7.0 L"

  // That tank's middle is at 802.
  expect tab.attribute(css(".stream[d$='H872']"), "d") == "M802 168V186H856V150H872"
  expect tab.attribute(css(".stream.cool"), "d") == "M956 112H982V44H814V84"

  // Two growers have been served, so the bags that show are hers: 57.2 of her 64.2 L so far.
  expect text_of(tab, ".stack") == "Ximena: 11 bags"
}

test "on a phone, the picture only has labels that are large enough to read" {
  tab = open_page()
  tab.resize(390, 800)
  tab.click("Start")
  wait(10s)
  expect text_of(tab, ".scene text") == "too cool: going around again | Pasteurizer: reheating"
  expect tab.bounding_boxes(css(".scene text")).all(label => label.height >= 12.0)
}
