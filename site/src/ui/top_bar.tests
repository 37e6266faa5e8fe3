import test_tabs { css, open_blank_tab }
import ../page_helpers { skip_to_closing, text_of }

with test_tabs

test "on a phone, Undo shares one row with the clock's other controls, and can be tapped" {
  tab = open_blank_tab()
  tab.add_touch_screen()
  tab.visit("/")
  skip_to_closing(tab)
  for width in [450, 412, 390, 360] {
    tab.resize(width, 740)
    expect tab.bounding_box(css(".top-bar .row")).height
      < tab.bounding_box(css(".undo")).height * 1.5
    expect not tab.overflows_horizontally(css("html"))
  }

  tab.tap("Undo Skip to closing at 9:00")
  tab.tap("Start")
  expect text_of(tab, ".play") == "Pause"
}
