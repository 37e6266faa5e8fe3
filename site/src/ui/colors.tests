import test_tabs { css }
import ../page_helpers { open_page }

test "no two growers of a day have the same color" {
  expect Set.of(List.filled_by(26, id => of_grower(id).plain.rgba)).size == 26
}

// Priya is grower 1, and this is hsl(342 48% 44%).
test "a grower has the same color in the picture and in the line" with test_tabs {
  tab = open_page()
  expect tab.has_text(css(".figure:has([fill='#a63a5bff'])"), "Priya")
  expect tab.has_text(css(".waiting:has(.dot[style*='rgb(166, 58, 91)'])"), "Priya")
}
