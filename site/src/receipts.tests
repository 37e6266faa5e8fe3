import ./day { Day }
import ./helpers { grower_with }

test "a receipt adds up all of a grower's loads, and leaves out what was never squeezed" {
  var day = Day([grower_with(0, [[4000, 3000, 999], [2000, 1250, 999]])])
  expect receipts(day.plant, []).is_empty()
  while not day.is_over() { day.step(:timer(2)) }

  [receipt] = receipts(day.plant, []) else panic("there should be one receipt")
  expect receipt.apples == "2 loads of ripe Dabinett" and receipt.squeezed_ticks == 4
  expect (receipt.juice, receipt.bags, receipt.remainder) == (10_250, 2, 250)
}
