// Why the day ends.
part of day

// First the clock and the bookings run down, then the press's work, and then the pasteurizer's.
pub spec fn work_left(day: Day) -> (Int, Int, Int) {
  (
    max(closing_time - day.now, 0) + day.line.promises_left(),
    pressing_left(day),
    bagging_left(day.plant),
  )
}

// This is at least the ticks that the latest grower still needs. No load takes 200.
spec fn pressing_left(day: Day) -> Int {
  loads = 200 * (day.plant.batches.last()?.loads_left() else 0)
  match day.stage {
    :idle => loads + loading_time + 1
    :loading(left) => loads + left
    :squeezing => loads - min(day.ticks_squeezed(), longest_squeeze)
    :emptying(left) => loads + loading_time + 1 + left
  }
}
