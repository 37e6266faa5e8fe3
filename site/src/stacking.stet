// Stacks the timeline's crosses, so that each keeps its own time and none covers another.

// Each time gets the lowest row in which nothing earlier in the list is nearer than `gap`.
pub fn rows(times: [Int], gap: Int) -> List<Int> {
  claim result.size == times.size
  claim every later in 0..times.size {
    every earlier in 0..later {
      result[earlier] != result[later] or (times[later] - times[earlier]).abs() >= gap
    }
  }

  var found = List<Int>()
  for place, time in times {
    var row = 0
    while is_taken(times[..place], found, row, time, gap) { row += 1 }
    found.push(row)
  }

  found
}

fn is_taken(times: [Int], their_rows: [Int], row: Int, time: Int, gap: Int) -> Bool {
  for place, other in times {
    if their_rows[place] == row and (time - other).abs() < gap { return true }
  }

  false
}

expect rows([], 10) == []
expect rows([0, 0, 9, 10, 40], 10) == [0, 1, 2, 0, 0]
