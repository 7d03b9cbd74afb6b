import ./fixtures { day, line_of }

// Each run is a day, and the line's text on that day.
fn is_held(runs: [(Int, Str)], today: Int) -> Bool {
  var history = History {}, line = line_of("")
  for (number, text) in runs {
    line = line_of(text)
    history.observe([line], day(number))
  }

  history.is_changing_often(line, Hold { changes: 2, days: 7 }, day(today))
}

test "a line that's new, or has changed once, isn't held" {
  expect not is_held([], 0)
  expect not is_held([(0, "a"), (1, "a"), (2, "b"), (3, "b")], 3)
}

test "a line is held until the earlier of two changes is a week old" {
  runs: List<(Int, Str)> = [(0, "a"), (1, "b"), (3, "c")]
  expect is_held(runs, each(3..=7))
  expect not is_held(runs, 8)
}

test "changing back counts, even on the same day" {
  expect is_held([(0, "a"), (0, "b"), (0, "a")], 0)
}

test "changes that a wrong clock dated years ahead don't hold a line" {
  expect not is_held([(0, "a"), (9000, "b"), (9000, "c")], 1)
}
