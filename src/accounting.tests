import ./helpers { amount, collect_lines, item, position, send_report, state_with_tracks }

test "a batch takes the pending lines, and leaves the held ones" {
  var state = state_with_tracks(["A", "B"])
  expect collect(edit state) is none

  _ = send_report(edit state, 1, ["US 7 3 B", "US 1 1 Unknown", "US 10 4 A"])
  expect collect_lines(edit state) == [(item("A"), amount(10, 4)), (item("B"), amount(7, 3))]
  expect position(state, "Unknown").status() == :unmatched
}

test "a batch is handed out unchanged until it's acknowledged, though its report is corrected" {
  var state = state_with_tracks(["A", "B"])
  _ = send_report(edit state, 1, ["US 10 4 A"])
  lines = collect_lines(edit state)

  _ = send_report(edit state, 2, ["US 8 4 A", "US 7 3 B"])
  expect collect_lines(edit state) == lines
  expect position(state, "A").unsent == amount(-2, 0)
}

test "lines that don't fit in a batch stay pending" {
  var state = state_with_tracks(["A"])
  _ = send_report(edit state, 1, ["US 1 1 A", "DE 1 1 A", "FR 1 1 A"])
  expect collect(edit state, max_lines: 2) == 1
  expect collect_lines(edit state).size == 2
  expect position(state, "A", "US").status() == :pending
}
