import ./helpers {
  acknowledge_open, amount, collect_lines, item, position, send_report, state_with_tracks,
}

test "a batch takes the pending lines, and leaves the held ones" {
  var state = state_with_tracks(["A", "B"])
  expect collect(edit state) is none

  _ = send_report(edit state, 1, ["US 7 3 B", "US 1 1 Unknown", "US 10 4 A"])
  expect collect_lines(edit state) == [(item("A"), amount(10, 4)), (item("B"), amount(7, 3))]
  expect position(state, "Unknown").status() == :unmatched
}

test "a batch is handed out unchanged until it's acknowledged, though its report is corrected" {
  var state = state_with_tracks(["A", "B"])
  _ = send_report(edit state, 1, ["US 10 4 A"])
  lines = collect_lines(edit state)

  _ = send_report(edit state, 2, ["US 8 4 A", "US 7 3 B"])
  expect collect_lines(edit state) == lines
  expect position(state, "A").unsent == amount(-2, 0)
}

test "lines that don't fit in a batch stay pending" {
  var state = state_with_tracks(["A"])
  _ = send_report(edit state, 1, ["US 1 1 A", "DE 1 1 A", "FR 1 1 A"])
  expect collect(edit state, max_lines: 2) == 1
  expect collect_lines(edit state).size == 2

  acknowledge_open(edit state)
  expect collect_lines(edit state) == [(item("A", "US"), amount(1, 1))]
}

test "several revisions make one adjustment to what was accepted" {
  var state = state_with_tracks(["A", "B", "C"])
  _ = send_report(edit state, 1, ["US 10 4 A", "US 7 3 B", "US 5 5 C"])
  _ = collect(edit state)
  acknowledge_open(edit state)

  _ = send_report(edit state, 2, ["US 99 9 A", "US 7 3 B"])
  _ = send_report(edit state, 3, ["US 12 3 A", "US 5 5 C"])
  expect collect_lines(edit state) == [(item("A"), amount(2, -1)), (item("B"), amount(-7, -3))]

  acknowledge_open(edit state)
  expect collect(edit state) is none
  expect not state.positions.has(item("B"))
}

test "a line that a revision leaves out is reversed only if it was accepted" {
  var state = state_with_tracks(["A", "B"])
  _ = send_report(edit state, 1, ["US 10 4 A", "US 7 3 B"])
  _ = collect(edit state)
  _ = send_report(edit state, 2, [])
  acknowledge_open(edit state, rejected: [1])
  expect collect_lines(edit state) == [(item("B"), amount(-7, -3))]
}

test "a rejected line stays out of later batches until its figure is corrected" {
  var state = state_with_tracks(["A", "B"])
  _ = send_report(edit state, 1, ["US 10 4 A", "US 7 3 B"])
  _ = collect(edit state)
  acknowledge_open(edit state, rejected: [2])
  _ = send_report(edit state, 2, ["US 10 4 A", "US 7 3 B"])
  expect collect(edit state) is none

  _ = send_report(edit state, 3, ["US 10 4 A", "US 7 2 B"])
  expect collect_lines(edit state) == [(item("B"), amount(7, 2))]
}
