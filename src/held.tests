import ./helpers { acknowledge_open, amount, collect_lines, item, send_report, state_with_tracks }

// A is accepted, B is rejected, C is pending, and X and Y are unmatched.
fn state_with_held_lines() -> State {
  var state = state_with_tracks(["A", "B", "C"])
  _ = send_report(edit state, 1, ["US 1 1 A", "US 2 2 B"])
  _ = collect_lines(edit state)
  acknowledge_open(edit state, rejected: [2])
  _ = send_report(edit state, 2, ["US 1 1 A", "US 2 2 B", "US 3 3 C", "US 4 4 X", "US 5 5 Y"])
  state
}

test "held lines are listed with their causes, a page at a time" {
  state = state_with_held_lines()
  expect page(state, none, size: 2) == [
    HeldLine { item: item("B"), amount: amount(2, 2), cause: :rejected("disputed") },
    HeldLine { item: item("X"), amount: amount(4, 4), cause: :unmatched },
  ]
  expect page(state, item("X"), size: 2).map(line => line.item) == [item("Y")]
  expect page(state, item("Y")) == []
}

test "only a rejected line can be released, and it enters the next batch" {
  var state = state_with_held_lines()
  for track in ["A", "C", "X", "Z"] { expect release(edit state, item(track)) fails :not_rejected }

  release(edit state, item("B"))
  expect collect_lines(edit state) == [(item("B"), amount(2, 2)), (item("C"), amount(3, 3))]
}
