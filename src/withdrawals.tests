import ./approvals
import ./catalog
import ./helpers {
  acknowledge_open, amount, collect_lines, is_allowed, item, november, send_report,
  state_with_report, state_with_tracks,
}
import ./limits
import ./reports { Revision }

fn revision(number: Revision) -> Header { Header { id: november, revision: number } }

test "lines are counted as they would be sent, so two names for a track are one line or none" {
  var state = state_with_tracks(["A"])
  _ = catalog.match_name(edit state, "tide", "Song", "A")
  _ = send_report(edit state, 1, ["US 1 1 A", "US 2 2 Song", "DE 0 5 A", "DE 0 -5 Song"])
  before = copy state
  expect withdraw(edit state, revision(1)) == 1
  expect state.figures.size() == 0 and state.positions.size() == 0 and state.reports.size() == 0
  expect is_allowed(before, state)
}

test "a rejection is forgotten, even if a correction has dropped its line" {
  var state = state_with_report(["US 10 4 A"])
  _ = collect_lines(edit state)
  acknowledge_open(edit state, rejected: [1])
  lines: List<Str> = each(["US 10 4 A"], [])
  _ = send_report(edit state, 2, lines)
  expect withdraw(edit state, revision(2)) == lines.size
  expect state.positions.size() == 0

  _ = send_report(edit state, 1, ["US 10 4 A"])
  expect collect_lines(edit state) == [(item("A"), amount(10, 4))]
}

test "a report that the accountants have can be withdrawn only once they've accepted its reversal" {
  var state = state_with_report(["US 10 4 A"])
  _ = collect_lines(edit state)
  expect withdraw(edit state, revision(1)) fails :collected
  acknowledge_open(edit state)
  expect withdraw(edit state, revision(1)) fails :collected

  _ = send_report(edit state, 2, [])
  expect withdraw(edit state, revision(1)) fails :wrong_revision
  expect withdraw(edit state, revision(2)) fails :collected
  _ = collect_lines(edit state)
  expect withdraw(edit state, revision(2)) fails :collected
  acknowledge_open(edit state)
  expect withdraw(edit state, revision(2)) == 0
}

test "accepted lines count though they have only plays, or their cents cancel out" {
  var state = state_with_tracks(["A", "B"])
  lines: List<Str> = each(["US 1 0 A"], ["US 0 5 A", "US 0 -5 B"])
  _ = send_report(edit state, 1, lines)
  _ = collect_lines(edit state)
  acknowledge_open(edit state)
  expect withdraw(edit state, revision(1)) fails :collected
}

test "a stopped report can be withdrawn only once it's approved" {
  var state = state_with_report(["US 10 4 A"])
  limits.set_limit(edit state, "tide", 0)
  _ = send_report(edit state, 2, ["US 10 9 A"])
  expect withdraw(edit state, revision(2)) fails :stopped

  _ = send_report(edit state, 3, [])
  expect withdraw(edit state, revision(3)) fails :stopped
  expect approvals.approve(edit state, revision(3)) == 0
  expect withdraw(edit state, revision(3)) == 0
}

test "a late copy is known by all of its lines, whether they were pending, held or cancelled out" {
  var state = state_with_tracks(["A"])
  lines: List<Str> = each(
    [],
    ["US 0 5 A", "US 0 -5 A"],
    ["US 10 4 A", "DE 3 -9 Song"],
    ["US 10000000000 -10000000000 A", "US 10000000000 -10000000000 A"],
  )
  _ = send_report(edit state, 1, lines)
  _ = collect_lines(edit state)
  if state.open_batch() is not none { acknowledge_open(edit state, rejected: [1]) }
  _ = withdraw(edit state, revision(1))
  expect send_report(edit state, 1, lines) fails :withdrawn
  expect send_report(edit state, 1, lines + ["US 0 0 A"]) fails :withdrawn
}
