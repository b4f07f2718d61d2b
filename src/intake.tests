import ./helpers { amount, item, position, report_of, send_report, state_with_tracks }
import ./names { ReportId }
import ./reports { Header }

test "a revision's figures replace the earlier ones, and those that it leaves out are dropped" {
  var state = state_with_tracks(["A", "B", "C"])
  expect send_report(edit state, 1, ["US 10 4 A", "DE 5 2 A", "US 7 3 B"]) == 3
  expect send_report(edit state, 2, ["US 10 4 A", "DE 5 1 A", "US 1 1 C"]) == 3

  expect position(state, "A").unsent == amount(10, 4)
  expect position(state, "A", "DE").unsent == amount(5, 1)
  expect position(state, "C").unsent == amount(1, 1)
  expect not state.positions.has(item("B"))

  expect send_report(edit state, 3, []) == 3
  expect state.positions.size() == 0 and state.figures.size() == 0
}

test "the same figures add nothing, in any order or split, and under any revision from this one on" {
  var state = state_with_tracks(["A"])
  _ = send_report(edit state, 1, ["US 10 4 A", "US 7 3 Unknown"])
  queued = state.positions.all().to_list()

  resent: List<Str> = ["US 7 3 Unknown", "US 9 1 A", "DE 0 0 A", "US 1 3 A"]
  expect send_report(edit state, each(1, 2), resent) == 0
  expect state.positions.all().to_list() == queued
}

test "a late copy of an earlier revision doesn't undo a correction" {
  var state = state_with_tracks(["A"])
  _ = send_report(edit state, 1, ["US 10 4 A"])
  _ = send_report(edit state, 5, ["US 8 3 A"])
  expect send_report(edit state, 1, ["US 10 4 A"]) fails :stale
  expect send_report(edit state, 5, ["US 10 4 A"]) fails :conflict
  expect send_report(edit state, 5, []) fails :conflict
  expect position(state, "A").unsent == amount(8, 3)
}

test "a report leaves other months and services alone" {
  var state = state_with_tracks(["A"])
  _ = send_report(edit state, 2, ["US 10 4 A"])
  id = each(
    ReportId { month: "2026-12", service: "tide" },
    ReportId { month: "2026-11", service: "tid" },
  )
  other = report_of(Header { id, revision: 1 }, ["DE 1 1 A"])
  expect submit(edit state, other, other.totals) == 1
  expect position(state, "A").unsent == amount(10, 4)
}

test "a line for a track that isn't in the catalog is held" {
  var state = state_with_tracks(["A"])
  _ = send_report(edit state, 1, ["US 1 1 A", "US 1 1 a"])
  expect position(state, "A").status() == :pending
  expect position(state, "a").status() == :unmatched
}
