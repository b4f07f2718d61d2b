import ./catalog
import ./helpers {
  acknowledge_open, amount, collect_lines, item, november, send_report, state_with_limit,
}
import ./limits
import ./state { Limit }

test "neither undoing the correction nor changing the limit clears a report" {
  var state = state_with_limit(5)
  _ = send_report(edit state, 1, ["US 1 10 A"])
  _ = send_report(edit state, 2, [])
  limit: Limit? = each(none, 5, 1_000)
  limits.set_limit(edit state, "tide", limit)
  _ = send_report(edit state, 3, ["US 1 10 A"])
  expect collect_lines(edit state) == []

  expect approve(edit state, Header { id: november, revision: each(2, 4) }) fails :wrong_revision
  expect approve(edit state, Header { id: november, revision: 3 }) == 1
  expect collect_lines(edit state) == [(item("A"), amount(1, 10))]
}

test "a line that a track or a match frees is stopped, and approval leaves other held lines alone" {
  var state = state_with_limit(0)
  _ = send_report(edit state, 1, ["US 1 1 A"])
  _ = collect_lines(edit state)
  acknowledge_open(edit state, rejected: [1])
  _ = send_report(edit state, 2, ["US 1 1 A", "US 2 2 Song", "US 3 3 C", "US 4 4 Tune"])
  expect catalog.match_name(edit state, "tide", "Song", "B") == 1
  expect catalog.add_track(edit state, "C") == 1
  expect collect_lines(edit state) == []

  expect approve(edit state, Header { id: november, revision: 2 }) == 2
  expect collect_lines(edit state) == [(item("B"), amount(2, 2)), (item("C"), amount(3, 3))]
}
