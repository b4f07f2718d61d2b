import ./helpers {
  acknowledge_open, amount, collect_lines, item, report_of, send_report, state_with_tracks,
}
import ./intake
import ./names { ReportId }
import ./reports { Header }

test "lines that came before their track enter the batch after it's added" {
  var state = state_with_tracks([])
  _ = send_report(edit state, 1, ["US 10 4 A", "DE 5 2 A", "US 1 1 B"])
  expect collect_lines(edit state) == []

  expect add_track(edit state, "A") == 2
  expect add_track(edit state, "A") == 0
  expect collect_lines(edit state) == [(item("A", "DE"), amount(5, 2)), (item("A"), amount(10, 4))]
}

test "a match joins a name's latest figures to the track's, and applies to later reports" {
  var state = state_with_tracks(["A"])
  _ = send_report(edit state, 1, ["US 10 4 A", "US 9 9 Song A"])
  _ = send_report(edit state, 2, ["US 10 4 A", "US 3 1 Song A"])
  expect match_name(edit state, "tide", "Song A", "Z") fails :no_such_track
  expect match_name(edit state, "tide", "Song A", "A") == 1
  expect match_name(edit state, "tide", "Song A", "A") == 0
  expect collect_lines(edit state) == [(item("A"), amount(13, 5))]

  acknowledge_open(edit state)
  _ = send_report(edit state, 3, ["US 10 4 A", "US 4 1 Song A"])
  expect collect_lines(edit state) == [(item("A"), amount(1, 0))]
}

test "a revision that only corrects a matched track's name needs no adjustment" {
  var state = state_with_tracks(["A"])
  _ = match_name(edit state, "tide", "Song A", "A")
  _ = send_report(edit state, 1, ["US 10 4 Song A"])
  _ = collect_lines(edit state)
  if each(true, false) { acknowledge_open(edit state) } else { acknowledge_open(edit state, [1]) }

  _ = send_report(edit state, 2, ["US 10 4 A"])
  expect collect_lines(edit state) == []
}

test "mending a wrong match moves what was accepted to the right track" {
  var state = state_with_tracks(["A", "B"])
  _ = match_name(edit state, "tide", "Song B", "A")
  _ = send_report(edit state, 1, ["US 10 4 Song B", "US 1 1 A"])
  _ = collect_lines(edit state)
  expect match_name(edit state, "tide", "Song B", "B") == 1

  acknowledge_open(edit state)
  expect collect_lines(edit state) == [(item("A"), amount(-10, -4)), (item("B"), amount(10, 4))]
}

test "a match covers every month of one service, and the oldest month is sealed first" {
  var state = state_with_tracks(["A"])
  ids = [
    ReportId { month: "2026-10", service: "tide" },
    ReportId { month: "2025-12", service: "tide" },
    ReportId { month: "2026-10", service: "wave" },
  ]
  for id in ids {
    report = report_of(Header { id, revision: 1 }, ["US 1 1 Intro"])
    _ = intake.submit(edit state, report, report.totals)
  }

  expect match_name(edit state, "tide", "Intro", "A") == 2
  expect collect_lines(edit state).map(line => line.0.0) == [ids[1], ids[0]]
}
