import ./catalog
import ./helpers { november, position, send_report, state_with_limit }
import ./limits

fn latest(state: State) -> Latest { state.reports.get(november) else panic("there's no report") }

test "the first revision received adds no movement, whatever its number, and even if it's empty" {
  var state = state_with_limit(100)
  _ = send_report(edit state, 5, each(["US 1 500 A"], []))
  expect latest(state).movement == 0

  _ = send_report(edit state, 6, ["US 1 250 A"])
  expect latest(state).movement == 250
}

test "tracks, territories and revisions don't cancel each other, and plays don't count" {
  var state = state_with_limit(100)
  _ = send_report(edit state, 1, ["US 1 10 A", "DE 1 10 A", "US 1 10 B"])
  _ = send_report(edit state, 2, ["US 1 13 A", "DE 1 9 A", "US 99 8 B"])
  expect latest(state).movement == 6

  _ = send_report(edit state, 3, ["US 1 10 A", "DE 1 10 A", "US 1 10 B"])
  expect latest(state).movement == 12
}

test "names are added together if they mean one track now, and a match moves nothing" {
  var state = state_with_limit(100)
  _ = send_report(edit state, 1, ["US 1 10 Song", "US 1 5 Tune"])
  _ = catalog.match_name(edit state, "tide", "Song", "A")
  _ = send_report(edit state, 2, ["US 1 7 A", "US 1 3 Song", "US 1 5 Tune"])
  expect latest(state).movement == 0

  _ = send_report(edit state, 3, ["US 1 10 A", "US 1 5 Melody"])
  expect latest(state).movement == 10
}

test "a revision adds nothing while its service has no limit, and the movement is kept" {
  var state = state_with_limit(100)
  _ = send_report(edit state, 1, ["US 1 10 A"])
  _ = send_report(edit state, 2, ["US 1 11 A"])
  limits.set_limit(edit state, "tide", none)
  limits.set_limit(edit state, "wave", 0)
  _ = send_report(edit state, 3, ["US 1 900 A"])
  expect latest(state).movement == 1

  limits.set_limit(edit state, "tide", 100)
  _ = send_report(edit state, 4, ["US 1 902 A"])
  expect latest(state).movement == 3
}

test "a movement can grow past the largest Int" {
  var state = state_with_limit(Int.max_value())
  state.reports.put(november, Latest { revision: 1, movement: Int.max_value() })
  _ = send_report(edit state, 2, ["US 1 1 A"])
  expect latest(state).movement == i128(Int.max_value()) + 1
}

test "a limit of 0 lets a change of plays through, and stops one cent" {
  var state = state_with_limit(0)
  _ = send_report(edit state, 1, ["US 1 10 A"])
  _ = send_report(edit state, 2, ["US 2 10 A"])
  expect position(state, "A").status() == :pending

  _ = send_report(edit state, 3, ["US 2 9 A"])
  expect position(state, "A").status() == :stopped
}
