import ./amounts { WideAmount }
import ./helpers { november, send_report, state_with_tracks }
import ./limits

// Every line of the report is stopped, apart from those of tracks that aren't in the catalog.
fn stopped_with(lines: [Str]) -> State {
  var state = state_with_tracks(["A", "B", "C", "D", "E", "F"])
  limits.set_limit(edit state, "tide", 0)
  _ = send_report(edit state, 1, [])
  _ = send_report(edit state, 2, lines)
  state
}

fn wide_totals(lines: Int, plays: Int, cents: Int) -> WideTotals {
  WideTotals { lines, amount: WideAmount { plays, cents } }
}

test "a track's lines are summed, and it's listed even if they cancel out" {
  state = stopped_with(["US 1 50 A", "DE 2 -50 A", "US 4 1 B", "US 8 99 Unknown"])
  expect of_report(state, november) == Preview {
    revision: 2,
    tracks: [
      TrackTotals { track: "B", totals: wide_totals(1, 4, 1) },
      TrackTotals { track: "A", totals: wide_totals(2, 3, 0) },
    ],
    unmatched: wide_totals(1, 8, 99),
    stopped: wide_totals(3, 7, 1),
  }
}

test "the largest cents come first, ignoring sign, and the total covers tracks that don't fit" {
  state = stopped_with([
    "US 1 5 A", "US 1 1 B", "US 1 -7 C", "US 1 -5 D", "DE 1 1 E", "US 1 8 E", "US 1 5 F",
    "US 2 3 Aa", "US 4 5 Z",
  ])
  size: Size = each(1..=7)
  shown = of_report(state, november, size)
  order: List<Text> = ["E", "C", "A", "D", "F", "B"]
  expect shown.tracks.map(entry => "{entry.track}") == order.first_items(size)
  expect shown.tracks[0].totals == wide_totals(2, 2, 9)
  expect shown.stopped == wide_totals(7, 7, 8)
  expect shown.unmatched == wide_totals(2, 6, 8)
}
