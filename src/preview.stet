// Shows, by track, what approving a stopped report would make pending.
import ./amounts { Amount }
import ./names { ReportId, TrackName }
import ./refusals { Refusal }
import ./reports { Revision }
import ./state { State }
import ./stops
import ./totals { Sum }

const max_tracks = 1_000

// A number of stopped lines, and what they add up to.
pub data Tally { lines: Int = 0, sum: Sum = Sum {} }

pub data TrackTally { track: TrackName, tally: Tally = Tally {} }

// The total also covers the tracks that aren't listed.
pub data Preview { revision: Revision, tracks: List<TrackTally>, total: Tally }

fn Tally.add(edit self, amount: Amount) {
  @lines += 1
  @sum.add(amount)
}

pub fn of_report(state: State, id: ReportId, size: Size = max_tracks) -> Preview fails Refusal {
  revision = stops.stopped_revision(state, id)

  var tracks = List<TrackTally>(), total = Tally {}
  for row in state.positions.all().under(id) {
    position = row.value()
    if position.status() is not :stopped { continue }

    // A track's rows come together, so the earlier tracks are complete. Dropping those that can't
    // be listed keeps the memory small, however many tracks the report has.
    (_, track, _) = row.key()
    if tracks.last()?.track != track {
      if tracks.size >= 2 * size { keep_largest(edit tracks, size) }
      tracks.push(TrackTally { track })
    }

    tracks[tracks.size - 1].tally.add(position.unsent)
    total.add(position.unsent)
  }

  keep_largest(edit tracks, size)
  Preview { revision, tracks, total }
}

fn keep_largest(edit tracks: List<TrackTally>, size: Size) {
  tracks.sort_by(entry => (-entry.tally.sum.cents.abs(), entry.track[..]))
  tracks.truncate(size)
}
