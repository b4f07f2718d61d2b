// Shows, by track, what approving a stopped report would make pending.
import ./amounts { Amount, nothing }
import ./invariants { is_stopped }
import ./positions { Position }
import ./sums { Total, exact, is_walk_of }
import ./names { ReportId, TrackName }
import ./refusals { Refusal }
import ./reports { Revision }
import ./state { State }
import ./stops
import ./totals { Sum }

const max_tracks = 1_000

// A number of stopped lines, and what they add up to.
pub data Tally { lines: Int = 0, sum: Sum = Sum {} }

pub data TrackTally { track: TrackName, tally: Tally = Tally {} }

// The total also covers the tracks that aren't listed.
pub data Preview { revision: Revision, tracks: List<TrackTally>, total: Tally }

fn Tally.add(edit self, amount: Amount) {
  @lines += 1
  @sum.add(amount)
}

pub fn of_report(state: State, id: ReportId, size: Size = max_tracks) -> Preview fails Refusal {
  spec positions = state.positions.contents()
  claim succeeds == is_stopped(state, id)

  // Nothing that an approval would free is left out of the total.
  claim if succeeds {
    result.revision == state.reports.row(id)?.revision
      and result.total.sum.exact() == sums.total(positions, id, stopped_part)
  }

  revision = stops.stopped_revision(state, id)

  var tracks = List<TrackTally>(), total = Tally {}
  spec var left = positions
  for row in state.positions.all().under(id) {
    invariant is_walk_of(_rest.rows_left(), left, id)
    invariant total.sum.exact().plus(sums.total(left, id, stopped_part))
      == sums.total(positions, id, stopped_part)

    spec left = left.without(row.key())
    position = row.value()
    if position.status() is not :stopped { continue }

    // A track's rows come together, so the earlier tracks are complete. Dropping those that can't
    // be listed keeps the memory small, however many tracks the report has.
    (_, track, _) = row.key()
    if tracks.last()?.track != track {
      if tracks.size >= 2 * size { keep_largest(edit tracks, size) }
      tracks.push(TrackTally { track })
    }

    tracks[tracks.size - 1].tally.add(position.unsent)
    total.add(position.unsent)
  }

  prove every row in left.entry_list() { not sums.is_in(id, row.key) }
  keep_largest(edit tracks, size)
  Preview { revision, tracks, total }
}

spec fn stopped_part(position: Position) -> Total {
  exact(if position.status() is :stopped { position.unsent } else { nothing })
}

fn keep_largest(edit tracks: List<TrackTally>, size: Size) {
  tracks.sort_by(entry => (-entry.tally.sum.cents.abs(), entry.track[..]))
  tracks.truncate(size)
}
