// PREVIEW: shows, by track, what approving a stopped report would make pending, and sums the
// unmatched lines that would then need only a match.
import ./amounts { Amount, nothing }
import ./invariants { is_stopped, stops_decide }
import ./names { Item, ReportId, TrackName }
import ./positions { Position }
import ./refusals { Refusal }
import ./reports { Revision }
import ./standings
import ./state { State }
import ./sums { Total, exact, is_walk_of }
import ./totals { Sum }

const max_tracks = 1_000

// A number of lines, and what they add up to.
pub data Tally { lines: Int = 0, sum: Sum = Sum {} }

pub data TrackTally { track: TrackName, tally: Tally = Tally {} }

pub data Preview {
  revision: Revision,
  tracks: List<TrackTally>,
  unmatched: Tally,
  total: Tally,  // of the stopped lines, including those of the tracks that aren't listed
}

fn Tally.add(edit self, amount: Amount) {
  @lines += 1
  @sum.add(amount)
}

pub fn of_report(state: State, id: ReportId, size: Size = max_tracks) -> Preview fails Refusal {
  spec positions = state.positions.contents()
  claim succeeds == is_stopped(state, id)

  // Nothing that an approval would free is left out of the total.
  claim if succeeds {
    result.revision == state.reports.row(id)?.revision
      and result.total.sum.exact() == sums.total(positions, id, stopped_part)
  }

  claim if succeeds {
    result.unmatched.sum.exact() == sums.total(positions, id, unmatched_part)
      and result.unmatched.lines == sums.count(positions, id, is_unmatched)
  }

  // Whatever else the report has yet to send is a rejected line, which takes a release of its own.
  claim if succeeds and stops_decide(state) {
    result.total.sum.exact().plus(result.unmatched.sum.exact())
      == sums.total(positions, id, unrejected_part)
  } by {
    parts_add_up(positions, id)
  }

  revision = standings.stopped_revision(state, id)

  var tracks = List<TrackTally>(), unmatched = Tally {}, total = Tally {}
  spec var left = positions
  for row in state.positions.all().under(id) {
    invariant is_walk_of(_rest.rows_left(), left, id)
    invariant total.sum.exact().plus(sums.total(left, id, stopped_part))
      == sums.total(positions, id, stopped_part)
    invariant unmatched.sum.exact().plus(sums.total(left, id, unmatched_part))
      == sums.total(positions, id, unmatched_part)
    invariant unmatched.lines + sums.count(left, id, is_unmatched)
      == sums.count(positions, id, is_unmatched)

    spec left = left.without(row.key())
    position = row.value()
    status = position.status()
    if status is :unmatched { unmatched.add(position.unsent) }
    if status is not :stopped { continue }

    // A track's rows come together, so the earlier tracks are complete. Dropping those that can't
    // be listed keeps the memory small, however many tracks the report has.
    (_, track, _) = row.key()
    if tracks.last()?.track != track {
      if tracks.size >= 2 * size { keep_largest(edit tracks, size) }
      tracks.push(TrackTally { track })
    }

    tracks[tracks.size - 1].tally.add(position.unsent)
    total.add(position.unsent)
  }

  prove every row in left.entry_list() { not sums.is_in(id, row.key) }
  keep_largest(edit tracks, size)
  Preview { revision, tracks, unmatched, total }
}

spec fn stopped_part(position: Position) -> Total {
  exact(if position.status() is :stopped { position.unsent } else { nothing })
}

spec fn is_unmatched(position: Position) -> Bool { position.status() is :unmatched }

spec fn unmatched_part(position: Position) -> Total {
  exact(if is_unmatched(position) { position.unsent } else { nothing })
}

spec fn unrejected_part(position: Position) -> Total {
  exact(if position.status() is :rejected(_) { nothing } else { position.unsent })
}

proof fn parts_add_up(positions: SpecMap<Item, Position>, id: ReportId) {
  require every item: Item {
    if item.0 == id and positions.get(item) is some(position) { position.is_stopped }
  }

  claim sums.total(positions, id, stopped_part).plus(sums.total(positions, id, unmatched_part))
    == sums.total(positions, id, unrejected_part)

  prove every row in positions.entry_list() {
    if row.key.0 == id { row.value.is_stopped }
  }
}

fn keep_largest(edit tracks: List<TrackTally>, size: Size) {
  tracks.sort_by(entry => (-entry.tally.sum.cents.abs(), entry.track[..]))
  tracks.truncate(size)
}
