// PREVIEW: shows, by track, what approving a stopped report would make pending, and sums the
// unmatched lines that would then need only a match.
import ./amounts { WideTotals, nothing }
import ./invariants { is_stopped, stops_decide }
import ./names { Item, ReportId, TrackName }
import ./positions { Position }
import ./refusals { Refusal }
import ./reports { Revision }
import ./spec_sums { SpecAmount, as_spec, is_in, is_walk_of, spec_count, spec_sum }
import ./standings
import ./state { State }

const max_tracks = 1_000

pub data TrackTotals { track: TrackName, totals: WideTotals = WideTotals {} }

pub data Preview {
  revision: Revision,
  tracks: List<TrackTotals>,
  unmatched: WideTotals,
  stopped: WideTotals,  // including the lines of the tracks that aren't listed
}

pub fn of_report(state: State, id: ReportId, size: Size = max_tracks) -> Preview fails Refusal {
  spec positions = state.positions.contents()
  claim succeeds == is_stopped(state, id)

  // Nothing that an approval would free is left out.
  claim if succeeds {
    result.revision == state.reports.row(id)?.revision
      and result.stopped.amount.as_spec() == spec_sum(positions, id, stopped_part)
  }

  claim if succeeds {
    result.unmatched.amount.as_spec() == spec_sum(positions, id, unmatched_part)
      and result.unmatched.lines == spec_count(positions, id, is_unmatched)
  }

  // Whatever else the report has yet to send is a rejected line, which takes a release of its own.
  claim if succeeds and stops_decide(state) {
    result.stopped.amount.as_spec().plus(result.unmatched.amount.as_spec())
      == spec_sum(positions, id, unrejected_part)
  } by {
    parts_add_up(positions, id)
  }

  revision = standings.stopped_revision(state, id)

  var tracks = List<TrackTotals>(), unmatched = WideTotals {}, stopped = WideTotals {}
  spec var left = positions
  for row in state.positions.all().under(id) {
    invariant is_walk_of(_rest.rows_left(), left, id)
    invariant stopped.amount.as_spec().plus(spec_sum(left, id, stopped_part))
      == spec_sum(positions, id, stopped_part)
    invariant unmatched.amount.as_spec().plus(spec_sum(left, id, unmatched_part))
      == spec_sum(positions, id, unmatched_part)
    invariant unmatched.lines + spec_count(left, id, is_unmatched)
      == spec_count(positions, id, is_unmatched)

    spec left = left.without(row.key())
    position = row.value()
    status = position.status()
    if status is :unmatched { unmatched.add(position.unsent) }
    if status is not :stopped { continue }

    // A track's rows come together, so the earlier tracks are complete. Dropping those that can't
    // be listed keeps the memory small, however many tracks the report has.
    (_, track, _) = row.key()
    if tracks.last()?.track != track {
      if tracks.size >= 2 * size { keep_largest(edit tracks, size) }
      tracks.push(TrackTotals { track })
    }

    tracks[tracks.size - 1].totals.add(position.unsent)
    stopped.add(position.unsent)
  }

  prove every row in left.entry_list() { not is_in(id, row.key) }
  keep_largest(edit tracks, size)
  Preview { revision, tracks, unmatched, stopped }
}

spec fn stopped_part(position: Position) -> SpecAmount {
  as_spec(if position.status() is :stopped { position.unsent } else { nothing })
}

spec fn is_unmatched(position: Position) -> Bool { position.status() is :unmatched }

spec fn unmatched_part(position: Position) -> SpecAmount {
  as_spec(if is_unmatched(position) { position.unsent } else { nothing })
}

spec fn unrejected_part(position: Position) -> SpecAmount {
  as_spec(if position.status() is :rejected(_) { nothing } else { position.unsent })
}

proof fn parts_add_up(positions: SpecMap<Item, Position>, id: ReportId) {
  require every item: Item {
    if item.0 == id and positions.get(item) is some(position) { position.is_stopped }
  }

  claim spec_sum(positions, id, stopped_part).plus(spec_sum(positions, id, unmatched_part))
    == spec_sum(positions, id, unrejected_part)

  prove every row in positions.entry_list() {
    if row.key.0 == id { row.value.is_stopped }
  }
}

fn keep_largest(edit tracks: List<TrackTotals>, size: Size) {
  tracks.sort_by(entry => (-entry.totals.amount.cents.abs(), entry.track[..]))
  tracks.truncate(size)
}
