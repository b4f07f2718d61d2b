// Reads and saves where a report stands: its latest revision, its movement and its stop.
import ./invariants { is_stopped, stops_decide }
import ./names { Item, ReportId }
import ./refusals { Refusal }
import ./reports { Revision }
import ./state { Latest, State }

// The revision that's waiting to be approved.
pub fn stopped_revision(state: State, id: ReportId) -> Revision fails Refusal {
  latest = state.reports.get(id) else fail Refusal.not_stopped
  if not latest.is_stopped { fail Refusal.not_stopped }
  latest.revision
}

// A report's positions are stopped and cleared along with it.
pub fn save_latest(edit state: State, id: ReportId, latest: Latest) {
  claim state.reports.row(id) == latest and state.reports.differs_only_at(old state.reports, id)
  claim if stops_decide(old state) { stops_decide(state) }
  claim if is_stopped(old state, id) == latest.is_stopped {
    identical(state.positions, old state.positions)
  }

  claim every item: Item {
    differs_only_in_stop(old state, state, item)
      and (item.0 == id or state.positions.row(item) == (old state).positions.row(item))
  }

  was_stopped = state.is_stopped(id)
  state.reports.put(id, latest)
  if latest.is_stopped == was_stopped { return }

  items = state.positions.all().under(id).keys()
  for done, item in items {
    invariant every other: Item {
      if items[..done].has(other) {
        differs_only_in_stop(old state, state, other)
          and state.positions.row(other)?.is_stopped == latest.is_stopped
      } else {
        state.positions.row(other) == (old state).positions.row(other)
      }
    }

    _ = state.positions.update(item, position => position.set_stopped(latest.is_stopped))
  }
}

pub spec fn differs_only_in_stop(before: State, after: State, item: Item) -> Bool {
  match before.positions.row(item) {
    some(was) => after.positions.row(item) is some(now) and now.differs_only_in_stop(was)
    none => after.positions.row(item) is none
  }
}
