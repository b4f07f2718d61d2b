// Works out how much a revision adds to its report's movement, and whether that stops the report.
import ./invariants { is_stopped, position_for }
import ./names { Item, ReportId }
import ./reports { Report }
import ./state { Latest, State }

// Where a report stands once this revision replaces the stored one. `changed` lists the figures
// that differ between them.
pub fn after_revision(state: State, report: Report, changed: [Item]) -> Latest {
  spec id = report.header.id
  claim result.revision == report.header.revision
  claim obeys_limit(state, id, shifts_of(state, report, changed), result)

  // A stopped report stays stopped. `obeys_limit` only says so if `shifts_of` returns, which
  // nothing proves, and which the code doesn't call for a service that has no limit.
  claim if is_stopped(state, id) { result.is_stopped }

  // No correction that's over the limit leaves the report clear, even on a single line.
  claim if state.reports.has(id)
      and not result.is_stopped
      and state.limits.row(id.service) is some(limit) {
    every key: Item { -limit <= shift_at(state, report, changed, key) <= limit }
  }

  // This is just here to help prove that an identical report adds nothing.
  claim if changed.is_empty() { result.is_stopped == is_stopped(state, id) }

  header = report.header
  var latest = state.reports.get(header.id) else return Latest { revision: header.revision }
  latest.revision = header.revision

  limit = state.limits.get(header.id.service) else return latest
  added = shifts_of(state, report, changed).values().sum(cents => cents.abs())
  latest.movement += added
  if added > 0 and latest.movement > limit { latest.is_stopped = true }
  latest
}

// Whether a report has the right movement and stop, after a revision that shifted these cents.
pub spec fn obeys_limit(before: State, id: ReportId, shifts: Map<Item, Int>, now: Latest) -> Bool {
  was = before.reports.row(id) else return now.movement == 0 and not now.is_stopped
  limit = before.limits.row(id.service)
    else return now.movement == was.movement and now.is_stopped == was.is_stopped
  now.movement == was.movement + shifts.values().sum(cents => max(cents, -cents))
    and now.is_stopped == (was.is_stopped or (now.movement > was.movement and now.movement > limit))
}

// How many cents each position gains. That adds together the names that now mean one track.
pub fn shifts_of(state: State, report: Report, changed: [Item]) -> Map<Item, Int> {
  claim every key: Item {
    (result.get(key) else 0) == shift_at(state, report, changed, key)
  }

  var shifts = Map<Item, Int>()
  for done, item in changed {
    invariant every key: Item {
      (shifts.get(key) else 0) == shift_at(state, report, changed[..done], key)
    }

    shift = report.figure(item).cents - state.reported(item).cents
    shifts.get_or_insert(state.position_key(item), 0) += shift
  }

  shifts
}

pub spec fn shift_at(state: State, report: Report, items: [Item], key: Item) -> Int {
  items.sum(item => if position_for(state, item) == key {
    report.figure(item).cents - state.reported(item).cents
  } else {
    0
  })
}
