// Stops a report whose corrections add up to more than its service's limit, until someone approves.
import ./invariants { is_sound, is_stopped, position_for, status_of, stops_decide }
import ./names { Item, ReportId, Service }
import ./refusals { Refusal }
import ./reports { Header, Report, Revision }
import ./state { Latest, Limit, State }

const page_size = 1_000

// With none, the service no longer has a limit.
pub fn set_limit(edit state: State, service: Service, limit: Limit?) {
  claim state.limits.row(service) == limit
  claim state.limits.differs_only_at(old state.limits, service)

  // No report is stopped or cleared, and no movement changes.
  claim identical(state, State { ..old state, limits: state.limits })

  match limit {
    some(cents) => state.limits.put(service, cents)
    none => state.limits.remove(service)
  }
}

// Returns the next page of reports, by month and then service.
pub fn page(state: State, after: ReportId?, size: Size = page_size) -> List<(ReportId, Latest)> {
  var walk = state.reports.all()
  if after is some(last) { walk = walk.after(last) }
  walk.limit(size).to_list()
}

// Where a report stands once this revision replaces the stored one. `changed` lists the figures
// that differ between them.
pub fn after_revision(state: State, report: Report, changed: [Item]) -> Latest {
  spec id = report.header.id
  claim result.revision == report.header.revision
  claim obeys_limit(state, id, shifts_of(state, report, changed), result)
  claim if changed.is_empty() { result.is_stopped == is_stopped(state, id) }
  claim if is_stopped(state, id) { result.is_stopped }
  claim if state.reports.has(id)
      and not result.is_stopped
      and state.limits.row(id.service) is some(limit) {
    every key: Item { -limit <= shift_at(state, report, changed, key) <= limit }
  }

  header = report.header
  var latest = state.reports.get(header.id) else return Latest { revision: header.revision }
  latest.revision = header.revision

  limit = state.limits.get(header.id.service) else return latest
  added = shifts_of(state, report, changed).values().sum(cents => cents.abs())
  latest.movement += added
  if added > 0 and latest.movement > limit { latest.is_stopped = true }
  latest
}

// Whether a report has the right movement and stop, after a revision that shifted these cents.
pub spec fn obeys_limit(before: State, id: ReportId, shifts: Map<Item, Int>, now: Latest) -> Bool {
  was = before.reports.row(id) else return now.movement == 0 and not now.is_stopped
  limit = before.limits.row(id.service)
    else return now.movement == was.movement and now.is_stopped == was.is_stopped
  now.movement == was.movement + shifts.values().sum(cents => max(cents, -cents))
    and now.is_stopped == (was.is_stopped or (now.movement > was.movement and now.movement > limit))
}

// How many cents each position gains. That adds together the names that now mean one track.
pub fn shifts_of(state: State, report: Report, changed: [Item]) -> Map<Item, Int> {
  claim every key: Item {
    (result.get(key) else 0) == shift_at(state, report, changed, key)
  }

  var shifts = Map<Item, Int>()
  for done, item in changed {
    invariant every key: Item {
      (shifts.get(key) else 0) == shift_at(state, report, changed[..done], key)
    }

    shift = report.figure(item).cents - state.reported(item).cents
    shifts.get_or_insert(state.position_key(item), 0) += shift
  }

  shifts
}

pub spec fn shift_at(state: State, report: Report, items: [Item], key: Item) -> Int {
  items.sum(item => if position_for(state, item) == key {
    report.figure(item).cents - state.reported(item).cents
  } else {
    0
  })
}

// Clears a stopped report, and returns how many of its lines that makes pending.
pub fn approve(edit state: State, header: Header) -> Size fails Refusal {
  spec id = header.id
  claim if is_sound(old state) { is_sound(state) }
  claim succeeds
    == (is_stopped(old state, id) and (old state).reports.row(id)?.revision == header.revision)
  claim if fails { identical(state, old state) }

  // This report is clear with no movement, and the others are left alone.
  claim if succeeds {
    state.reports.row(id) == Latest { revision: header.revision, movement: 0, is_stopped: false }
  }

  claim state.reports.differs_only_at(old state.reports, id)

  // Just its stopped lines become pending.
  claim if succeeds and is_sound(old state) {
    every item: Item {
      was = status_of(old state, item)
      if item.0 == id and was is :stopped {
        status_of(state, item) is :pending
      } else {
        status_of(state, item) == was
      }
    }
  }

  // No amount changes.
  claim every item: Item { differs_only_in_stop(old state, state, item) }
  claim identical(state, State { ..old state, reports: state.reports, positions: state.positions })

  if stopped_revision(state, header.id) != header.revision { fail Refusal.wrong_revision }

  var count: Size = 0
  for row in state.positions.all().under(header.id) {
    if row.read(position => position.status() is :stopped) { count += 1 }
  }

  save_latest(edit state, header.id, Latest {
    revision: header.revision,
    movement: 0,
    is_stopped: false,
  })

  count
}

// The revision that's waiting to be approved.
pub fn stopped_revision(state: State, id: ReportId) -> Revision fails Refusal {
  latest = state.reports.get(id) else fail Refusal.not_stopped
  if not latest.is_stopped { fail Refusal.not_stopped }
  latest.revision
}

// A report's positions are stopped and cleared along with it.
pub fn save_latest(edit state: State, id: ReportId, latest: Latest) {
  claim state.reports.row(id) == latest and state.reports.differs_only_at(old state.reports, id)
  claim if stops_decide(old state) { stops_decide(state) }
  claim if is_stopped(old state, id) == latest.is_stopped {
    identical(state.positions, old state.positions)
  }

  claim every item: Item {
    differs_only_in_stop(old state, state, item)
      and (item.0 == id or state.positions.row(item) == (old state).positions.row(item))
  }

  was_stopped = state.is_stopped(id)
  state.reports.put(id, latest)
  if latest.is_stopped == was_stopped { return }

  items = state.positions.all().under(id).keys()
  for done, item in items {
    invariant every other: Item {
      if items[..done].has(other) {
        differs_only_in_stop(old state, state, other)
          and state.positions.row(other)?.is_stopped == latest.is_stopped
      } else {
        state.positions.row(other) == (old state).positions.row(other)
      }
    }

    _ = state.positions.update(item, position => position.set_stopped(latest.is_stopped))
  }
}

spec fn differs_only_in_stop(before: State, after: State, item: Item) -> Bool {
  match before.positions.row(item) {
    some(was) => after.positions.row(item) is some(now) and now.differs_only_in_stop(was)
    none => after.positions.row(item) is none
  }
}
