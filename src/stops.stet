// Stops a report whose corrections add up to more than its service's limit, until someone approves.
import ./invariants { is_sound, is_stopped, status_of, stops_decide }
import ./names { Item, ReportId, Service }
import ./refusals { Refusal }
import ./reports { Header, Report, Revision }
import ./state { Latest, Limit, State }

const page_size = 1_000

// With none, the service no longer has a limit.
pub fn set_limit(edit state: State, service: Service, limit: Limit?) {
  claim state.limits.row(service) == limit
  claim state.limits.differs_only_at(old state.limits, service)

  // No report is stopped or cleared, and no movement changes.
  claim identical(state, State { ..old state, limits: state.limits })

  match limit {
    some(cents) => state.limits.put(service, cents)
    none => state.limits.remove(service)
  }
}

// Returns the next page of reports, by month and then service.
pub fn page(state: State, after: ReportId?, size: Size = page_size) -> List<(ReportId, Latest)> {
  var walk = state.reports.all()
  if after is some(last) { walk = walk.after(last) }
  walk.limit(size).to_list()
}

// Where a report stands once this revision replaces the stored one. `changed` lists the figures
// that differ between them.
pub fn after_revision(state: State, report: Report, changed: [Item]) -> Latest {
  claim if changed.is_empty() { result.is_stopped == is_stopped(state, report.header.id) }

  (id, revision) = (report.header.id, report.header.revision)
  var latest = state.reports.get(id) else return Latest { revision }
  latest.revision = revision

  limit = state.limits.get(id.service) else return latest
  added = movement(state, report, changed)
  latest.movement += added
  if added > 0 and latest.movement > limit { latest.is_stopped = true }
  latest
}

// How far the cents move, ignoring sign, once the names that mean one track are added together.
fn movement(state: State, report: Report, changed: [Item]) -> Int {
  var shifts = Map<Item, Int>()
  for item in changed {
    shift = report.figure(item).cents - state.reported(item).cents
    shifts.get_or_insert(state.position_key(item), 0) += shift
  }

  shifts.values().sum(cents => cents.abs())
}

// Clears a stopped report, and returns how many of its lines that makes pending.
pub fn approve(edit state: State, header: Header) -> Size fails Refusal {
  spec id = header.id
  claim if is_sound(old state) { is_sound(state) }
  claim succeeds
    == (is_stopped(old state, id) and (old state).reports.row(id)?.revision == header.revision)
  claim if fails { identical(state, old state) }

  // This report is clear with no movement, and the others are left alone.
  claim if succeeds {
    state.reports.row(id) == Latest { revision: header.revision, movement: 0, is_stopped: false }
  }

  claim state.reports.differs_only_at(old state.reports, id)

  // Just its stopped lines become pending.
  claim if succeeds and is_sound(old state) {
    every item: Item {
      was = status_of(old state, item)
      if item.0 == id and was is :stopped {
        status_of(state, item) is :pending
      } else {
        status_of(state, item) == was
      }
    }
  }

  // No amount changes.
  claim every item: Item { differs_only_in_stop(old state, state, item) }
  claim identical(state, State { ..old state, reports: state.reports, positions: state.positions })

  if stopped_revision(state, header.id) != header.revision { fail Refusal.wrong_revision }

  var count: Size = 0
  for row in state.positions.all().under(header.id) {
    if row.read(position => position.status() is :stopped) { count += 1 }
  }

  save_latest(edit state, header.id, Latest {
    revision: header.revision,
    movement: 0,
    is_stopped: false,
  })

  count
}

// The revision that's waiting to be approved.
pub fn stopped_revision(state: State, id: ReportId) -> Revision fails Refusal {
  latest = state.reports.get(id) else fail Refusal.not_stopped
  if not latest.is_stopped { fail Refusal.not_stopped }
  latest.revision
}

// A report's positions are stopped and cleared along with it.
pub fn save_latest(edit state: State, id: ReportId, latest: Latest) {
  claim state.reports.row(id) == latest and state.reports.differs_only_at(old state.reports, id)
  claim if stops_decide(old state) { stops_decide(state) }
  claim if is_stopped(old state, id) == latest.is_stopped {
    identical(state.positions, old state.positions)
  }

  claim every item: Item {
    differs_only_in_stop(old state, state, item)
      and (item.0 == id or state.positions.row(item) == (old state).positions.row(item))
  }

  was_stopped = state.is_stopped(id)
  state.reports.put(id, latest)
  if latest.is_stopped == was_stopped { return }

  items = state.positions.all().under(id).keys()
  for done, item in items {
    invariant every other: Item {
      if items[..done].has(other) {
        differs_only_in_stop(old state, state, other)
          and state.positions.row(other)?.is_stopped == latest.is_stopped
      } else {
        state.positions.row(other) == (old state).positions.row(other)
      }
    }

    _ = state.positions.update(item, position => position.set_stopped(latest.is_stopped))
  }
}

spec fn differs_only_in_stop(before: State, after: State, item: Item) -> Bool {
  match before.positions.row(item) {
    some(was) => after.positions.row(item) is some(now) and now.differs_only_in_stop(was)
    none => after.positions.row(item) is none
  }
}
