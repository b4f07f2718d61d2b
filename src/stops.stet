// Stops a report whose corrections add up to more than its service's limit, until someone approves.
import ./names { Item, ReportId, Service }
import ./reports { Report }
import ./state { Latest, Limit, State }

const page_size = 1_000

// With none, the service no longer has a limit.
pub fn set_limit(edit state: State, service: Service, limit: Limit?) {
  claim state.limits.row(service) == limit
  claim state.limits.differs_only_at(old state.limits, service)

  // No report is stopped or cleared, and no movement changes.
  claim identical(state, State { ..old state, limits: state.limits })

  match limit {
    some(cents) => state.limits.put(service, cents)
    none => state.limits.remove(service)
  }
}

// Returns the next page of reports, by month and then service.
pub fn page(state: State, after: ReportId?, size: Size = page_size) -> List<(ReportId, Latest)> {
  var walk = state.reports.all()
  if after is some(last) { walk = walk.after(last) }
  walk.limit(size).to_list()
}

// Records a new revision and its movement. The stored figures have to be those of the revision
// before it still, and `changed` lists the ones that differ.
pub fn record_revision(edit state: State, report: Report, changed: [Item]) {
  (id, revision) = (report.header.id, report.header.revision)
  var latest = state.reports.get(id) else return state.reports.insert(id, Latest { revision })
  latest.revision = revision
  if state.limits.has(id.service) { latest.movement += movement(state, report, changed) }
  state.reports.put(id, latest)
}

// How far the cents move, ignoring sign, once the names that mean one track are added together.
fn movement(state: State, report: Report, changed: [Item]) -> Int {
  var shifts = Map<Item, Int>()
  for item in changed {
    shift = report.figure(item).cents - state.reported(item).cents
    shifts.get_or_insert(state.position_key(item), 0) += shift
  }

  shifts.values().sum(cents => cents.abs())
}
