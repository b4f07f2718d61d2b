// LIMIT: sets how much movement a service's report may have before it's stopped.
import ./names { Service }
import ./state { Limit, State }

// With none, the service no longer has a limit.
pub fn set_limit(edit state: State, service: Service, limit: Limit?) {
  claim state.limits.row(service) == limit
  claim state.limits.differs_only_at(old state.limits, service)

  // No report is stopped or cleared, and no movement changes.
  claim identical(state, State { ..old state, limits: state.limits })

  match limit {
    some(cents) => state.limits.put(service, cents)
    none => state.limits.remove(service)
  }
}
