// REPORT: compares each report with the revision before it, and queues the differences.
import ./amounts { ControlTotals, nothing }
import ./balance
import ./figures { gain, set_figure }
import ./invariants {
  catalog_decides, figures_are_filed, is_balanced, is_latest, is_sound, is_stopped,
  leaves_sent_alone, position_for, stops_decide,
}
import ./movements
import ./names { Item, ReportId, Service }
import ./refusals { Refusal }
import ./reports { Fingerprint, Report }
import ./standings
import ./state { State, stays_balanced }

// Makes this the latest report for its month and service, and returns how many figures changed.
pub fn submit(edit state: State, report: Report, totals: ControlTotals) -> Size fails Refusal {
  spec id = report.header.id
  spec is_identical = has_same_figures(old state, report)

  // When it's taken.
  claim succeeds == (totals == report.totals and may_take(old state, report))
  claim if fails { identical(state, old state) }

  // What's stored. Resending an identical report adds nothing, whatever its revision.
  claim if succeeds { state.reports.row(id)?.revision == report.header.revision }
  claim if succeeds { has_same_figures(state, report) }
  claim if is_identical { identical(state.positions, old state.positions) }

  // A withdrawal goes by the stored figures, so they add up to the totals that a copy will have.
  claim if succeeds {
    is_known_as(state, id, report.header.fingerprint(totals.amount))
  } by {
    balance.figures_add_up(state, report)
  }

  // The books never take in a revision that was withdrawn.
  claim if succeeds { is_not_withdrawn(state, id) } by { balance.figures_add_up(state, report) }

  // The movement. It goes by the cents that each track and territory really gained or lost.
  claim if succeeds and is_sound(old state) {
    if movements.shifts_of(old state, report, changed_items(old state, report)) returns shifts {
      (every key: Item { gain(old state, state, key) == (shifts.get(key) else 0) })
        and state.reports.row(id) is some(now)
        and movements.obeys_limit(old state, id, shifts, now)
    }
  }

  // The stop. No revision clears it, and no correction that's over the limit gets past it.
  claim if is_stopped(old state, id) { is_stopped(state, id) }
  claim if is_sound(old state) and (old state).reports.has(id) and not is_stopped(state, id) {
    is_within_limit(old state, state, id.service)
  }

  // What it leaves alone.
  claim leaves_the_rest_alone(old state, state, id)

  // These two are here to help prove State.rules, which asks them of every change.
  claim if is_sound(old state) { is_sound(state) }
  claim stays_balanced(old state, state)

  if totals != report.totals { fail Refusal.wrong_totals }

  header = report.header
  if state.withdrawals.has(header.fingerprint(totals.amount)) { fail Refusal.withdrawn }

  latest = state.reports.get(header.id)?.revision else 0
  if header.revision < latest { fail Refusal.stale }

  changed = changed_items(state, report)
  if header.revision == latest {
    if not changed.is_empty() { fail Refusal.conflict }
    return 0
  }

  prove if changed.first() is some(first) { changed.has(first) and not is_identical }
  prove if is_identical { changed.is_empty() }
  revised = movements.after_revision(state, report, changed)
  replace_figures(edit state, report, changed)

  // This comes last, since the store is slow to go over rows that a stop has just rewritten.
  standings.save_latest(edit state, header.id, revised)
  changed.size
}

// Whether the report wasn't withdrawn, and is a later revision or a copy of the latest.
spec fn may_take(state: State, report: Report) -> Bool {
  header = report.header
  last_revision = state.reports.row(header.id)?.revision else 0
  not state.withdrawals.has(header.fingerprint(report.totals.amount))
    and (header.revision > last_revision
      or (header.revision == last_revision and has_same_figures(state, report)))
}

spec fn has_same_figures(state: State, report: Report) -> Bool {
  every item: Item {
    if item.0 == report.header.id { state.reported(item) == report.figure(item) }
  }
}

// Whether withdrawing the stored report could leave no fingerprint but this one.
spec fn is_known_as(state: State, id: ReportId, fingerprint: Fingerprint) -> Bool {
  every key: Fingerprint {
    if is_latest(state, id, key) { key == fingerprint }
  }
}

spec fn is_not_withdrawn(state: State, id: ReportId) -> Bool {
  every key: Fingerprint {
    if is_latest(state, id, key) { not state.withdrawals.has(key) }
  }
}

// Whether no single line gained or lost more than the service's limit, if it has one.
spec fn is_within_limit(before: State, after: State, service: Service) -> Bool {
  limit = after.limits.row(service) else return true
  every key: Item { -limit <= gain(before, after, key) <= limit }
}

// A report touches no other report, and nothing that the accountants have. Nor does it change a
// limit or a withdrawal, or make its own tracks recognized.
spec fn leaves_the_rest_alone(before: State, after: State, id: ReportId) -> Bool {
  after.reports.differs_only_at(before.reports, id)
    and (every item: Item {
      item.0 == id or after.reported(item) == before.reported(item)
    })
    and leaves_sent_alone(before, after)
    and identical(after.limits, before.limits)
    and identical(after.withdrawals, before.withdrawals)
    and identical(after.catalog, before.catalog)
    and identical(after.matches, before.matches)
}

fn changed_items(state: State, report: Report) -> List<Item> {
  claim every item: Item {
    result.has(item) == (item.0 == report.header.id and state.reported(item) != report.figure(item))
  }

  claim result.all_distinct(item => item)

  stored = state.figures.all().under(report.header.id).keys()
  added = report.figures.keys().filter(item => not state.figures.has(item))
  prove stored.all_distinct(item => item)
  prove added.all_distinct(item => item)
  prove every item in added { not stored.has(item) }
  prove (stored + added).all_distinct(item => item)
  (stored + added).filter(item => state.reported(item) != report.figure(item))
}

fn replace_figures(edit state: State, report: Report, changed: [Item]) {
  proved require changed.all_distinct(item => item)
  claim every item: Item {
    state.reported(item)
      == if changed.has(item) { report.figure(item) } else { (old state).reported(item) }
  }

  claim if is_sound(old state) { is_sound(state) }
  claim leaves_sent_alone(old state, state) and stays_balanced(old state, state)
  claim if changed.is_empty() { identical(state, old state) }
  claim if figures_are_filed(old state) {
    every key: Item {
      gain(old state, state, key) == movements.shift_at(old state, report, changed, key)
    }
  }

  for done, item in changed {
    invariant every other: Item {
      state.reported(other)
        == if changed[..done].has(other) {
          report.figure(other)
        } else {
          (old state).reported(other)
        }
    }

    invariant leaves_sent_alone(old state, state) and stays_balanced(old state, state)
    invariant if is_sound(old state) {
      catalog_decides(state) and stops_decide(state) and is_balanced(state)
    }

    invariant if figures_are_filed(old state) { figures_are_filed(state) }
    invariant if figures_are_filed(old state) {
      every key: Item {
        gain(old state, state, key) == movements.shift_at(old state, report, changed[..done], key)
      }
    }

    prove not changed[..done].has(item)
    prove changed[..done + 1] == changed[..done] + [item]

    // This spares the prover a long search for the last invariant.
    prove every key: Item {
      movements.shift_at(old state, report, changed[..done + 1], key)
        == movements.shift_at(old state, report, changed[..done], key)
          + if key == position_for(state, item) {
            report.figure(item).cents - state.reported(item).cents
          } else {
            0
          }
    }

    set_figure(edit state, item, report.figure(item))
  }
}
