// REPORT: compares each report with the revision before it, and queues the differences.
import ./amounts { ControlTotals, nothing }
import ./balance
import ./figures { gain, set_figure }
import ./invariants {
  catalog_decides, figures_are_filed, is_balanced, is_sound, is_stopped, position_for,
  leaves_sent_alone, stops_decide,
}
import ./movements
import ./names { Item }
import ./refusals { Refusal }
import ./reports { Fingerprint, Report }
import ./standings
import ./state { State, stays_balanced }

// Makes this the latest report for its month and service, and returns how many figures changed.
pub fn submit(edit state: State, report: Report, totals: ControlTotals) -> Size fails Refusal {
  spec id = report.header.id
  spec last_revision = (old state).reports.row(id)?.revision else 0
  spec is_identical = every item: Item {
    if item.0 == id { (old state).reported(item) == report.figure(item) }
  }

  spec is_withdrawn = (old state).withdrawals.has(report.header.fingerprint(report.totals.amount))

  claim if is_sound(old state) { is_sound(state) }
  claim leaves_sent_alone(old state, state) and stays_balanced(old state, state)

  // A report can't make its own tracks recognized.
  claim identical(state.catalog, old state.catalog) and identical(state.matches, old state.matches)

  // The stored figures become this report's, and those of other reports are left alone.
  claim if succeeds {
    every item: Item {
      state.reported(item)
        == if item.0 == id { report.figure(item) } else { (old state).reported(item) }
    }
  }

  claim if succeeds { state.reports.row(id)?.revision == report.header.revision }

  // Resending an identical report adds nothing, whatever its revision.
  claim if is_identical { identical(state.positions, old state.positions) }

  // The movement goes by the cents that each track and territory really gained or lost.
  claim if succeeds and is_sound(old state) {
    if movements.shifts_of(old state, report, changed_items(old state, report)) returns shifts {
      (every key: Item { gain(old state, state, key) == (shifts.get(key) else 0) })
        and state.reports.row(id) is some(now)
        and movements.obeys_limit(old state, id, shifts, now)
    }
  }

  // No correction that's over the limit gets through, even on a single line.
  claim if is_sound(old state)
      and last_revision > 0
      and not is_stopped(state, id)
      and state.limits.row(id.service) is some(limit) {
    every key: Item { -limit <= gain(old state, state, key) <= limit }
  }

  // No revision clears a report, or touches another one or a limit.
  claim if is_stopped(old state, id) { is_stopped(state, id) }
  claim state.reports.differs_only_at(old state.reports, id)
    and identical(state.limits, old state.limits)

  claim succeeds
    == (totals == report.totals
      and not is_withdrawn
      and (report.header.revision > last_revision
        or (report.header.revision == last_revision and is_identical)))

  // The books never take in a revision that was withdrawn. A withdrawal goes by the stored figures,
  // so this also says that those add up to the totals which a copy of the report will have.
  claim if succeeds {
    every key: Fingerprint {
      if invariants.is_latest(state, id, key) {
        key == report.header.fingerprint(totals.amount) and not state.withdrawals.has(key)
      }
    }
  } by {
    balance.figures_add_up(state, report)
  }

  claim if fails { identical(state, old state) }
  claim identical(state.withdrawals, old state.withdrawals)

  if totals != report.totals { fail Refusal.wrong_totals }

  header = report.header
  if state.withdrawals.has(header.fingerprint(totals.amount)) { fail Refusal.withdrawn }

  latest = state.reports.get(header.id)?.revision else 0
  if header.revision < latest { fail Refusal.stale }

  changed = changed_items(state, report)
  if header.revision == latest {
    if not changed.is_empty() { fail Refusal.conflict }
    return 0
  }

  prove if changed.first() is some(first) { changed.has(first) and not is_identical }
  prove if is_identical { changed.is_empty() }
  revised = movements.after_revision(state, report, changed)
  replace_figures(edit state, report, changed)

  // This comes last, since the store is slow to go over rows that a stop has just rewritten.
  standings.save_latest(edit state, header.id, revised)
  changed.size
}

fn changed_items(state: State, report: Report) -> List<Item> {
  claim every item: Item {
    result.has(item) == (item.0 == report.header.id and state.reported(item) != report.figure(item))
  }

  claim result.all_distinct(item => item)

  stored = state.figures.all().under(report.header.id).keys()
  added = report.figures.keys().filter(item => not state.figures.has(item))
  prove stored.all_distinct(item => item)
  prove added.all_distinct(item => item)
  prove every item in added { not stored.has(item) }
  prove (stored + added).all_distinct(item => item)
  (stored + added).filter(item => state.reported(item) != report.figure(item))
}

fn replace_figures(edit state: State, report: Report, changed: [Item]) {
  proved require changed.all_distinct(item => item)
  claim every item: Item {
    state.reported(item)
      == if changed.has(item) { report.figure(item) } else { (old state).reported(item) }
  }

  claim if is_sound(old state) { is_sound(state) }
  claim leaves_sent_alone(old state, state) and stays_balanced(old state, state)
  claim if changed.is_empty() { identical(state, old state) }
  claim if figures_are_filed(old state) {
    every key: Item {
      gain(old state, state, key) == movements.shift_at(old state, report, changed, key)
    }
  }

  for done, item in changed {
    invariant every other: Item {
      state.reported(other)
        == if changed[..done].has(other) {
          report.figure(other)
        } else {
          (old state).reported(other)
        }
    }

    invariant leaves_sent_alone(old state, state) and stays_balanced(old state, state)
    invariant if is_sound(old state) {
      catalog_decides(state) and stops_decide(state) and is_balanced(state)
    }

    invariant if figures_are_filed(old state) { figures_are_filed(state) }
    invariant if figures_are_filed(old state) {
      every key: Item {
        gain(old state, state, key) == movements.shift_at(old state, report, changed[..done], key)
      }
    }

    prove not changed[..done].has(item)
    prove changed[..done + 1] == changed[..done] + [item]

    // This spares the prover a long search for the last invariant.
    prove every key: Item {
      movements.shift_at(old state, report, changed[..done + 1], key)
        == movements.shift_at(old state, report, changed[..done], key)
          + if key == position_for(state, item) {
            report.figure(item).cents - state.reported(item).cents
          } else {
            0
          }
    }

    set_figure(edit state, item, report.figure(item))
  }
}
