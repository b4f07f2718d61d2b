// Compares each report with the revision before it, and queues the differences.
import ./amounts { Amount, ControlTotals, nothing }
import ./invariants {
  catalog_decides, figures_are_filed, is_balanced, is_filed, is_sound, leaves_sent_alone,
  stops_decide,
}
import ./names { Item }
import ./positions { Position }
import ./refusals { Refusal }
import ./reports { Report }
import ./state { Figure, State, stays_balanced }
import ./stops

// Makes this the latest report for its month and service, and returns how many figures changed.
pub fn submit(edit state: State, report: Report, totals: ControlTotals) -> Size fails Refusal {
  spec id = report.header.id
  spec last_revision = (old state).reports.row(id)?.revision else 0
  spec is_identical = every item: Item {
    if item.0 == id { (old state).reported(item) == report.figure(item) }
  }

  claim if is_sound(old state) { is_sound(state) }
  claim leaves_sent_alone(old state, state) and stays_balanced(old state, state)

  // A report can't make its own tracks recognized.
  claim identical(state.catalog, old state.catalog) and identical(state.matches, old state.matches)

  // The stored figures become this report's, and those of other reports are left alone.
  claim if succeeds {
    every item: Item {
      state.reported(item)
        == if item.0 == id { report.figure(item) } else { (old state).reported(item) }
    }
  }

  claim if succeeds { state.reports.row(id)?.revision == report.header.revision }

  // Resending an identical report adds nothing, whatever its revision.
  claim if is_identical { identical(state.positions, old state.positions) }

  claim succeeds
    == (totals == report.totals
      and (report.header.revision > last_revision
        or (report.header.revision == last_revision and is_identical)))

  if totals != report.totals { fail Refusal.wrong_totals }

  header = report.header
  latest = state.reports.get(header.id)?.revision else 0
  if header.revision < latest { fail Refusal.stale }

  changed = changed_items(state, report)
  if header.revision == latest {
    if not changed.is_empty() { fail Refusal.conflict }
    return 0
  }

  revised = stops.after_revision(state, report, changed)
  for done, item in changed {
    invariant every other: Item {
      state.reported(other)
        == if changed[..done].has(other) {
          report.figure(other)
        } else {
          (old state).reported(other)
        }
    }

    invariant leaves_sent_alone(old state, state) and stays_balanced(old state, state)
    invariant if is_sound(old state) {
      figures_are_filed(state)
        and catalog_decides(state)
        and stops_decide(state)
        and is_balanced(state)
    }

    set_figure(edit state, item, report.figure(item))
  }

  // This comes last, since the store is slow to go over rows that a stop has just rewritten.
  stops.save_latest(edit state, header.id, revised)
  changed.size
}

fn changed_items(state: State, report: Report) -> List<Item> {
  claim every item: Item {
    result.has(item) == (item.0 == report.header.id and state.reported(item) != report.figure(item))
  }

  stored = state.figures.all().under(report.header.id).keys()
  added = report.figures.keys().filter(item => not state.figures.has(item))
  (stored + added).filter(item => state.reported(item) != report.figure(item))
}

// Takes an item's old figure out of its position, and puts the new one in the position of the track
// that its name stands for now.
pub fn set_figure(edit state: State, item: Item, amount: Amount) {
  claim every other: Item {
    state.reported(other) == if other == item { amount } else { (old state).reported(other) }
  }

  claim state.figures.differs_only_at(old state.figures, item) and is_filed(state, item)
  claim if catalog_decides(old state) { catalog_decides(state) }
  claim if stops_decide(old state) { stops_decide(state) }
  claim if is_balanced(old state) { is_balanced(state) }
  claim leaves_sent_alone(old state, state) and stays_balanced(old state, state)

  if state.figures.get(item) is some(earlier) {
    state.figures.remove(item)
    adjust(edit state, earlier.position, earlier.amount.negated())
  }

  if amount == nothing { return }
  position = state.position_key(item)
  state.figures.insert(item, Figure { amount, position })
  adjust(edit state, position, amount)
}

fn adjust(edit state: State, key: Item, change: Amount) {
  (report, track, _) = key
  var position =
    state.positions.get(key) else Position(state.is_in_catalog(track), state.is_stopped(report))
  position.adjust(change)
  state.save_position(key, position)
}
