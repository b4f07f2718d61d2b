// Compares each report with the revision before it, and queues the differences.
import ./amounts { Amount, ControlTotals, nothing }
import ./names { Item }
import ./positions { Position }
import ./refusals { Refusal }
import ./reports { Report }
import ./state { Figure, Latest, State }

// Makes this the latest report for its month and service, and returns how many figures changed.
pub fn submit(edit state: State, report: Report, totals: ControlTotals) -> Size fails Refusal {
  if totals != report.totals { fail Refusal.wrong_totals }

  header = report.header
  latest = state.reports.get(header.id)?.revision else 0
  if header.revision < latest { fail Refusal.stale }

  changed = changed_items(state, report)
  if header.revision == latest {
    if not changed.is_empty() { fail Refusal.conflict }
    return 0
  }

  state.reports.put(header.id, Latest { revision: header.revision })
  for item in changed { set_figure(edit state, item, report.figure(item)) }
  changed.size
}

fn changed_items(state: State, report: Report) -> List<Item> {
  stored = state.figures.all().under(report.header.id).keys()
  added = report.figures.keys().filter(item => not state.figures.has(item))
  (stored + added).filter(item => state.reported(item) != report.figure(item))
}

// Takes an item's old figure out of its position, and puts the new one in the position of the track
// that its name stands for now.
pub fn set_figure(edit state: State, item: Item, amount: Amount) {
  if state.figures.get(item) is some(earlier) {
    state.figures.remove(item)
    adjust(edit state, earlier.position, earlier.amount.negated())
  }

  if amount == nothing { return }
  (report, name, territory) = item
  position: Item = (report, state.track_for(report.service, name), territory)
  state.figures.insert(item, Figure { amount, position })
  adjust(edit state, position, amount)
}

fn adjust(edit state: State, key: Item, change: Amount) {
  (_, track, _) = key
  var position = state.positions.get(key) else Position(state.is_in_catalog(track))
  position.adjust(change)
  state.save_position(key, position)
}
