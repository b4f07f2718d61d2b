// Proves what follows from each position's being the sum of its figures. None of this runs.
import ./amounts { Amount, nothing }
import ./invariants {
  figures_are_filed, is_balanced, is_known, is_sound, is_unmatched, position_for,
}
import ./names { Item, ReportId }
import ./positions { Position }
import ./reports { Report }
import ./spec_sums { SpecAmount, as_spec, is_in, spec_sum }
import ./state { Figure, State }

// Nothing is held under a name that has a match, since no figure counts toward it.
pub proof fn matched_name_is_not_held(state: State, item: Item) {
  require is_sound(state)
  claim if is_known(state, position_for(state, item).1) { not is_unmatched(state, item) }

  if is_known(state, position_for(state, item).1) and not is_known(state, item.1) {
    figures = state.figures.contents().entry_list()
    prove every row in figures { row.value.position != item }
    prove figures_for(figures, [item]) == SpecAmount { plays: 0, cents: 0 }
    key_balances(state, item)
  }
}

// Once a report has no figures, none of its positions has anything as reported.
pub proof fn no_figures_book_nothing(state: State, id: ReportId) {
  require is_balanced(state), figures_are_filed(state)
  require every item: Item {
    if item.0 == id { state.figures.row(item) is none }
  }

  claim every key: Item {
    if key.0 == id { state.booked(key) == nothing }
  } by {
    if key.0 == id {
      figures = state.figures.contents().entry_list()
      prove every row in figures { row.value.position != key }
      key_balances(state, key)
    }
  }
}

// The books also balance for a whole report, and for all of them.
pub proof fn totals_balance(state: State, only: ReportId?) {
  require is_balanced(state), figures_are_filed(state)
  claim spec_sum(state.figures.contents(), only, figure => as_spec(figure.amount))
    == spec_sum(state.positions.contents(), only, position => as_spec(position.reported))

  figures = state.figures.contents().entry_list()
  positions = state.positions.contents().entry_list()
  all_keys = figures.map(row => row.value.position) + positions.map(row => row.key)
  keys = all_keys.filter(key => is_in(only, key))
  keys_balance(state, keys)
  prove every row in figures { state.figures.row(row.key) == row.value }
  prove every row in figures { row.value.position.0 == row.key.0 }
  prove every row in figures { all_keys.has(row.value.position) }
  prove every row in positions { all_keys.has(row.key) }
  prove every row in figures { keys.has(row.value.position) == is_in(only, row.key) }
  prove every row in positions { keys.has(row.key) == is_in(only, row.key) }
  prove figures_for(figures, keys)
    == spec_sum(state.figures.contents(), only, figure => as_spec(figure.amount))
  prove positions_for(positions, keys)
    == spec_sum(state.positions.contents(), only, position => as_spec(position.reported))
}

// The sum of the figures that count toward any of these positions.
spec fn figures_for(rows: [MapEntry<Item, Figure>], keys: [Item]) -> SpecAmount {
  SpecAmount {
    plays: rows.sum(row => if keys.has(row.value.position) { row.value.amount.plays } else { 0 }),
    cents: rows.sum(row => if keys.has(row.value.position) { row.value.amount.cents } else { 0 }),
  }
}

spec fn positions_for(rows: [MapEntry<Item, Position>], keys: [Item]) -> SpecAmount {
  SpecAmount {
    plays: rows.sum(row => if keys.has(row.key) { row.value.reported.plays } else { 0 }),
    cents: rows.sum(row => if keys.has(row.key) { row.value.reported.cents } else { 0 }),
  }
}

// Any set of positions balances, since each one that's added brings as much to both sides.
proof fn keys_balance(state: State, keys: [Item]) {
  require is_balanced(state)
  claim figures_for(state.figures.contents().entry_list(), keys)
    == positions_for(state.positions.contents().entry_list(), keys)

  if keys.last() is some(key) {
    others = keys[..keys.size - 1]
    keys_balance(state, others)
    prove keys == others + [key]
    add_figures(state.figures.contents().entry_list(), others, key)
    add_position(state.positions.contents(), others, key)
    key_balances(state, key)
  }
}

proof fn key_balances(state: State, key: Item) {
  require is_balanced(state)
  claim figures_for(state.figures.contents().entry_list(), [key]) == as_spec(state.booked(key))

  rows = state.figures.contents().entry_list()
  prove state.figures.sum(figure => figure.share(key).plays)
      == rows.sum(row => row.value.share(key).plays) by {
    unfold state.figures.sum(figure => figure.share(key).plays)
  }

  prove state.figures.sum(figure => figure.share(key).cents)
      == rows.sum(row => row.value.share(key).cents) by {
    unfold state.figures.sum(figure => figure.share(key).cents)
  }
}

proof fn add_figures(rows: [MapEntry<Item, Figure>], keys: [Item], key: Item) {
  claim figures_for(rows, keys + [key])
    == if keys.has(key) {
      figures_for(rows, keys)
    } else {
      figures_for(rows, keys).plus(figures_for(rows, [key]))
    }
}

proof fn add_position(rows: SpecMap<Item, Position>, keys: [Item], key: Item) {
  claim positions_for(rows.entry_list(), keys + [key])
    == if not keys.has(key) and rows.get(key) is some(position) {
      positions_for(rows.entry_list(), keys).plus(as_spec(position.reported))
    } else {
      positions_for(rows.entry_list(), keys)
    }

  others = rows.without(key).entry_list()
  prove every row in others { row.key != key }
  prove positions_for(others, keys + [key]) == positions_for(others, keys)
}

// Once a report is stored, its figures add up to its control totals.
pub proof fn figures_add_up(state: State, report: Report) {
  spec id = report.header.id

  require every item: Item {
    if item.0 == id { state.reported(item) == report.figure(item) }
  }

  claim spec_sum(state.figures.contents(), id, figure => as_spec(figure.amount))
    == as_spec(report.totals.amount)

  same_figures_add_up(state.figures.contents(), SpecMap.of(report.figures), id)
}

// Takes the sent figures away one at a time, from both sides.
proof fn same_figures_add_up(
  stored: SpecMap<Item, Figure>,
  sent: SpecMap<Item, Amount>,
  id: ReportId,
) {
  require every item: Item {
    if item.0 == id {
      (stored.get(item)?.amount else nothing) == (sent.get(item) else nothing)
    }
  }

  claim spec_sum(stored, id, figure => as_spec(figure.amount)) == spec_sum(sent, id, as_spec)
  decreases sent.size()

  if sent.entry_list().last() is some(row) {
    same_figures_add_up(stored.without(row.key), sent.without(row.key), id)
  } else {
    prove every row in stored.entry_list() { stored.get(row.key) == row.value }
  }
}
