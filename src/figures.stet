// Changes the stored figures and adds them up, for every command that needs to.
import ./amounts { Amount, WideAmount, nothing }
import ./invariants {
  catalog_decides, is_balanced, is_filed, leaves_sent_alone, position_for, stops_decide,
}
import ./names { Item, ReportId }
import ./positions { Position }
import ./spec_sums { as_spec, is_in, is_walk_of, spec_sum }
import ./state { Figure, State, stays_balanced }

// Every change to a figure goes through here. It takes the item's old figure out of its position,
// and puts the new one in the position of the track that its name stands for now.
pub fn set_figure(edit state: State, item: Item, amount: Amount) {
  claim every other: Item {
    state.reported(other) == if other == item { amount } else { (old state).reported(other) }
  }

  claim state.figures.differs_only_at(old state.figures, item) and is_filed(state, item)
  claim if is_filed(old state, item) {
    every key: Item {
      gain(old state, state, key)
        == if key == position_for(old state, item) {
          amount.cents - (old state).reported(item).cents
        } else {
          0
        }
    }
  }

  claim if amount == nothing { state.figures.row(item) is none }
  claim if is_filed(old state, item) {
    state.positions.differs_only_at(old state.positions, position_for(old state, item))
  }

  claim if catalog_decides(old state) { catalog_decides(state) }
  claim if stops_decide(old state) { stops_decide(state) }
  claim if is_balanced(old state) { is_balanced(state) }
  claim leaves_sent_alone(old state, state) and stays_balanced(old state, state)

  if state.figures.get(item) is some(earlier) {
    state.figures.remove(item)
    adjust(edit state, earlier.position, earlier.amount.negated())
  }

  if amount == nothing { return }
  position = state.position_key(item)
  state.figures.insert(item, Figure { amount, position })
  adjust(edit state, position, amount)
}

fn adjust(edit state: State, key: Item, change: Amount) {
  (report, track, _) = key
  var position =
    state.positions.get(key) else Position(state.is_in_catalog(track), state.is_stopped(report))
  position.adjust(change)
  state.save_position(key, position)
}

// How many cents a position gained in a change.
pub spec fn gain(before: State, after: State, key: Item) -> Int {
  after.booked(key).cents - before.booked(key).cents
}

// Covers one report, or else all of them.
pub fn add_up_figures(state: State, only: ReportId?) -> WideAmount {
  spec figures = state.figures.contents()
  claim result.as_spec() == spec_sum(figures, only, figure => as_spec(figure.amount))

  var sum = WideAmount {}, walk = state.figures.all()
  if only is some(id) { walk = walk.under(id) }

  spec var left = figures
  for row in take walk {
    invariant is_walk_of(_rest.rows_left(), left, only)
    invariant sum.as_spec().plus(spec_sum(left, only, figure => as_spec(figure.amount)))
      == spec_sum(figures, only, figure => as_spec(figure.amount))

    sum.add(row.value().amount)
    spec left = left.without(row.key())
  }

  prove every row in left.entry_list() { not is_in(only, row.key) }
  sum
}
