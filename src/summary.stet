// TOTALS: adds up the books, so that anyone can see that they balance.
import ./amounts { WideAmount, nothing }
import ./balance
import ./figures { add_up_figures }
import ./invariants { is_sound }
import ./names { Item, ReportId }
import ./positions { Position }
import ./spec_sums { SpecAmount, as_spec, is_in, is_walk_of, spec_sum }
import ./state { State }

pub data Summary {
  reported: WideAmount = WideAmount {},
  accepted: WideAmount = WideAmount {},
  pending: WideAmount = WideAmount {},  // including the batch that's waiting to be acknowledged
  held: WideAmount = WideAmount {},
}

// Covers one report, or else all of them. What's reported is added up from the reports' own
// figures, and not from the other three.
pub fn add_up(state: State, only: ReportId?) -> Summary {
  spec figures = state.figures.contents()
  spec positions = state.positions.contents()
  claim result.reported.as_spec() == spec_sum(figures, only, figure => as_spec(figure.amount))
  claim result.accepted.as_spec() == spec_sum(positions, only, accepted_part)
  claim result.pending.as_spec() == spec_sum(positions, only, pending_part)
  claim result.held.as_spec() == spec_sum(positions, only, held_part)

  // Accepted, pending and held lines together equal the latest reports.
  claim if is_sound(state) {
    result.accepted.as_spec().plus(result.pending.as_spec()).plus(result.held.as_spec())
      == result.reported.as_spec()
  } by {
    balance.totals_balance(state, only)
    parts_add_up(positions, only)
  }

  var summary = Summary { reported: add_up_figures(state, only) }
  var walk = state.positions.all()
  if only is some(id) { walk = walk.under(id) }

  spec var left = positions
  for row in take walk {
    invariant is_walk_of(_rest.rows_left(), left, only)
    invariant summary.accepted.as_spec().plus(spec_sum(left, only, accepted_part))
      == spec_sum(positions, only, accepted_part)
    invariant summary.pending.as_spec().plus(spec_sum(left, only, pending_part))
      == spec_sum(positions, only, pending_part)
    invariant summary.held.as_spec().plus(spec_sum(left, only, held_part))
      == spec_sum(positions, only, held_part)

    position = row.value()
    summary.accepted.add(position.accepted)
    summary.pending.add(position.sealed)
    match position.status() {
      :pending => summary.pending.add(position.unsent)
      :stopped | :unmatched | :rejected(_) => summary.held.add(position.unsent)
      :up_to_date => {}
    }

    spec left = left.without(row.key())
  }

  prove every row in left.entry_list() { not is_in(only, row.key) }
  summary
}

spec fn accepted_part(position: Position) -> SpecAmount { as_spec(position.accepted) }

spec fn pending_part(position: Position) -> SpecAmount {
  as_spec(position.sealed)
    .plus(as_spec(if position.status() is :pending { position.unsent } else { nothing }))
}

spec fn held_part(position: Position) -> SpecAmount {
  as_spec(
    if position.status() is :stopped | :unmatched | :rejected(_) {
      position.unsent
    } else {
      nothing
    }
  )
}

proof fn parts_add_up(positions: SpecMap<Item, Position>, only: ReportId?) {
  claim spec_sum(positions, only, accepted_part)
      .plus(spec_sum(positions, only, pending_part))
      .plus(spec_sum(positions, only, held_part))
    == spec_sum(positions, only, position => as_spec(position.reported))
}
