// TOTALS: adds up the books, so that anyone can see that they balance.
import ./amounts { Amount, nothing }
import ./balance
import ./figures { add_up_figures }
import ./invariants { is_sound }
import ./names { Item, ReportId }
import ./positions { Position }
import ./state { State }
import ./sums { Total, exact, is_walk_of, total }

// There's no limit on the number of reports, so an Int might not be enough.
pub data Sum { plays: i128 = 0, cents: i128 = 0 }

pub data Totals {
  reported: Sum = Sum {},
  accepted: Sum = Sum {},
  pending: Sum = Sum {},  // including the batch that's waiting to be acknowledged
  held: Sum = Sum {},
}

pub fn Sum.add(edit self, amount: Amount) {
  @plays += amount.plays
  @cents += amount.cents
}

// Covers one report, or else all of them. What's reported is added up from the reports' own
// figures, and not from the other three.
pub fn add_up(state: State, only: ReportId?) -> Totals {
  spec figures = state.figures.contents()
  spec positions = state.positions.contents()
  claim result.reported.exact() == total(figures, only, figure => exact(figure.amount))
  claim result.accepted.exact() == total(positions, only, accepted_part)
  claim result.pending.exact() == total(positions, only, pending_part)
  claim result.held.exact() == total(positions, only, held_part)

  // Accepted, pending and held lines together equal the latest reports.
  claim if is_sound(state) {
    result.accepted.exact().plus(result.pending.exact()).plus(result.held.exact())
      == result.reported.exact()
  } by {
    balance.totals_balance(state, only)
    parts_add_up(positions, only)
  }

  var totals = Totals { reported: add_up_figures(state, only) }
  var walk = state.positions.all()
  if only is some(id) { walk = walk.under(id) }

  spec var left = positions
  for row in take walk {
    invariant is_walk_of(_rest.rows_left(), left, only)
    invariant totals.accepted.exact().plus(total(left, only, accepted_part))
      == total(positions, only, accepted_part)
    invariant totals.pending.exact().plus(total(left, only, pending_part))
      == total(positions, only, pending_part)
    invariant totals.held.exact().plus(total(left, only, held_part))
      == total(positions, only, held_part)

    position = row.value()
    totals.accepted.add(position.accepted)
    totals.pending.add(position.sealed)
    match position.status() {
      :pending => totals.pending.add(position.unsent)
      :stopped | :unmatched | :rejected(_) => totals.held.add(position.unsent)
      :up_to_date => {}
    }

    spec left = left.without(row.key())
  }

  prove every row in left.entry_list() { not sums.is_in(only, row.key) }
  totals
}

pub spec fn Sum.exact(self) -> Total { Total { plays: @plays, cents: @cents } }

spec fn accepted_part(position: Position) -> Total { exact(position.accepted) }

spec fn pending_part(position: Position) -> Total {
  exact(position.sealed)
    .plus(exact(if position.status() is :pending { position.unsent } else { nothing }))
}

spec fn held_part(position: Position) -> Total {
  exact(
    if position.status() is :stopped | :unmatched | :rejected(_) {
      position.unsent
    } else {
      nothing
    }
  )
}

proof fn parts_add_up(positions: SpecMap<Item, Position>, only: ReportId?) {
  claim total(positions, only, accepted_part)
      .plus(total(positions, only, pending_part))
      .plus(total(positions, only, held_part))
    == total(positions, only, position => exact(position.reported))
}
