// Adds up the books, so that anyone can see that they balance.
import ./amounts { Amount }
import ./names { ReportId }
import ./state { State }

// There's no limit on the number of reports, so an Int might not be enough.
pub data Sum { plays: i128 = 0, cents: i128 = 0 }

pub data Totals {
  reported: Sum = Sum {},
  accepted: Sum = Sum {},
  pending: Sum = Sum {},  // including the batch that's waiting to be acknowledged
  held: Sum = Sum {},
}

fn Sum.add(edit self, amount: Amount) {
  @plays += amount.plays
  @cents += amount.cents
}

// Covers one report, or else all of them. What's reported is added up from the reports' own
// figures, and not from the other three.
pub fn add_up(state: State, only: ReportId?) -> Totals {
  var totals = Totals {}
  reports = if only is some(id) { [id] } else { state.reports.all().keys() }
  for id in reports {
    for row in state.figures.all().under(id) { totals.reported.add(row.value().amount) }

    for row in state.positions.all().under(id) {
      position = row.value()
      totals.accepted.add(position.accepted)
      totals.pending.add(position.sealed)
      match position.status() {
        :pending => totals.pending.add(position.unsent)
        :unmatched | :rejected(_) => totals.held.add(position.unsent)
        :up_to_date => {}
      }
    }
  }

  totals
}
