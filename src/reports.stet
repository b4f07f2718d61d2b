// One revision of a service's report for a month, as it's received.
import ./amounts { Amount, ControlTotals, nothing }
import ./names { Item, ReportId, Territory, TrackName }

// Between them, these limits keep every figure within 10^15, so that a batch's totals fit in an
// Int.
pub const max_lines = 100_000
const max_number = 10_000_000_000

pub type Plays = Int where 0 <= it <= max_number
pub type Cents = Int where -max_number <= it <= max_number  // A refund is negative.
pub type Revision = Int where it >= 1

pub data Header { id: ReportId, revision: Revision }
pub data Line { territory: Territory, plays: Plays, cents: Cents, track: TrackName }

// All that's kept of a withdrawn revision, to know a late copy by. The numbers are its totals.
pub data Fingerprint { id: ReportId, revision: Revision, plays: Int, cents: Int }

pub Fingerprint is Ordered

pub fn Header.fingerprint(self, amount: Amount) -> Fingerprint {
  claim result.id == @id and result.revision == @revision
  claim result.plays == amount.plays and result.cents == amount.cents

  Fingerprint { id: @id, revision: @revision, plays: amount.plays, cents: amount.cents }
}

pub type Report {
  pub readonly header: Header,
  pub readonly figures: Map<Item, Amount> = Map(),
  pub readonly totals: ControlTotals = ControlTotals { lines: 0, amount: nothing },
}
  claim @totals.amount.plays == @figures.values().sum(figure => figure.plays)
  claim @totals.amount.cents == @figures.values().sum(figure => figure.cents)
  claim every item, _ in @figures { item.0 == @header.id }

pub fn Report.new(header: Header) -> Report {
  claim result.header == header and result.figures.is_empty() and result.totals.lines == 0

  Report { header }
}

pub fn Report.is_full(self) -> Bool { @totals.lines >= max_lines }

// Lines for the same track and territory are added together.
pub fn Report.add(edit self, line: Line) {
  require not @is_full()
  claim @header == old @header and @totals.lines == old @totals.lines + 1

  // The line lands on its own name and territory, and on no other.
  claim every id: ReportId, name: TrackName, territory: Territory {
    earlier = (old @figures).get((id, name, territory)) else nothing
    later = @figure((id, name, territory))
    if id == @header.id and name == line.track and territory == line.territory {
      later.plays == earlier.plays + line.plays and later.cents == earlier.cents + line.cents
    } else {
      later == earlier
    }
  }

  item: Item = (@header.id, line.track, line.territory)

  amount = Amount { plays: line.plays, cents: line.cents }
  @figures[item] = @figure(item).plus(amount)
  @totals = ControlTotals { lines: @totals.lines + 1, amount: @totals.amount.plus(amount) }
}

// Leaving an item out is the same as reporting no plays and no cents for it.
pub fn Report.figure(self, item: Item) -> Amount { @figures.get(item) else nothing }
