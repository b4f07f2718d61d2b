// A sealed batch. Other modules can't write its fields, and none of its methods changes it.
import server/store
import ./amounts { Amount, ControlTotals }
import ./names { Item }

// A line is the difference of two figures, which reports.stet keeps within 10^15. So this many add
// up to well within an Int.
pub const max_lines = 1_000

// They have no gaps, so that a client can tell if it missed one.
pub type BatchId = Int where it >= 1

// An adjustment to what the accountants have accepted for an item.
pub data Line { item: Item, amount: Amount }

pub type Batch { pub readonly lines: List<Line>, pub readonly totals: ControlTotals }
  // The control totals are those of the lines.
  claim @totals.lines == @lines.size
  claim @totals.amount.plays == @lines.sum(line => line.amount.plays)
  claim @totals.amount.cents == @lines.sum(line => line.amount.cents)

pub Batch is store.Row

pub fn Batch.new(take lines: List<Line>) -> Batch {
  claim result.lines == old lines

  totals = totals_of(lines)
  Batch { lines, totals }
}

fn totals_of(lines: [Line]) -> ControlTotals {
  plays = lines.sum(line => line.amount.plays)
  cents = lines.sum(line => line.amount.cents)
  ControlTotals { lines: lines.size, amount: Amount { plays, cents } }
}
