// A sealed batch. Other modules can't write its fields, and none of its methods changes it.
import server/store
import ./amounts { Amount, ControlTotals, nothing }
import ./names { Item, Reason }
import ./refusals { Refusal }

// A line is the difference of two figures, which reports.stet keeps within 10^15. So this many add
// up to well within an Int.
pub const max_lines = 1_000

// They have no gaps, so that a client can tell if it missed one.
pub type BatchId = Int where it >= 1

pub type LineNumber = Int where 1 <= it <= max_lines

// An adjustment to what the accountants have accepted for an item.
pub data Line { item: Item, amount: Amount }

pub type Batch { pub readonly lines: List<Line>, pub readonly totals: ControlTotals }
  // The control totals are those of the lines.
  claim @totals.lines == @lines.size
  claim @totals.amount.plays == @lines.sum(line => line.amount.plays)
  claim @totals.amount.cents == @lines.sum(line => line.amount.cents)

pub Batch is store.Row

pub fn Batch.new(take lines: List<Line>) -> Batch {
  claim result.lines == old lines

  totals = totals_of(lines)
  Batch { lines, totals }
}

// The totals are those of the whole batch. Each line that isn't rejected is accepted.
pub data Acknowledgment { totals: ControlTotals, rejections: Map<LineNumber, Reason> }

pub fn Acknowledgment.rejection(self, index: Size) -> Reason? {
  @rejections.get(try LineNumber.of(index + 1))
}

pub spec fn Acknowledgment.fits(self, batch: Batch) -> Bool {
  @totals.lines == batch.lines.size
    and @totals.amount.plays == batch.lines.sum(line => line.amount.plays)
    and @totals.amount.cents == batch.lines.sum(line => line.amount.cents)
    and every number, _ in @rejections { number <= batch.lines.size }
}

// Lines are numbered from 1, and indexed from 0.
pub spec fn Acknowledgment.accepts(self, index: Int) -> Bool {
  not (LineNumber.of(index + 1) is some(number) and @rejections.has(number))
}

// Whether these are the count and the totals of the lines that it accepts.
pub spec fn Acknowledgment.comes_to(self, lines: [Line], totals: ControlTotals) -> Bool {
  indexes = range_list(0, lines.size)
  totals.lines == indexes.count(i => @accepts(i))
    and totals.amount.plays == indexes.sum(i => @taken(lines, i).plays)
    and totals.amount.cents == indexes.sum(i => @taken(lines, i).cents)
}

// What the accountants take from one line.
pub spec fn Acknowledgment.taken(self, lines: [Line], index: Int) -> Amount {
  if lines.get(index) is some(line) and @accepts(index) { line.amount } else { nothing }
}

pub fn Batch.check(self, acknowledgment: Acknowledgment) fails Refusal {
  claim succeeds == acknowledgment.fits(self)

  if acknowledgment.totals != @totals { fail Refusal.wrong_totals }
  if acknowledgment.rejections.any((number, _) => number > @lines.size) {
    fail Refusal.no_such_line
  }
}

pub fn Batch.accepted_totals(self, acknowledgment: Acknowledgment) -> ControlTotals {
  claim acknowledgment.comes_to(@lines, result)

  var accepted = List<Line>()
  for index, line in @lines {
    invariant accepted.size == range_list(0, index).count(i => acknowledgment.accepts(i))
    invariant accepted.sum(it => it.amount.plays)
      == range_list(0, index).sum(i => acknowledgment.taken(@lines, i).plays)
    invariant accepted.sum(it => it.amount.cents)
      == range_list(0, index).sum(i => acknowledgment.taken(@lines, i).cents)

    if acknowledgment.rejection(index) is none { accepted.push(line) }
  }

  totals_of(accepted)
}

fn totals_of(lines: [Line]) -> ControlTotals {
  plays = lines.sum(line => line.amount.plays)
  cents = lines.sum(line => line.amount.cents)
  ControlTotals { lines: lines.size, amount: Amount { plays, cents } }
}
