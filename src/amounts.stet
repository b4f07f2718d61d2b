// Plays and cents, which are always counted together. An amount is those two numbers, and totals
// are an amount with its count of lines. The plain types are stored, and the Wide ones are added up
// for a reply. Claims use SpecAmount, which spec_sums.stet keeps apart from the code.
import ./spec_sums { SpecAmount }

// ## Stored

// Either number can be negative, as in a downward adjustment.
pub data Amount { plays: Int, cents: Int }

pub const nothing = Amount { plays: 0, cents: 0 }

pub fn Amount.plus(self, other: Amount) -> Amount {
  claim result.plays == @plays + other.plays and result.cents == @cents + other.cents

  Amount { plays: @plays + other.plays, cents: @cents + other.cents }
}

pub fn Amount.negated(self) -> Amount {
  claim result.plays == -@plays and result.cents == -@cents

  Amount { plays: -@plays, cents: -@cents }
}

// The numbers that end a report, a batch or an acknowledgment.
pub data ControlTotals { lines: Int, amount: Amount }

// ## Wide

// A sum of any number of amounts, for which an Int might not be enough.
pub data WideAmount { plays: i128 = 0, cents: i128 = 0 }

pub fn WideAmount.add(edit self, amount: Amount) {
  @plays += amount.plays
  @cents += amount.cents
}

pub spec fn WideAmount.as_spec(self) -> SpecAmount { SpecAmount { plays: @plays, cents: @cents } }

pub data WideTotals { lines: Int = 0, amount: WideAmount = WideAmount {} }

pub fn WideTotals.add(edit self, amount: Amount) {
  @lines += 1
  @amount.add(amount)
}
