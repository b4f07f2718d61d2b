// Plays and cents, which are always counted together.

// Either number can be negative, as in a downward adjustment.
pub data Amount { plays: Int, cents: Int }

pub const nothing = Amount { plays: 0, cents: 0 }

pub fn Amount.plus(self, other: Amount) -> Amount {
  claim result.plays == @plays + other.plays and result.cents == @cents + other.cents

  Amount { plays: @plays + other.plays, cents: @cents + other.cents }
}

pub fn Amount.negated(self) -> Amount {
  claim result.plays == -@plays and result.cents == -@cents

  Amount { plays: -@plays, cents: -@cents }
}

// The numbers that end a report, a batch or an acknowledgment.
pub data ControlTotals { lines: Int, amount: Amount }
