// Sums over a table's rows, for claims and their proofs. None of this runs.
import ./amounts { Amount }
import ./names { Item, ReportId }

// An amount in a claim, where no sum can overflow.
pub spec data SpecAmount { plays: Int, cents: Int }

pub spec fn as_spec(amount: Amount) -> SpecAmount {
  SpecAmount { plays: amount.plays, cents: amount.cents }
}

pub spec fn SpecAmount.plus(self, other: SpecAmount) -> SpecAmount {
  SpecAmount { plays: @plays + other.plays, cents: @cents + other.cents }
}

// Whether the item belongs to this report. With none, every item counts.
pub spec fn is_in(only: ReportId?, item: Item) -> Bool { only is not some(id) or item.0 == id }

// Adds up a part of each of the report's rows.
pub spec fn spec_sum<V: Copy + Owned>(
  rows: SpecMap<Item, V>,
  only: ReportId?,
  part: fn(V) -> SpecAmount,
) -> SpecAmount {
  SpecAmount {
    plays: rows.entry_list()
      .sum(row => if is_in(only, row.key) { part(row.value).plays } else { 0 }),
    cents: rows.entry_list()
      .sum(row => if is_in(only, row.key) { part(row.value).cents } else { 0 }),
  }
}

// Counts the report's rows that pass a test.
pub spec fn spec_count<V: Copy + Owned>(
  rows: SpecMap<Item, V>,
  id: ReportId,
  passes: fn(V) -> Bool,
) -> Int {
  rows.entry_list().sum(row => if row.key.0 == id and passes(row.value) { 1 } else { 0 })
}

// Whether a walk has just the report's rows still to give, out of those that are left.
pub spec fn is_walk_of<V: Copy + Owned>(
  to_come: SpecMap<Item, V>,
  left: SpecMap<Item, V>,
  only: ReportId?,
) -> Bool {
  every item: Item {
    if is_in(only, item) {
      identical(to_come.get(item), left.get(item))
    } else {
      to_come.get(item) is none
    }
  }
}
