// WITHDRAW: takes back a report that was sent by mistake.
import ./amounts { Amount, nothing }
import ./balance
import ./figures { add_up_figures, set_figure }
import ./invariants {
  accepted_for, catalog_decides, figures_are_filed, is_balanced, is_sound, is_stopped,
  leaves_sent_alone, position_for, sealed_for, stops_decide,
}
import ./names { Item, ReportId }
import ./refusals { Refusal }
import ./reports { Fingerprint, Header }
import ./state { State, Withdrawal, stays_balanced }

// Removes a report with all of its revisions, and returns how many pending and held lines it had.
// Only the fingerprint of the latest revision is kept.
pub fn withdraw(edit state: State, header: Header) -> Size fails Refusal {
  spec id = header.id
  claim if is_sound(old state) { is_sound(state) }
  claim leaves_sent_alone(old state, state) and stays_balanced(old state, state)
  claim succeeds
    == ((old state).reports.row(id)?.revision == header.revision
      and not is_stopped(old state, id)
      and is_uncollected(old state, id))
  claim if fails { identical(state, old state) }

  // No revision or line of the report is left, so the next one is the first.
  claim if succeeds { state.reports.row(id) is none and has_no_figures(state, id) }
  claim if succeeds and is_sound(old state) {
    every item: Item {
      if item.0 == id { state.positions.row(item) is none }
    }
  }

  // It's remembered by what its figures added up to, and nothing else is added or forgotten.
  claim if succeeds {
    every key: Fingerprint {
      state.withdrawals.has(key)
        == ((old state).withdrawals.has(key) or invariants.is_latest(old state, id, key))
    }
  }

  // Other reports are left alone, and so are the tracks, matches and limits.
  claim state.reports.differs_only_at(old state.reports, id)
  claim if is_sound(old state) { leaves_others_alone(old state, state, id) }
  claim identical(state.catalog, old state.catalog)
    and identical(state.matches, old state.matches)
    and identical(state.limits, old state.limits)

  latest = state.reports.get(header.id) else fail Refusal.no_such_report
  if latest.revision != header.revision { fail Refusal.wrong_revision }

  var dropped: Size = 0
  for row in state.positions.all().under(header.id) {
    invariant every item: Item {
      if item.0 == id and _rest.rows_left().get(item) is none {
        accepted_for(state, item) == nothing and sealed_for(state, item) == nothing
      }
    }

    position = row.value()

    // The accountants would be left with money that no report has.
    if position.accepted != nothing or position.sealed != nothing { fail Refusal.collected }
    if position.unsent != nothing { dropped += 1 }
  }

  // Sent again, its lines would count as a first revision, and need no approval.
  if latest.is_stopped { fail Refusal.stopped }

  // A report's limits keep its totals within an Int.
  sum = add_up_figures(state, header.id)
  amount = Amount { plays: Int(sum.plays), cents: Int(sum.cents) }
  state.withdrawals.put(header.fingerprint(amount), Withdrawal {})

  remove_figures(edit state, header.id)
  prove if is_sound(old state) {
    every item: Item {
      if item.0 == id { state.booked(item) == nothing }
    }
  } by {
    balance.no_figures_book_nothing(state, id)
  }

  forget_rejections(edit state, header.id)
  state.reports.remove(header.id)
  dropped
}

// Whether the accountants have nothing of the report, either accepted or in the open batch.
spec fn is_uncollected(state: State, id: ReportId) -> Bool {
  every item: Item {
    if item.0 == id {
      accepted_for(state, item) == nothing and sealed_for(state, item) == nothing
    }
  }
}

spec fn has_no_figures(state: State, id: ReportId) -> Bool {
  every item: Item {
    if item.0 == id { state.figures.row(item) is none }
  }
}

spec fn leaves_others_alone(before: State, after: State, id: ReportId) -> Bool {
  every item: Item {
    if item.0 != id {
      identical(after.figures.row(item), before.figures.row(item))
        and identical(after.positions.row(item), before.positions.row(item))
    }
  }
}

fn remove_figures(edit state: State, id: ReportId) {
  claim has_no_figures(state, id)
  claim leaves_sent_alone(old state, state) and stays_balanced(old state, state)
  claim if is_sound(old state) {
    is_sound(state) and leaves_others_alone(old state, state, id)
  }

  items = state.figures.all().under(id).keys()
  for done, item in items {
    invariant every other: Item {
      if other.0 == id { state.figures.row(other) is none or items[done..].has(other) }
    }

    invariant leaves_sent_alone(old state, state) and stays_balanced(old state, state)
    invariant if is_sound(old state) {
      catalog_decides(state) and stops_decide(state) and is_balanced(state)
    }

    invariant if is_sound(old state) { figures_are_filed(state) }
    invariant if is_sound(old state) { leaves_others_alone(old state, state, id) }

    prove item.0 == id and position_for(state, item).0 == id
    set_figure(edit state, item, nothing)
  }
}

// A position outlasts its figures if it remembers a rejection, which would hold the next report's
// line. Without that it's blank, and isn't stored.
fn forget_rejections(edit state: State, id: ReportId) {
  claim every item: Item {
    if item.0 == id {
      is_forgotten(old state, state, item)
    } else {
      identical(state.positions.row(item), (old state).positions.row(item))
    }
  }

  items = state.positions.all().under(id).keys()
  for done, item in items {
    invariant every other: Item {
      if items[..done].has(other) {
        is_forgotten(old state, state, other)
      } else {
        identical(state.positions.row(other), (old state).positions.row(other))
      }
    }

    var position = state.positions.get(item) else panic("the walk has only stored positions")
    position.forget_rejection()
    state.save_position(item, position)
  }
}

// The position keeps its amounts, and is removed if it has none.
spec fn is_forgotten(before: State, after: State, item: Item) -> Bool {
  after.booked(item) == before.booked(item)
    and accepted_for(after, item) == accepted_for(before, item)
    and sealed_for(after, item) == sealed_for(before, item)
    and (after.positions.row(item) is none)
      == (before.booked(item) == nothing
        and accepted_for(before, item) == nothing
        and sealed_for(before, item) == nothing)
}
