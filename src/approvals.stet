// APPROVE: clears a stopped report, so that its lines can enter a batch.
import ./invariants { is_sound, is_stopped, status_of }
import ./names { Item }
import ./refusals { Refusal }
import ./reports { Header }
import ./standings { differs_only_in_stop, save_latest, stopped_revision }
import ./state { Latest, State }

// Clears a stopped report, and returns how many of its lines that makes pending.
pub fn approve(edit state: State, header: Header) -> Size fails Refusal {
  spec id = header.id
  claim if is_sound(old state) { is_sound(state) }
  claim succeeds
    == (is_stopped(old state, id) and (old state).reports.row(id)?.revision == header.revision)
  claim if fails { identical(state, old state) }

  // This report is clear with no movement, and the others are left alone.
  claim if succeeds {
    state.reports.row(id) == Latest { revision: header.revision, movement: 0, is_stopped: false }
  }

  claim state.reports.differs_only_at(old state.reports, id)

  // Just its stopped lines become pending.
  claim if succeeds and is_sound(old state) {
    every item: Item {
      was = status_of(old state, item)
      if item.0 == id and was is :stopped {
        status_of(state, item) is :pending
      } else {
        status_of(state, item) == was
      }
    }
  }

  // No amount changes.
  claim every item: Item { differs_only_in_stop(old state, state, item) }
  claim identical(state, State { ..old state, reports: state.reports, positions: state.positions })

  if stopped_revision(state, header.id) != header.revision { fail Refusal.wrong_revision }

  var count: Size = 0
  for row in state.positions.all().under(header.id) {
    if row.read(position => position.status() is :stopped) { count += 1 }
  }

  save_latest(edit state, header.id, Latest {
    revision: header.revision,
    movement: 0,
    is_stopped: false,
  })

  count
}
