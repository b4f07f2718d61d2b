// COLLECT and ACK: hand batches to the accounting client, and record its answers.
import ./amounts { ControlTotals, nothing }
import ./batches { Acknowledgment, Batch, BatchId, Line }
import ./invariants {
  accepted_for, accepted_from, accepted_was_acknowledged, catalog_decides, has_sealed_just,
  history_stays, is_known, is_sound, is_stopped, leaves_stops_alone, stops_decide, one_batch_is_out,
  sealed_for, sealed_is_in_open_batch, status_of,
}
import ./names { Item }
import ./refusals { Refusal }
import ./state { State, pending_queue }

// Returns the batch that's waiting to be acknowledged, or else seals one from the oldest months'
// pending lines. Returns none if there aren't any.
//
// Only one batch is out at a time. Otherwise a correction could be accepted in one batch while the
// line that it corrects was rejected in another.
pub inline fn collect(edit state: State, max_lines: Size = batches.max_lines) -> BatchId? {
  claim if is_sound(old state) { is_sound(state) }
  claim identical(state.figures, old state.figures) and leaves_stops_alone(old state, state)
  claim if (old state).open_batch() is some(open) { result == open and identical(state, old state) }

  // Each new line takes the accountants from what they've accepted to exactly what's reported.
  claim if (old state).open_batch() is none and result is some(id) {
    state.batches.row(id) is some(batch)
      and every line in batch.lines { is_sealed_from(line, old state) }
  }

  // No line is for an unrecognized track, or from a stopped report.
  claim if is_sound(old state) and (old state).open_batch() is none and result is some(id) {
    state.batches.row(id) is some(batch) and every line in batch.lines {
      is_known(state, line.item.1) and not is_stopped(state, line.item.0)
    }
  }

  // There's a batch whenever a line is pending, and one that isn't full takes every such line.
  claim if (old state).open_batch() is none and max_lines > 0 {
    (result is none) == every item: Item { status_of(old state, item) is not :pending }
  }

  claim if (old state).open_batch() is none and result is some(id) {
    state.batches.row(id) is some(batch)
      and 1 <= batch.lines.size <= max_lines
      and every item: Item {
        if any line in batch.lines { line.item == item } {
          status_of(old state, item) is :pending
        } else {
          state.positions.row(item) == (old state).positions.row(item)
            and (batch.lines.size == max_lines or status_of(state, item) is not :pending)
        }
      }
  }

  claim if result is none { identical(state, old state) }

  if state.open_batch() is some(id) { return id }

  items = state.positions.all_with_key(it => it.queue, pending_queue).limit(max_lines).keys()
  prove every item in items { status_of(state, item) is :pending }
  prove if items.size < max_lines {
    every item: Item { items.has(item) or status_of(state, item) is not :pending }
  }

  if items.is_empty() { return none }

  var lines = List<Line>()
  for done, item in items {
    invariant every line in lines { is_sealed_from(line, old state) }
    invariant lines.size == done and every i in 0..done { lines[i].item == items[i] }
    invariant every other: Item {
      items[..done].has(other) or state.positions.row(other) == (old state).positions.row(other)
    }

    invariant if is_sound(old state) { has_sealed_just(state, lines) }
    invariant every other: Item {
      accepted_for(state, other) == accepted_for(old state, other)
        and state.booked(other) == (old state).booked(other)
    }

    invariant if is_sound(old state) { catalog_decides(state) and stops_decide(state) }

    var position = state.positions.get(item) else panic("the index has only stored positions")
    lines.push(Line { item, amount: position.seal() })
    state.positions.put(item, position)
  }

  id: BatchId = state.batches.size() + 1
  state.batches.insert(id, Batch(lines))
  prove if is_sound(old state) { one_batch_is_out(state) }
  proof history_stays(old state, state, id - 1)
  id
}

spec fn is_sealed_from(line: Line, before: State) -> Bool {
  before.positions.row(line.item) is some(position)
    and position.is_recognized
    and not position.is_stopped
    and position.accepted.plays + line.amount.plays == position.reported.plays
    and position.accepted.cents + line.amount.cents == position.reported.cents
}

// Returns the totals of the lines that were accepted. A client that missed the reply can send the
// same acknowledgment again.
pub inline fn acknowledge(
  edit state: State,
  id: BatchId,
  acknowledgment: Acknowledgment,
) -> ControlTotals fails Refusal {
  claim if is_sound(old state) { is_sound(state) }
  claim identical(state.figures, old state.figures) and leaves_stops_alone(old state, state)
  claim if fails { identical(state, old state) }

  // The reply has the count and the totals of the lines that the stored acknowledgment accepts.
  claim if succeeds {
    state.acknowledgments.row(id) == acknowledgment
      and state.batches.row(id) is some(sealed)
      and acknowledgment.comes_to(sealed.lines, result)
  }

  // No line is accepted twice.
  claim if (old state).acknowledgments.has(id) { identical(state, old state) }

  // The first right acknowledgment of a batch is taken, and accepts just the lines that it doesn't
  // reject.
  claim if (old state).batches.row(id) is some(sealed) and not (old state).acknowledgments.has(id) {
    succeeds == acknowledgment.fits(sealed)
      and (fails or every item: Item {
        has_accepted(state, old state, item, sealed.lines, sealed.lines.size, acknowledgment)
      })
  }

  batch = state.batch(id)
  batch.check(acknowledgment)

  if state.acknowledgments.get(id) is some(earlier) {
    if earlier != acknowledgment { fail Refusal.acknowledged }
  } else {
    state.acknowledgments.insert(id, acknowledgment)
    settle(edit state, batch, acknowledgment)
    prove if is_sound(old state) { one_batch_is_out(state) }
    prove if is_sound(old state) { sealed_is_in_open_batch(state) }
    proof history_stays(old state, state, id - 1)
    prove if is_sound(old state) { accepted_was_acknowledged(state) }
  }

  batch.accepted_totals(acknowledgment)
}

inline fn settle(edit state: State, batch: Batch, acknowledgment: Acknowledgment) {
  claim every item: Item {
    has_accepted(state, old state, item, batch.lines, batch.lines.size, acknowledgment)
  }

  claim every item: Item { state.booked(item) == (old state).booked(item) }
  claim if catalog_decides(old state) { catalog_decides(state) }
  claim if stops_decide(old state) { stops_decide(state) }
  claim if has_sealed_just(old state, batch.lines) {
    every item: Item { sealed_for(state, item) == nothing }
  }

  for index, line in batch.lines {
    invariant every item: Item { state.booked(item) == (old state).booked(item) }
    invariant if catalog_decides(old state) { catalog_decides(state) }
    invariant if stops_decide(old state) { stops_decide(state) }
    invariant every item: Item {
      sealed_for(state, item)
        == if any i in 0..index { batch.lines[i].item == item } {
          nothing
        } else {
          sealed_for(old state, item)
        }
    }

    invariant every item: Item {
      has_accepted(state, old state, item, batch.lines, index, acknowledgment)
    }

    prove if has_sealed_just(old state, batch.lines) {
      sealed_for(state, line.item) == line.amount and line.amount != nothing
    }

    var position = state.positions.get(line.item) else panic("a sealed line has a position")
    match acknowledgment.rejection(index) {
      some(reason) => position.reject(line.amount, reason)
      none => position.accept(line.amount)
    }

    state.save_position(line.item, position)
  }
}

// What's accepted for the item has grown by its share of the first `count` lines.
spec fn has_accepted(
  after: State,
  before: State,
  item: Item,
  lines: [Line],
  count: Int,
  acknowledgment: Acknowledgment,
) -> Bool {
  (earlier, later) = (accepted_for(before, item), accepted_for(after, item))
  added = accepted_from(lines, count, acknowledgment, item)
  later.plays - earlier.plays == added.plays and later.cents - earlier.cents == added.cents
}

// ## The feed can't get stuck
// If COLLECT or ACK panicked, it would panic again on every retry. Nothing calls these two
// functions, which prove that neither does. They leave out an overflow, which the limits in
// reports.stet are there to prevent, and the store's checks on itself. They can only see into the
// functions above that are `inline`.

pub fn collect_from_sound_books(edit state: State) -> BatchId? {
  proved require is_sound(state)
  claim never panics except [
    prelude.Slice.sum,
    store.panic_row_is_left_out,
    store.panic_index_is_not_built,
    store.RawIndexes.check_has_all_entries,
    store.panic_too_many_rows,
    store.panic_key_has_wrong_type,
  ]

  collect(edit state)
}

pub fn acknowledge_in_sound_books(
  edit state: State,
  id: BatchId,
  acknowledgment: Acknowledgment,
) -> ControlTotals fails Refusal {
  proved require is_sound(state)
  claim never panics except [amounts.Amount.plus, prelude.Slice.sum, store.panic_key_has_wrong_type]

  acknowledge(edit state, id, acknowledgment)
}
