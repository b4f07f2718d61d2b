// Hands batches to the accounting client, and records its answers.
import ./amounts { Amount, ControlTotals, nothing }
import ./batches { Acknowledgment, Batch, BatchId, Line }
import ./names { Item }
import ./refusals { Refusal }
import ./state { State }

// Returns the batch that's waiting to be acknowledged, or else seals one from the oldest months'
// pending lines. Returns none if there aren't any.
//
// Only one batch is out at a time. Otherwise a correction could be accepted in one batch while the
// line that it corrects was rejected in another.
pub fn collect(edit state: State, max_lines: Size = batches.max_lines) -> BatchId? {
  claim if (old state).open_batch() is some(open) { result == open and identical(state, old state) }

  // Each new line takes the accountants from what they've accepted to exactly what's reported.
  claim if (old state).open_batch() is none and result is some(id) {
    state.batches.row(id) is some(batch)
      and every line in batch.lines { is_sealed_from(line, old state) }
  }

  if state.open_batch() is some(id) { return id }

  items = state.positions.all_with_key(it => it.queue, "pending").limit(max_lines).keys()
  if items.is_empty() { return none }

  var lines = List<Line>()
  for item in items {
    invariant every line in lines { is_sealed_from(line, old state) }

    var position = state.positions.get(item) else panic("the index has only stored positions")
    lines.push(Line { item, amount: position.seal() })
    state.positions.put(item, position)
  }

  id: BatchId = state.batches.size() + 1
  state.batches.insert(id, Batch(lines))
  id
}

spec fn is_sealed_from(line: Line, before: State) -> Bool {
  before.positions.row(line.item) is some(position)
    and position.is_recognized
    and position.accepted.plays + line.amount.plays == position.reported.plays
    and position.accepted.cents + line.amount.cents == position.reported.cents
}

// Returns the totals of the lines that were accepted. A client that missed the reply can send the
// same acknowledgment again.
pub fn acknowledge(edit state: State, id: BatchId, acknowledgment: Acknowledgment) -> ControlTotals
    fails Refusal {
  claim if fails { identical(state, old state) }

  // The reply has the count and the totals of the lines that the stored acknowledgment accepts.
  claim if succeeds {
    state.acknowledgments.row(id) == acknowledgment
      and state.batches.row(id) is some(sealed)
      and acknowledgment.comes_to(sealed.lines, result)
  }

  // No line is accepted twice.
  claim if (old state).acknowledgments.has(id) { identical(state, old state) }

  // The first right acknowledgment of a batch is taken, and accepts just the lines that it doesn't
  // reject.
  claim if (old state).batches.row(id) is some(sealed) and not (old state).acknowledgments.has(id) {
    succeeds == acknowledgment.fits(sealed)
      and (fails or every item: Item {
        has_accepted(state, old state, item, sealed.lines, sealed.lines.size, acknowledgment)
      })
  }

  batch = state.batch(id)
  batch.check(acknowledgment)

  if state.acknowledgments.get(id) is some(earlier) {
    if earlier != acknowledgment { fail Refusal.acknowledged }
  } else {
    state.acknowledgments.insert(id, acknowledgment)
    settle(edit state, batch, acknowledgment)
  }

  batch.accepted_totals(acknowledgment)
}

fn settle(edit state: State, batch: Batch, acknowledgment: Acknowledgment) {
  claim every item: Item {
    has_accepted(state, old state, item, batch.lines, batch.lines.size, acknowledgment)
  }

  for index, line in batch.lines {
    invariant every item: Item {
      has_accepted(state, old state, item, batch.lines, index, acknowledgment)
    }

    var position = state.positions.get(line.item) else panic("a sealed line has a position")
    match acknowledgment.rejection(index) {
      some(reason) => position.reject(line.amount, reason)
      none => position.accept(line.amount)
    }

    state.save_position(line.item, position)
  }
}

// What's accepted for the item has grown by its share of the first `count` lines.
spec fn has_accepted(
  after: State,
  before: State,
  item: Item,
  lines: [Line],
  count: Int,
  acknowledgment: Acknowledgment,
) -> Bool {
  (earlier, later) = (accepted_for(before, item), accepted_for(after, item))
  later.plays - earlier.plays
      == range_list(0, count).sum(i => taken(lines, i, item, acknowledgment).plays)
    and later.cents - earlier.cents
      == range_list(0, count).sum(i => taken(lines, i, item, acknowledgment).cents)
}

spec fn taken(lines: [Line], index: Int, item: Item, acknowledgment: Acknowledgment) -> Amount {
  if lines.get(index)?.item == item { acknowledgment.taken(lines, index) } else { nothing }
}

spec fn accepted_for(state: State, item: Item) -> Amount {
  state.positions.row(item)?.accepted else nothing
}
