// Hands batches to the accounting client, and records its answers.
import ./amounts { ControlTotals }
import ./batches { Acknowledgment, Batch, BatchId, Line }
import ./refusals { Refusal }
import ./state { State }

// Returns the batch that's waiting to be acknowledged, or else seals one from the oldest months'
// pending lines. Returns none if there aren't any.
//
// Only one batch is out at a time. Otherwise a correction could be accepted in one batch while the
// line that it corrects was rejected in another.
pub fn collect(edit state: State, max_lines: Size = batches.max_lines) -> BatchId? {
  if state.open_batch() is some(id) { return id }

  items = state.positions.all_with_key(it => it.queue, "pending").limit(max_lines).keys()
  if items.is_empty() { return none }

  var lines = List<Line>()
  for item in items {
    var position = state.positions.get(item) else panic("the index has only stored positions")
    lines.push(Line { item, amount: position.seal() })
    state.positions.put(item, position)
  }

  id: BatchId = state.batches.size() + 1
  state.batches.insert(id, Batch(lines))
  id
}

// Returns the totals of the lines that were accepted. A client that missed the reply can send the
// same acknowledgment again.
pub fn acknowledge(edit state: State, id: BatchId, acknowledgment: Acknowledgment) -> ControlTotals
    fails Refusal {
  batch = state.batch(id)
  batch.check(acknowledgment)

  if state.acknowledgments.get(id) is some(earlier) {
    if earlier != acknowledgment { fail Refusal.acknowledged }
  } else {
    state.acknowledgments.insert(id, acknowledgment)
    settle(edit state, batch, acknowledgment)
  }

  batch.accepted_totals(acknowledgment)
}

fn settle(edit state: State, batch: Batch, acknowledgment: Acknowledgment) {
  for index, line in batch.lines {
    var position = state.positions.get(line.item) else panic("a sealed line has a position")
    match acknowledgment.rejection(index) {
      some(reason) => position.reject(line.amount, reason)
      none => position.accept(line.amount)
    }

    state.save_position(line.item, position)
  }
}
