// Hands batches to the accounting client.
import ./batches { Batch, BatchId, Line }
import ./state { State }

// Returns the batch that's waiting to be acknowledged, or else seals one from the oldest months'
// pending lines. Returns none if there aren't any.
//
// Only one batch is out at a time. Otherwise a correction could be accepted in one batch while the
// line that it corrects was rejected in another.
pub fn collect(edit state: State, max_lines: Size = batches.max_lines) -> BatchId? {
  if state.open_batch() is some(id) { return id }

  items = state.positions.all_with_key(it => it.queue, "pending").limit(max_lines).keys()
  if items.is_empty() { return none }

  var lines = List<Line>()
  for item in items {
    var position = state.positions.get(item) else panic("the index has only stored positions")
    lines.push(Line { item, amount: position.seal() })
    state.positions.put(item, position)
  }

  id: BatchId = state.batches.size() + 1
  state.batches.insert(id, Batch(lines))
  id
}
