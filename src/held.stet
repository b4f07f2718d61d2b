// The lines that wait aside, because their track is unrecognized or the accountants rejected them.
import ./amounts { Amount }
import ./invariants { is_sound, leaves_sent_alone }
import ./names { Item, Reason }
import ./refusals { Refusal }
import ./state { State }

pub const page_size = 1_000

pub type Cause = unmatched | rejected(Reason)
pub data HeldLine { item: Item, amount: Amount, cause: Cause }

// Returns the next page of held lines, oldest month first.
pub fn page(state: State, after: Item?, size: Size = page_size) -> List<HeldLine> {
  var walk = state.positions.all_with_key(it => it.queue, "held")
  if after is some(last) { walk = walk.after(last) }
  walk.limit(size).map(row => {
    position = row.value()
    cause: Cause = match position.status() {
      :unmatched => :unmatched
      :rejected(reason) => :rejected(reason)
      :pending | :up_to_date => panic("the index has only held positions")
    }

    HeldLine { item: row.key(), amount: position.unsent, cause }
  })
}

// Offers a rejected line to the accountants again.
pub fn release(edit state: State, item: Item) fails Refusal {
  claim if is_sound(old state) { is_sound(state) }
  claim leaves_sent_alone(old state, state)

  var position = state.positions.get(item) else fail Refusal.not_rejected
  if not position.release() { fail Refusal.not_rejected }
  state.positions.put(item, position)
}
