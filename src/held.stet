// HELD and RELEASE: list the lines that wait aside, and free a rejected one. A line waits because
// its report is stopped, its track is unrecognized or the accountants rejected it.
import ./amounts { Amount }
import ./invariants { is_sound, leaves_sent_alone, leaves_stops_alone, status_of }
import ./names { Item, Reason }
import ./refusals { Refusal }
import ./state { State, held_queue }

pub const page_size = 1_000

pub type Cause = stopped | unmatched | rejected(Reason)
pub data HeldLine { item: Item, amount: Amount, cause: Cause }

// Returns the next page of held lines, oldest month first.
pub fn page(state: State, after: Item?, size: Size = page_size) -> List<HeldLine> {
  claim result.size <= size and every line in result { is_held(state, line) }

  // A first page that isn't full has every held line.
  claim if result.size < size and after is none {
    every item: Item {
      if status_of(state, item) is :stopped | :unmatched | :rejected(_) {
        any line in result { line.item == item }
      }
    }
  }

  var walk = state.positions.all_with_key(it => it.queue, held_queue)
  if after is some(last) { walk = walk.after(last) }
  items = walk.limit(size).keys()
  items.map(item => {
    position = state.positions.get(item) else panic("the index has only stored positions")
    cause: Cause = match position.status() {
      :stopped => :stopped
      :unmatched => :unmatched
      :rejected(reason) => :rejected(reason)
      :pending | :up_to_date => panic("the index has only held positions")
    }

    HeldLine { item, amount: position.unsent, cause }
  })
}

spec fn is_held(state: State, line: HeldLine) -> Bool {
  state.positions.row(line.item)?.unsent == line.amount and match line.cause {
    :stopped => status_of(state, line.item) is :stopped
    :unmatched => status_of(state, line.item) is :unmatched
    :rejected(reason) => status_of(state, line.item) == :rejected(reason)
  }
}

// Offers a rejected line to the accountants again, once its report is clear.
pub fn release(edit state: State, item: Item) fails Refusal {
  claim if is_sound(old state) { is_sound(state) }
  claim leaves_sent_alone(old state, state) and leaves_stops_alone(old state, state)
  claim succeeds == (status_of(old state, item) is :rejected(_))
  claim if succeeds {
    status_of(state, item) == (old state).positions.row(item)?.free_status()
  } else {
    identical(state, old state)
  }

  claim state.positions.differs_only_at(old state.positions, item)
  claim identical(state.figures, old state.figures)

  var position = state.positions.get(item) else fail Refusal.not_rejected
  if not position.release() { fail Refusal.not_rejected }
  state.positions.put(item, position)
}
