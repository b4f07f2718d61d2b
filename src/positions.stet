// Tracks how much of a reported figure has reached the accountants. There's a position for each
// month, service, track and territory.
import server/store
import ./amounts { Amount, nothing }
import ./names { Reason }

// What happens next to the part of a figure that isn't in any batch.
pub type Status = up_to_date | pending | stopped | unmatched | rejected(Reason)

data Rejection { amount: Amount, reason: Reason }

pub type Position {
  pub readonly is_recognized: Bool,
  pub readonly reported: Amount = nothing,  // by the latest report
  pub readonly accepted: Amount = nothing,
  pub readonly sealed: Amount = nothing,  // in the batch that's waiting to be acknowledged
  pub readonly unsent: Amount = nothing,  // pending or held, as `status` says
  rejection: Rejection? = none,           // of the last line that was sealed
  pub readonly is_stopped: Bool = false,  // as its report is, so that the indexes can tell
}
  // Every play and every cent is in exactly one place.
  claim @accepted.plays + @sealed.plays + @unsent.plays == @reported.plays
  claim @accepted.cents + @sealed.cents + @unsent.cents == @reported.cents

  // Nothing reaches the accountants for an unrecognized track.
  claim @is_recognized or (@accepted == nothing and @sealed == nothing)

pub Position is store.Row

pub fn Position.new(is_recognized: Bool, is_stopped: Bool = false) -> Position {
  Position { is_recognized, is_stopped }
}

pub fn Position.status(self) -> Status {
  claim (result is :up_to_date) == (@unsent == nothing)
  claim (result is :unmatched) == (@unsent != nothing and not @is_recognized)
  claim if @is_stopped { result is not :pending } else { result is not :stopped }

  if @unsent == nothing { return :up_to_date }
  if not @is_recognized { return :unmatched }

  // A rejection holds just the amount that was rejected, so a corrected one is offered again.
  if @rejection is some(last) and last.amount == @unsent { return :rejected(last.reason) }
  if @is_stopped { :stopped } else { :pending }
}

// The status of a line that nothing but its report could hold back.
pub spec fn Position.free_status(self) -> Status {
  if @is_stopped { :stopped } else { :pending }
}

// True if it has nothing worth storing.
pub fn Position.is_blank(self) -> Bool { self == Position(@is_recognized, @is_stopped) }

// Queues a change in what's reported. It's netted against whatever is still unsent.
pub fn Position.adjust(edit self, change: Amount) {
  claim @reported == (old @reported).plus(change)
  claim @accepted == old @accepted and @sealed == old @sealed

  // A correction to a rejected line isn't held back with it.
  claim if old @status() is :rejected(_) and change != nothing {
    @status() == @free_status() or @status() is :up_to_date
  }

  @reported = @reported.plus(change)
  @unsent = @unsent.plus(change)
}

pub fn Position.recognize(edit self) { @is_recognized = true }

pub fn Position.forget_rejection(edit self) { @rejection = none }

pub fn Position.set_stopped(edit self, is_stopped: Bool) { @is_stopped = is_stopped }

pub spec fn Position.differs_only_in_stop(self, other: Position) -> Bool {
  @is_recognized == other.is_recognized
    and @reported == other.reported
    and @accepted == other.accepted
    and @sealed == other.sealed
    and @unsent == other.unsent
    and @rejection == other.rejection
}

// Returns the amount for a batch's line.
pub fn Position.seal(edit self) -> Amount {
  require @status() is :pending
  require @sealed == nothing  // An earlier line that's still out might yet be rejected.

  // The line takes the accountants from what they've accepted to exactly what's reported.
  claim @accepted.plus(result) == old @reported and result != nothing
  claim @accepted == old @accepted and @sealed == result and @unsent == nothing

  @sealed = replace(edit @unsent, nothing)
  @rejection = none
  @sealed
}

pub fn Position.accept(edit self, amount: Amount) {
  require amount == @sealed
  claim @accepted == (old @accepted).plus(amount) and @sealed == nothing and @unsent == old @unsent

  @accepted = @accepted.plus(amount)
  @sealed = nothing
}

pub fn Position.reject(edit self, amount: Amount, reason: Reason) {
  require amount == @sealed
  claim @unsent == (old @unsent).plus(amount) and @sealed == nothing and @accepted == old @accepted

  // It isn't offered again, unless a correction came while its batch was out.
  claim if old @unsent == nothing { @status() is not :pending }
  claim if amount != nothing { (@status() == :rejected(reason)) == (old @unsent == nothing) }

  @unsent = @unsent.plus(amount)
  @sealed = nothing
  @rejection = Rejection { amount, reason }
}

// Lets a rejected amount into a later batch. Returns false if there isn't one.
pub fn Position.release(edit self) -> Bool {
  claim result == (old @status() is :rejected(_))
  claim if result { @status() == @free_status() } else { self == old self }
  claim @accepted == old @accepted and @sealed == old @sealed and @unsent == old @unsent

  if @status() is not :rejected(_) { return false }
  @rejection = none
  true
}
