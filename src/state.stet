// The stored data, and the rules that every change to it has to follow.
import server/saved_state
import server/store
import ./amounts { Amount, nothing }
import ./batches { Acknowledgment, Batch, BatchId }
import ./invariants
import ./names { Item, ReportId, Service, TrackId, TrackName }
import ./positions { Position }
import ./refusals { Refusal }
import ./reports { Fingerprint, Revision }

pub data Track {}
pub data Match { track: TrackId }
pub data Withdrawal {}

// In cents. Any number of revisions may add to it, so an Int isn't enough.
pub type Movement = i128 where it >= 0

pub data Latest { revision: Revision, movement: Movement = 0, is_stopped: Bool = false }

// How many cents of movement a service's report may have before it's stopped.
pub type Limit = Int where it >= 0

// A figure from one of the latest reports. Its key has the report's name for the track, and the key
// of the position that it counts toward has the track which that name stands for.
pub data Figure { amount: Amount, position: Item }

pub data FigureIndexes { name: store.Index<(Service, TrackName)> }

pub FigureIndexes is store.Indexes<Item, Figure> {
  fn add_keys(edit self, item: Item, _figure: Figure) {
    (report, name, _) = item
    @name.add((report.service, name))
  }
}

pub data PositionIndexes { queue: store.Index<Text>, unmatched: store.Index<TrackName> }

pub PositionIndexes is store.Indexes<Item, Position> {
  fn add_keys(edit self, item: Item, position: Position) {
    (_, track, _) = item
    if not position.is_recognized { @unmatched.add(track) }

    match position.status() {
      :pending => @queue.add("pending")
      :stopped | :unmatched | :rejected(_) => @queue.add("held")
      :up_to_date => {}
    }
  }
}

pub type State {
  pub catalog: store.Table<TrackId, Track> = store.Table(),
  pub matches: store.Table<(Service, TrackName), Match> = store.Table(),
  pub reports: store.Table<ReportId, Latest> = store.Table(),
  pub figures: store.Table<Item, Figure, store.InMemory, FigureIndexes> = store.Table(),
  pub positions: store.Table<Item, Position, store.InMemory, PositionIndexes> = store.Table(),
  pub batches: store.Table<BatchId, Batch> = store.Table(),
  pub acknowledgments: store.Table<BatchId, Acknowledgment> = store.Table(),
  pub limits: store.Table<Service, Limit> = store.Table(),
  pub withdrawals: store.Table<Fingerprint, Withdrawal> = store.Table(),
}

pub State is store.Tables

pub const database = saved_state.Database<State>.new()

pub State is saved_state.Stored {
  // This runs after every change, and nothing is saved if a rule is broken.
  fn rules(before: State, after: State, edit tx: saved_state.Tx) {
    tracks_stay = after.catalog.all_old_rows(before.catalog, _ => false)
    kept_tracks_stay = tx.keeps_rule("a track stays in the catalog", tracks_stay)
    proved require kept_tracks_stay

    // Otherwise a late copy of an earlier revision could undo a correction.
    revisions_rise = after.reports.all_changes(before.reports, (id, earlier, later) => {
      (earlier?.revision else 0) <= (later?.revision else 0) or after.is_gone(id)
    })

    kept_revisions_rise = tx.keeps_rule("only a withdrawal takes a revision back", revisions_rise)
    proved require kept_revisions_rise

    withdrawals_stay = after.withdrawals.all_old_rows(before.withdrawals, _ => false)
    kept_withdrawals_stay = tx.keeps_rule("a withdrawal is never forgotten", withdrawals_stay)
    proved require kept_withdrawals_stay

    // Otherwise a revision could clear itself, or wipe out the movement that came before it.
    stops_stay = after.reports.all_changes(before.reports, (_, earlier, later) => {
      earlier is not some(was) or may_follow(was, later)
    })

    kept_stops_stay =
      tx.keeps_rule("only an approval undoes a stop, or a remaining report's movement", stops_stay)
    proved require kept_stops_stay

    batches_stay = after.batches.all_old_rows(before.batches, _ => false)
    kept_batches_stay = tx.keeps_rule("a sealed batch never changes", batches_stay)
    proved require kept_batches_stay

    tracks_are_known = after.batches.all_changes(before.batches, (_, _, added) => {
      added is not some(batch) or batch.lines.all(line => after.is_in_catalog(line.item.1))
    })

    tx.guard_rule("a batch has only tracks from the catalog", tracks_are_known)

    reports_are_clear = after.batches.all_changes(before.batches, (_, _, added) => {
      added is not some(batch) or batch.lines.all(line => {
        not before.is_stopped(line.item.0) and not after.is_stopped(line.item.0)
      })
    })

    tx.guard_rule("a new batch has no line of a stopped report", reports_are_clear)

    acknowledgments_stay = after.acknowledgments.all_old_rows(before.acknowledgments, _ => false)
    kept_acknowledgments_stay =
      tx.keeps_rule("an acknowledgment never changes", acknowledgments_stay)
    proved require kept_acknowledgments_stay

    totals_match = after.acknowledgments.all_changes(before.acknowledgments, (id, _, added) => {
      added is none or after.batches.get(id)?.totals == added?.totals
    })

    kept_totals_match = tx.keeps_rule("an acknowledgment has its batch's totals", totals_match)
    proved require kept_totals_match

    books_balance = positions_match_figures(before, after, amount => amount.plays)
      and positions_match_figures(before, after, amount => amount.cents)
    tx.guard_rule("accepted, pending and held lines equal the latest reports", books_balance)

    if not tx.skips_proof {
      // `keeps_rule` can't prove `totals_match` through a loop if the key's type has a `where`, so
      // the same rule is stated again for the prover.
      proved require stays_balanced(before, after)

      proved require if invariants.is_sound(before) { invariants.is_sound(after) }
      proved require if invariants.is_sound(before) { tracks_are_known }
      proved require if invariants.is_sound(before) { reports_are_clear }
    }
  }
}

fn may_follow(earlier: Latest, next: Latest?) -> Bool {
  later = next else return not earlier.is_stopped
  if earlier.is_stopped and not later.is_stopped {
    later.revision == earlier.revision and later.movement == 0
  } else {
    later.movement >= earlier.movement
  }
}

inline fn positions_match_figures(
  before: State,
  after: State,
  number: readonly fn(Amount) -> Int,
) -> Bool {
  after.figures.totals_match(
    before.figures,
    key: figure => figure.position,
    amount: figure => number(figure.amount),
    totals: after.positions,
    totals_before: before.positions,
    total: position => number(position.reported),
  )
}

// Each position moves by exactly as much as the figures that count toward it.
pub spec fn stays_balanced(before: State, after: State) -> Bool {
  every key: Item {
    after.figures.sum_change(before.figures, figure => figure.share(key).plays)
        == after.booked(key).plays - before.booked(key).plays
      and after.figures.sum_change(before.figures, figure => figure.share(key).cents)
        == after.booked(key).cents - before.booked(key).cents
  }
}

pub fn Figure.share(self, key: Item) -> Amount {
  if @position == key { @amount } else { nothing }
}

pub spec fn State.booked(self, key: Item) -> Amount { @positions.row(key)?.reported else nothing }

// What the latest report gives for an item.
pub fn State.reported(self, item: Item) -> Amount { @figures.get(item)?.amount else nothing }

// A name that has no match stands for itself, whether or not it's in the catalog.
pub fn State.track_for(self, service: Service, name: TrackName) -> TrackName {
  if @matches.get((service, name)) is some(found) { found.track } else { name }
}

// The key of the position that an item's figure counts toward.
pub fn State.position_key(self, item: Item) -> Item {
  (report, name, territory) = item
  (report, @track_for(report.service, name), territory)
}

pub fn State.is_in_catalog(self, name: TrackName) -> Bool {
  TrackId.of(name) is some(id) and @catalog.has(id)
}

pub fn State.is_stopped(self, id: ReportId) -> Bool { @reports.get(id)?.is_stopped else false }

// Whether the books have neither a revision nor a figure of the report, as after a withdrawal.
fn State.is_gone(self, id: ReportId) -> Bool {
  not @reports.has(id) and @figures.count_under(id) == 0
}

pub fn State.save_position(edit self, item: Item, take position: Position) {
  if position.is_blank() { @positions.remove(item) } else { @positions.put(item, position) }
}

// The batch that's waiting to be acknowledged.
pub fn State.open_batch(self) -> BatchId? {
  claim if invariants.one_batch_is_out(self) {
    every id: BatchId {
      (result == id) == (@batches.has(id) and not @acknowledgments.has(id))
    }
  }

  last = try BatchId.of(@batches.size())
  if @acknowledgments.has(last) { none } else { last }
}

pub fn State.batch(self, id: BatchId) -> Batch fails Refusal {
  @batches.get(id) else fail Refusal.no_such_batch
}
