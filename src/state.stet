// The stored data, and the rules that every change to it has to follow.
import server/saved_state
import server/store
import ./amounts { Amount, nothing }
import ./batches { Acknowledgment, Batch, BatchId }
import ./invariants
import ./names { Item, ReportId, Service, TrackId, TrackName }
import ./positions { Position }
import ./refusals { Refusal }
import ./reports { Fingerprint, Revision }

// ## Tables

// These two rows are empty because their tables are used as sets. All that's known of a track is
// its id, and of a withdrawal its fingerprint, and those are the keys.
pub data Track {}
pub data Withdrawal {}

pub data Match { track: TrackId }

// In cents. Any number of revisions may add to it, so an Int isn't enough.
pub type Movement = i128 where it >= 0

pub data Latest { revision: Revision, movement: Movement = 0, is_stopped: Bool = false }

// How many cents of movement a service's report may have before it's stopped.
pub type Limit = Int where it >= 0

// A figure from one of the latest reports. Its key has the report's name for the track, and the key
// of the position that it counts toward has the track which that name stands for.
pub data Figure { amount: Amount, position: Item }

pub data FigureIndexes { name: store.Index<(Service, TrackName)> }

pub FigureIndexes is store.Indexes<Item, Figure> {
  fn add_keys(edit self, item: Item, _figure: Figure) {
    (report, name, _) = item
    @name.add((report.service, name))
  }
}

// The keys of the `queue` index, by which COLLECT and HELD each find just their own lines. They're
// texts because a variant can't be a key.
pub const pending_queue: Str = "pending"
pub const held_queue: Str = "held"

pub data PositionIndexes { queue: store.Index<Text>, unmatched: store.Index<TrackName> }

pub PositionIndexes is store.Indexes<Item, Position> {
  fn add_keys(edit self, item: Item, position: Position) {
    (_, track, _) = item
    if not position.is_recognized { @unmatched.add(track) }

    match position.status() {
      :pending => @queue.add(pending_queue)
      :stopped | :unmatched | :rejected(_) => @queue.add(held_queue)
      :up_to_date => {}
    }
  }
}

pub type State {
  pub catalog: store.Table<TrackId, Track> = store.Table(),
  pub matches: store.Table<(Service, TrackName), Match> = store.Table(),
  pub reports: store.Table<ReportId, Latest> = store.Table(),
  pub figures: store.Table<Item, Figure, store.InMemory, FigureIndexes> = store.Table(),
  pub positions: store.Table<Item, Position, store.InMemory, PositionIndexes> = store.Table(),
  pub batches: store.Table<BatchId, Batch> = store.Table(),
  pub acknowledgments: store.Table<BatchId, Acknowledgment> = store.Table(),
  pub limits: store.Table<Service, Limit> = store.Table(),
  pub withdrawals: store.Table<Fingerprint, Withdrawal> = store.Table(),
}

pub State is store.Tables

pub const database = saved_state.Database<State>.new()

// ## Reading and saving rows

// What the latest report gives for an item.
pub fn State.reported(self, item: Item) -> Amount { @figures.get(item)?.amount else nothing }

// A name that has no match stands for itself, whether or not it's in the catalog.
pub fn State.track_for(self, service: Service, name: TrackName) -> TrackName {
  if @matches.get((service, name)) is some(found) { found.track } else { name }
}

// The key of the position that an item's figure counts toward.
pub fn State.position_key(self, item: Item) -> Item {
  (report, name, territory) = item
  (report, @track_for(report.service, name), territory)
}

pub fn State.is_in_catalog(self, name: TrackName) -> Bool {
  TrackId.of(name) is some(id) and @catalog.has(id)
}

pub fn State.is_stopped(self, id: ReportId) -> Bool { @reports.get(id)?.is_stopped else false }

pub fn State.save_position(edit self, item: Item, take position: Position) {
  if position.is_blank() { @positions.remove(item) } else { @positions.put(item, position) }
}

// The batch that's waiting to be acknowledged.
pub fn State.open_batch(self) -> BatchId? {
  claim if invariants.one_batch_is_out(self) {
    every id: BatchId {
      (result == id) == (@batches.has(id) and not @acknowledgments.has(id))
    }
  }

  last = try BatchId.of(@batches.size())
  if @acknowledgments.has(last) { none } else { last }
}

pub fn State.batch(self, id: BatchId) -> Batch fails Refusal {
  @batches.get(id) else fail Refusal.no_such_batch
}

// ## Rules

pub State is saved_state.Stored {
  // This runs after every change, and nothing is saved if a rule is broken. The rules are also
  // proved for every command, which only works if their `proved require` lines stay in here.
  fn rules(before: State, after: State, edit tx: saved_state.Tx) {
    // `keeps_rule` checks a rule, and has it proved just as it's written, whatever rows are stored.
    kept_tracks = tx.keeps_rule("a track stays in the catalog", tracks_stay(before, after))
    proved require kept_tracks

    kept_revisions =
      tx.keeps_rule("only a withdrawal takes a revision back", revisions_rise(before, after))
    proved require kept_revisions

    kept_withdrawals =
      tx.keeps_rule("a withdrawal is never forgotten", withdrawals_stay(before, after))
    proved require kept_withdrawals

    kept_stops = tx.keeps_rule(
      "only an approval undoes a stop, or a remaining report's movement",
      stops_stay(before, after),
    )
    proved require kept_stops

    kept_batches = tx.keeps_rule("a sealed batch never changes", batches_stay(before, after))
    proved require kept_batches

    kept_acknowledgments =
      tx.keeps_rule("an acknowledgment never changes", acknowledgments_stay(before, after))
    proved require kept_acknowledgments

    kept_totals = tx.keeps_rule(
      "an acknowledgment has its batch's totals",
      acknowledgments_have_right_totals(before, after),
    )
    proved require kept_totals

    // `guard_rule` only checks a rule. These three need proofs of their own, which follow.
    tracks_are_known = new_batches_have_known_tracks(before, after)
    tx.guard_rule("a batch has only tracks from the catalog", tracks_are_known)

    reports_are_clear = new_batches_have_clear_reports(before, after)
    tx.guard_rule("a new batch has no line of a stopped report", reports_are_clear)

    books_balance = positions_match_figures(before, after, amount => amount.plays)
      and positions_match_figures(before, after, amount => amount.cents)
    tx.guard_rule("accepted, pending and held lines equal the latest reports", books_balance)

    if not tx.skips_proof {
      // COLLECT goes by what the positions say of their tracks and reports, so the first two only
      // follow if the books are sound. Every change has to keep them so.
      proved require if invariants.is_sound(before) { invariants.is_sound(after) }
      proved require if invariants.is_sound(before) { tracks_are_known }
      proved require if invariants.is_sound(before) { reports_are_clear }

      // `books_balance` uses the store's `Table.totals_match`, which the prover can't follow
      // through a loop if the key's type has a `where`. So this states the same rule again.
      proved require stays_balanced(before, after)
    }
  }
}

inline fn tracks_stay(before: State, after: State) -> Bool {
  after.catalog.all_old_rows(before.catalog, _ => false)
}

// Otherwise a late copy of an earlier revision could undo a correction.
inline fn revisions_rise(before: State, after: State) -> Bool {
  after.reports.all_changes(before.reports, (id, earlier, later) => {
    (earlier?.revision else 0) <= (later?.revision else 0) or after.is_gone(id)
  })
}

// Whether the books have neither a revision nor a figure of the report, as after a withdrawal.
fn State.is_gone(self, id: ReportId) -> Bool {
  not @reports.has(id) and @figures.count_under(id) == 0
}

inline fn withdrawals_stay(before: State, after: State) -> Bool {
  after.withdrawals.all_old_rows(before.withdrawals, _ => false)
}

// Otherwise a revision could clear itself, or wipe out the movement that came before it.
inline fn stops_stay(before: State, after: State) -> Bool {
  after.reports.all_changes(before.reports, (_, earlier, later) => {
    earlier is not some(was) or may_follow(was, later)
  })
}

fn may_follow(earlier: Latest, next: Latest?) -> Bool {
  later = next else return not earlier.is_stopped
  if earlier.is_stopped and not later.is_stopped {
    later.revision == earlier.revision and later.movement == 0
  } else {
    later.movement >= earlier.movement
  }
}

inline fn batches_stay(before: State, after: State) -> Bool {
  after.batches.all_old_rows(before.batches, _ => false)
}

inline fn acknowledgments_stay(before: State, after: State) -> Bool {
  after.acknowledgments.all_old_rows(before.acknowledgments, _ => false)
}

inline fn acknowledgments_have_right_totals(before: State, after: State) -> Bool {
  after.acknowledgments.all_changes(before.acknowledgments, (id, _, added) => {
    added is none or after.batches.get(id)?.totals == added?.totals
  })
}

inline fn new_batches_have_known_tracks(before: State, after: State) -> Bool {
  after.batches.all_changes(before.batches, (_, _, added) => {
    added is not some(batch) or batch.lines.all(line => after.is_in_catalog(line.item.1))
  })
}

inline fn new_batches_have_clear_reports(before: State, after: State) -> Bool {
  after.batches.all_changes(before.batches, (_, _, added) => {
    added is not some(batch) or batch.lines.all(line => {
      not before.is_stopped(line.item.0) and not after.is_stopped(line.item.0)
    })
  })
}

inline fn positions_match_figures(
  before: State,
  after: State,
  number: readonly fn(Amount) -> Int,
) -> Bool {
  after.figures.totals_match(
    before.figures,
    key: figure => figure.position,
    amount: figure => number(figure.amount),
    totals: after.positions,
    totals_before: before.positions,
    total: position => number(position.reported),
  )
}

// Each position moves by exactly as much as the figures that count toward it.
pub spec fn stays_balanced(before: State, after: State) -> Bool {
  every key: Item {
    after.figures.sum_change(before.figures, figure => figure.share(key).plays)
        == after.booked(key).plays - before.booked(key).plays
      and after.figures.sum_change(before.figures, figure => figure.share(key).cents)
        == after.booked(key).cents - before.booked(key).cents
  }
}

pub fn Figure.share(self, key: Item) -> Amount {
  if @position == key { @amount } else { nothing }
}

pub spec fn State.booked(self, key: Item) -> Amount { @positions.row(key)?.reported else nothing }
