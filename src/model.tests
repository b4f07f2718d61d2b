// Compares the server with a slow model, written from SPEC.md, README.md and NOTES.md. It keeps
// no queue. It has just the latest reports and what the accountants have booked, and subtracts.
import sim
import ./accounting
import ./amounts { Amount, ControlTotals, WideAmount, WideTotals, nothing }
import ./approvals
import ./batches { Acknowledgment }
import ./catalog
import ./held { HeldLine }
import ./helpers { is_allowed }
import ./intake
import ./limits
import ./names { Item, Reason, ReportId, Service, Territory, TrackId, TrackName }
import ./preview { Preview, TrackTotals }
import ./replies
import ./report_list
import ./reports { Header, Line, Report }
import ./state { Latest, Limit, State }
import ./summary { Summary }
import ./withdrawals

// The world is small, so that steps often meet the same line.
const report_ids = [
  ReportId { month: "2026-10", service: "wave" },
  ReportId { month: "2026-11", service: "tide" },
  ReportId { month: "2026-11", service: "wave" },
]

const track_ids: List<TrackId> = ["A", "B"]
const track_names: List<TrackName> = ["A", "B", "Song"]
const territories: List<Territory> = ["DE", "US"]
const reasons: List<Reason> = ["disputed", "no contract"]
const limit_choices: List<Limit?> = [none, 0, 1, 3]
const batch_size = 3
const page_size = 2

type Entry = (Item, Amount)

type Model {
  catalog: Set<TrackName> = Set(),
  matches: Map<(Service, TrackName), TrackName> = Map(),
  latest: Map<ReportId, (Int, List<Line>)> = Map(),
  batches: List<List<Entry>> = [],
  open: List<Entry> = [],
  booked: List<Entry> = [],
  rejected: Map<Item, (Amount, Reason)> = Map(),
  limits: Map<Service, Int> = Map(),
  movements: Map<ReportId, Int> = Map(),
  stopped: Set<ReportId> = Set(),
  withdrawn: List<(Header, List<Line>)> = [],
}

fn every_item() -> List<Item> {
  var items = List<Item>()
  for id in report_ids {
    for name in track_names {
      for territory in territories { items.push((id, name, territory)) }
    }
  }

  items
}

fn amount_in(entries: [Entry]) -> Amount {
  Amount { plays: entries.sum(it => it.1.plays), cents: entries.sum(it => it.1.cents) }
}

fn amount_for(entries: [Entry], item: Item) -> Amount {
  amount_in(entries.filter(it => it.0 == item))
}

fn as_written(id: ReportId, lines: [Line]) -> List<Entry> {
  lines.map(
    line => ((id, line.track, line.territory), Amount { plays: line.plays, cents: line.cents })
  )
}

fn Model.reported(self) -> List<Entry> {
  var entries = List<Entry>()
  for id, (_, lines) in @latest {
    for ((_, name, territory), amount) in as_written(id, lines) {
      entries.push(((id, @matches.get((id.service, name)) else name, territory), amount))
    }
  }

  entries
}

// What has been reported, and is neither booked nor in the open batch.
fn Model.unsent(self) -> List<Entry> {
  (reported, sent) = (@reported(), @booked + @open)
  every_item().filter_map(item => {
    (due, gone) = (amount_for(reported, item), amount_for(sent, item))
    if due == gone { return none }
    (item, Amount { plays: due.plays - gone.plays, cents: due.cents - gone.cents })
  })
}

// Why an unsent entry is held, or none if it's pending.
fn Model.cause(self, entry: Entry) -> held.Cause? {
  (item, amount) = entry
  if not @catalog.has(item.1) { return :unmatched }
  if @rejected.get(item) is some((rejected, reason)) and rejected == amount {
    return :rejected(reason)
  }

  if @stopped.has(item.0) { :stopped } else { none }
}

fn Model.is_held(self, entry: Entry) -> Bool { @cause(entry) is not none }

// How many figures the service's latest reports have under this name.
fn Model.figure_count(self, service: Service, name: TrackName) -> Int {
  every_item().count(item => {
    (_, lines) = @latest.get(item.0) else return false
    item.0.service == service
      and item.1 == name
      and amount_for(as_written(item.0, lines), item) != nothing
  })
}

fn Model.is_withdrawn(self, header: Header, amount: Amount) -> Bool {
  @withdrawn.any(((was, lines)) => was == header and amount_in(as_written(was.id, lines)) == amount)
}

// ## Steps

fn send_random_report(edit state: State, edit model: Model) {
  id = sim.one_of(report_ids)
  (latest, latest_lines) = model.latest.get(id) else (0, [])
  revision = max(1, latest + sim.one_of([1, 1, 2, 0, -1]))

  var lines = latest_lines.filter(_ => Sim.below(4) > 0).reversed()
  for _ in 0..Sim.below(3) {
    lines.push(Line {
      territory: sim.one_of(territories),
      plays: Sim.below(3),
      cents: Sim.below(3) - 1,
      track: sim.one_of(track_names),
    })
  }

  submit(edit state, edit model, Header { id, revision }, lines)
}

// Sends a withdrawn revision's lines again, sometimes with something changed.
fn send_late_copy(edit state: State, edit model: Model) {
  if model.withdrawn.is_empty() { return }
  (was, sent) = sim.one_of(model.withdrawn)
  var header = copy was, lines = copy sent
  match Sim.below(8) {
    0 => header.id = sim.one_of(report_ids)
    1 => header.revision += 1
    2 => lines.push(Line { territory: "US", plays: 1, cents: 0, track: "A" })
    3 => lines.push(Line { territory: "US", plays: 0, cents: 1, track: "A" })
    4 => for edit line in lines { line.track = sim.one_of(track_names) }
    else => {}
  }

  submit(edit state, edit model, header, lines)
}

fn submit(edit state: State, edit model: Model, header: Header, lines: List<Line>) {
  (id, revision) = (header.id, header.revision)
  (latest, latest_lines) = model.latest.get(id) else (0, [])
  var report = Report(header)
  for line in lines { report.add(line) }
  (earlier, later) = (as_written(id, latest_lines), as_written(id, lines))
  totals = ControlTotals { lines: lines.size, amount: amount_in(later) }
  changed = every_item().count(item => amount_for(earlier, item) != amount_for(later, item))

  if model.is_withdrawn(header, totals.amount) {
    expect intake.submit(edit state, report, totals) fails :withdrawn
  } else if revision < latest {
    expect intake.submit(edit state, report, totals) fails :stale
  } else if revision == latest and changed > 0 {
    expect intake.submit(edit state, report, totals) fails :conflict
  } else {
    expect intake.submit(edit state, report, totals) == changed
    before = model.reported()
    model.latest[id] = (revision, lines)
    if latest > 0 { model.add_movement(id, before) }
  }
}

fn Model.add_movement(edit self, id: ReportId, before: [Entry]) {
  limit = @limits.get(id.service) else return
  after = @reported()
  added = every_item().sum(it => (amount_for(after, it).cents - amount_for(before, it).cents).abs())
  @movements[id] = (@movements.get(id) else 0) + added
  if added > 0 and (@movements.get(id) else 0) > limit { @stopped.add(id) }
}

// Names the latest revision, or one that's `offset` away from it.
fn approve(edit state: State, edit model: Model, id: ReportId, offset: Int = 0) {
  latest = model.latest.get(id)?.0 else 0
  header = Header { id, revision: max(1, latest + offset) }
  if not model.stopped.has(id) {
    expect approvals.approve(edit state, header) fails :not_stopped
  } else if header.revision != latest {
    expect approvals.approve(edit state, header) fails :wrong_revision
  } else {
    freed = model.unsent().count(entry => entry.0.0 == id and model.cause(entry) == :stopped)
    expect approvals.approve(edit state, header) == freed
    _ = model.stopped.swap_remove(id)
    model.movements[id] = 0
  }
}

fn withdraw(edit state: State, edit model: Model) {
  id = sim.one_of(report_ids)
  (latest, lines) = model.latest.get(id) else (0, [])
  header = Header { id, revision: max(1, latest + sim.one_of([0, 0, 0, -1, 1])) }
  is_booked = every_item().any(item => item.0 == id and amount_for(model.booked, item) != nothing)
  if latest == 0 {
    expect withdrawals.withdraw(edit state, header) fails :no_such_report
  } else if header.revision != latest {
    expect withdrawals.withdraw(edit state, header) fails :wrong_revision
  } else if is_booked or model.open.any(entry => entry.0.0 == id) {
    expect withdrawals.withdraw(edit state, header) fails :collected
  } else if model.stopped.has(id) {
    expect withdrawals.withdraw(edit state, header) fails :stopped
  } else {
    dropped = model.unsent().count(entry => entry.0.0 == id)
    expect withdrawals.withdraw(edit state, header) == dropped
    model.withdrawn.push((header, lines))
    _ = model.latest.swap_remove(id)
    _ = model.movements.swap_remove(id)
    model.rejected.retain((item, _) => item.0 != id)
  }
}

fn set_limit(edit state: State, edit model: Model) {
  (service, limit) = (sim.one_of(report_ids).service, sim.one_of(limit_choices))
  limits.set_limit(edit state, service, limit)
  _ = model.limits.swap_remove(service)
  if limit is some(cents) { model.limits[service] = cents }
}

fn add_track(edit state: State, edit model: Model) {
  id = sim.one_of(track_ids)
  freed = model.unsent().count(entry => entry.0.1 == id and model.cause(entry) == :unmatched)
  expect catalog.add_track(edit state, id) == freed
  model.catalog.add(id)
}

fn match_name(edit state: State, edit model: Model) {
  service = sim.one_of(report_ids).service
  (name, track) = (sim.one_of(track_names), sim.one_of(track_ids))
  if model.catalog.has(track) {
    is_new = (model.matches.get((service, name)) else name) != track
    moved = if is_new { model.figure_count(service, name) } else { 0 }
    expect catalog.match_name(edit state, service, name, track) == moved
    model.matches[(service, name)] = track
  } else {
    expect catalog.match_name(edit state, service, name, track) fails :no_such_track
  }
}

fn collect(edit state: State, edit model: Model) {
  if model.open.is_empty() {
    model.open = model.unsent().filter(entry => not model.is_held(entry))
    model.open.truncate(batch_size)
    for (item, _) in model.open { _ = model.rejected.swap_remove(item) }
    if not model.open.is_empty() { model.batches.push(model.open) }
  }

  id = accounting.collect(edit state, batch_size)
  expect (id else 0) == if model.open.is_empty() { 0 } else { model.batches.size }
}

fn acknowledge(edit state: State, edit model: Model, may_reject: Bool = true) {
  if model.open.is_empty() { return }
  totals = ControlTotals { lines: model.open.size, amount: amount_in(model.open) }
  var answer = Acknowledgment { totals, rejections: Map() }, accepted = List<Entry>()
  for index, (item, amount) in model.open {
    if may_reject and Sim.below(3) == 0 {
      reason = sim.one_of(reasons)
      answer.rejections[index + 1] = reason
      model.rejected[item] = (amount, reason)
    } else {
      accepted.push((item, amount))
    }
  }

  for _ in 0..=Sim.below(2) {
    expect accounting.acknowledge(edit state, model.batches.size, answer)
      == ControlTotals { lines: accepted.size, amount: amount_in(accepted) }
  }

  model.booked += accepted
  model.open = []
}

// Tries to release each item that `is_chosen` picks, whether or not it's held.
fn release(edit state: State, edit model: Model, is_chosen: fn() -> Bool) {
  unsent = model.unsent()
  for item in every_item() {
    if not is_chosen() { continue }
    if unsent.any(entry => entry.0 == item and model.cause(entry) is some(:rejected(_))) {
      held.release(edit state, item)
      _ = model.rejected.swap_remove(item)
    } else {
      expect held.release(edit state, item) fails :not_rejected
    }
  }
}

// ## Comparing

fn wide_amount_in(entries: [Entry], only: ReportId?) -> WideAmount {
  amount = amount_in(entries.filter(entry => only is none or only == entry.0.0))
  WideAmount { plays: amount.plays, cents: amount.cents }
}

// Reads the held lines as a client would, by naming the last one of each page.
fn all_pages(state: State) -> List<HeldLine> {
  var lines = List<HeldLine>()
  loop {
    page = held.page(state, lines.last()?.item, page_size)
    expect page.size <= page_size
    lines.extend(page)
    if page.size < page_size { return lines }
  }
}

fn expect_preview(state: State, model: Model, id: ReportId) {
  if not model.stopped.has(id) {
    expect preview.of_report(state, id) fails :not_stopped
    return
  }

  stopped = model.unsent().filter(entry => entry.0.0 == id and model.cause(entry) == :stopped)
  unmatched = model.unsent().filter(entry => entry.0.0 == id and model.cause(entry) == :unmatched)
  tracks = track_names.filter_map(track => {
    lines = stopped.filter(entry => entry.0.1 == track)
    if lines.is_empty() { return none }
    TrackTotals {
      track,
      totals: WideTotals { lines: lines.size, amount: wide_amount_in(lines, id) },
    }
  })

  expect preview.of_report(state, id) == Preview {
    revision: model.latest.get(id)?.0 else panic("a stopped report has a revision"),
    tracks: tracks.sorted_by(entry => -entry.totals.amount.cents.abs()),
    unmatched: WideTotals { lines: unmatched.size, amount: wide_amount_in(unmatched, id) },
    stopped: WideTotals { lines: stopped.size, amount: wide_amount_in(stopped, id) },
  }

  expect_nothing_hidden(state, id)
}

// Approves the report on a copy of the books, and then recognizes every name. What that makes
// pending has to be what the approver was shown, in the reply's lines that aren't about one track.
fn expect_nothing_hidden(state: State, id: ReportId) {
  shown = preview.of_report(state, id)
  var expected = summary.add_up(state, id).pending
  for line in replies.preview(shown).lines() {
    ["UNMATCHED" | "END", _, plays, cents] = line.words().list() else continue
    expected.add(Amount { plays: number(plays), cents: number(cents) })
  }

  var later = copy state
  _ = approvals.approve(edit later, Header { id, revision: shown.revision })
  for name in track_names { _ = catalog.add_track(edit later, "{name}") }
  expect summary.add_up(later, id).pending == expected
}

fn number(text: Str) -> Int { text.to_int() else panic("the reply has a bad number") }

fn expect_agreement(state: State, model: Model) {
  sealed =
    state.batches.all().values().map(batch => batch.lines.map(line => (line.item, line.amount)))
  expect sealed == model.batches

  unsent = model.unsent()
  held_lines = unsent.filter_map(entry => {
    HeldLine { item: entry.0, amount: entry.1, cause: try model.cause(entry) }
  })

  expect held.page(state, none) == held_lines
  expect all_pages(state) == held_lines

  listed = report_ids.filter_map(id => {
    (
      id,
      Latest {
        revision: (try model.latest.get(id)).0,
        movement: model.movements.get(id) else 0,
        is_stopped: model.stopped.has(id),
      },
    )
  })

  first_page = report_list.page(state, none, page_size)
  expect first_page == listed.first_items(page_size)
  expect first_page + report_list.page(state, first_page.last()?.0, page_size) == listed
  for id in report_ids { expect_preview(state, model, id) }

  reported = model.reported()
  pending = model.open + unsent.filter(entry => not model.is_held(entry))
  waiting = unsent.filter(entry => model.is_held(entry))
  scopes: List<ReportId?> = [none, sim.one_of(report_ids)]
  for only in scopes {
    expect summary.add_up(state, only) == Summary {
      reported: wide_amount_in(reported, only),
      accepted: wide_amount_in(model.booked, only),
      pending: wide_amount_in(pending, only),
      held: wide_amount_in(waiting, only),
    }
  }
}

test "the server agrees with the model, and in the end the accountants have the latest reports" {
  simulate(() => {
    var state = State {}, model = Model {}
    for _ in 0..100 {
      before = copy state
      match Sim.below(17) {
        0..=3 => send_random_report(edit state, edit model)
        4..=6 => collect(edit state, edit model)
        7..=8 => acknowledge(edit state, edit model)
        9 => add_track(edit state, edit model)
        10 => match_name(edit state, edit model)
        11 => set_limit(edit state, edit model)
        12..=13 =>
          approve(edit state, edit model, sim.one_of(report_ids), sim.one_of([0, 0, -1, 1]))
        14 => withdraw(edit state, edit model)
        15 => send_late_copy(edit state, edit model)
        else => release(edit state, edit model, () => Sim.below(4) > 0)
      }

      expect is_allowed(before, state)
      expect_agreement(state, model)
    }

    acknowledge(edit state, edit model)
    release(edit state, edit model, () => true)
    for id in report_ids { approve(edit state, edit model, id) }
    for _ in 0..every_item().size.ceil_div(batch_size) {
      collect(edit state, edit model)
      acknowledge(edit state, edit model, may_reject: false)
    }

    expect_agreement(state, model)
    expect model.unsent().all(entry => not model.catalog.has(entry.0.1))
  })
}
