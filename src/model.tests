// Compares the server with a slow model that's written from SPEC.md and NOTES.md. The model keeps
// no queue. It has just the latest reports and what the accountants have booked, and subtracts.
import sim
import ./accounting
import ./amounts { Amount, ControlTotals }
import ./batches { Acknowledgment }
import ./catalog
import ./held
import ./helpers { is_allowed }
import ./intake
import ./names { Item, ReportId, Service, Territory, TrackId, TrackName }
import ./reports { Header, Line, Report }
import ./state { State }
import ./totals { Sum }

// The world is small, so that steps often meet the same line.
const report_ids = [
  ReportId { month: "2026-10", service: "wave" },
  ReportId { month: "2026-11", service: "tide" },
  ReportId { month: "2026-11", service: "wave" },
]

const track_ids: List<TrackId> = ["A", "B"]
const track_names: List<TrackName> = ["A", "B", "Song"]
const territories: List<Territory> = ["DE", "US"]
const batch_size = 3

type Entry = (Item, Amount)

type Model {
  catalog: Set<TrackName> = Set(),
  matches: Map<(Service, TrackName), TrackName> = Map(),
  latest: Map<ReportId, (Int, List<Line>)> = Map(),
  batches: List<List<Entry>> = [],
  open: List<Entry> = [],
  booked: List<Entry> = [],
  rejected: Map<Item, Amount> = Map(),
}

fn every_item() -> List<Item> {
  var items = List<Item>()
  for id in report_ids {
    for name in track_names {
      for territory in territories { items.push((id, name, territory)) }
    }
  }

  items
}

fn total(entries: [Entry]) -> Amount {
  Amount { plays: entries.sum(it => it.1.plays), cents: entries.sum(it => it.1.cents) }
}

fn total_for(entries: [Entry], item: Item) -> Amount { total(entries.filter(it => it.0 == item)) }

fn as_written(id: ReportId, lines: [Line]) -> List<Entry> {
  lines.map(
    line => ((id, line.track, line.territory), Amount { plays: line.plays, cents: line.cents })
  )
}

fn Model.reported(self) -> List<Entry> {
  var entries = List<Entry>()
  for id, (_, lines) in @latest {
    for ((_, name, territory), amount) in as_written(id, lines) {
      entries.push(((id, @matches.get((id.service, name)) else name, territory), amount))
    }
  }

  entries
}

// What has been reported, and is neither booked nor in the open batch.
fn Model.unsent(self) -> List<Entry> {
  (reported, sent) = (@reported(), @booked + @open)
  every_item().filter_map(item => {
    (due, gone) = (total_for(reported, item), total_for(sent, item))
    if due == gone { return none }
    (item, Amount { plays: due.plays - gone.plays, cents: due.cents - gone.cents })
  })
}

fn Model.is_held(self, entry: Entry) -> Bool {
  not @catalog.has(entry.0.1) or @rejected.get(entry.0) == entry.1
}

// ## Steps

fn send_report(edit state: State, edit model: Model) {
  id = sim.one_of(report_ids)
  (latest, latest_lines) = model.latest.get(id) else (0, [])
  revision = max(1, latest + sim.one_of([1, 1, 2, 0, -1]))

  var lines = latest_lines.filter(_ => Sim.below(4) > 0).reversed()
  for _ in 0..Sim.below(3) {
    lines.push(Line {
      territory: sim.one_of(territories),
      plays: Sim.below(3),
      cents: Sim.below(3) - 1,
      track: sim.one_of(track_names),
    })
  }

  var report = Report(Header { id, revision })
  for line in lines { report.add(line) }
  (earlier, later) = (as_written(id, latest_lines), as_written(id, lines))
  totals = ControlTotals { lines: lines.size, amount: total(later) }
  changed = every_item().count(item => total_for(earlier, item) != total_for(later, item))

  if revision < latest {
    expect intake.submit(edit state, report, totals) fails :stale
  } else if revision == latest and changed > 0 {
    expect intake.submit(edit state, report, totals) fails :conflict
  } else {
    expect intake.submit(edit state, report, totals) == changed
    model.latest[id] = (revision, lines)
  }
}

fn add_track(edit state: State, edit model: Model) {
  id = sim.one_of(track_ids)
  _ = catalog.add_track(edit state, id)
  model.catalog.add(id)
}

fn match_name(edit state: State, edit model: Model) {
  service = sim.one_of(report_ids).service
  (name, track) = (sim.one_of(track_names), sim.one_of(track_ids))
  if model.catalog.has(track) {
    _ = catalog.match_name(edit state, service, name, track)
    model.matches[(service, name)] = track
  } else {
    expect catalog.match_name(edit state, service, name, track) fails :no_such_track
  }
}

fn collect(edit state: State, edit model: Model) {
  if model.open.is_empty() {
    model.open = model.unsent().filter(entry => not model.is_held(entry))
    model.open.truncate(batch_size)
    for (item, _) in model.open { _ = model.rejected.swap_remove(item) }
    if not model.open.is_empty() { model.batches.push(model.open) }
  }

  id = accounting.collect(edit state, batch_size)
  expect (id else 0) == if model.open.is_empty() { 0 } else { model.batches.size }
}

fn acknowledge(edit state: State, edit model: Model, may_reject: Bool = true) {
  if model.open.is_empty() { return }
  totals = ControlTotals { lines: model.open.size, amount: total(model.open) }
  var answer = Acknowledgment { totals, rejections: Map() }, accepted = List<Entry>()
  for index, (item, amount) in model.open {
    if may_reject and Sim.below(3) == 0 {
      answer.rejections[index + 1] = "disputed"
      model.rejected[item] = amount
    } else {
      accepted.push((item, amount))
    }
  }

  for _ in 0..=Sim.below(2) {
    expect accounting.acknowledge(edit state, model.batches.size, answer)
      == ControlTotals { lines: accepted.size, amount: total(accepted) }
  }

  model.booked += accepted
  model.open = []
}

fn release_all(edit state: State, edit model: Model) {
  for (item, amount) in model.unsent() {
    if model.rejected.get(item) == amount {
      held.release(edit state, item)
      _ = model.rejected.swap_remove(item)
    } else {
      expect held.release(edit state, item) fails :not_rejected
    }
  }
}

// ## Comparing

fn sum_of(entries: [Entry]) -> Sum {
  Sum { plays: total(entries).plays, cents: total(entries).cents }
}

fn expect_agreement(state: State, model: Model) {
  sealed =
    state.batches.all().values().map(batch => batch.lines.map(line => (line.item, line.amount)))
  expect sealed == model.batches

  unsent = model.unsent()
  waiting = unsent.filter(entry => model.is_held(entry))
  expect held.page(state, none).map(line => (line.item, line.amount)) == waiting

  expect totals.add_up(state, none) == totals.Totals {
    reported: sum_of(model.reported()),
    accepted: sum_of(model.booked),
    pending: sum_of(model.open + unsent.filter(entry => not model.is_held(entry))),
    held: sum_of(waiting),
  }
}

test "the server agrees with the model, and in the end the accountants have the latest reports" {
  simulate(() => {
    var state = State {}, model = Model {}
    for _ in 0..80 {
      before = copy state
      match Sim.below(12) {
        0..=3 => send_report(edit state, edit model)
        4..=6 => collect(edit state, edit model)
        7..=8 => acknowledge(edit state, edit model)
        9 => add_track(edit state, edit model)
        10 => match_name(edit state, edit model)
        else => release_all(edit state, edit model)
      }

      expect is_allowed(before, state)
      expect_agreement(state, model)
    }

    acknowledge(edit state, edit model)
    release_all(edit state, edit model)
    for _ in 0..every_item().size.ceil_div(batch_size) {
      collect(edit state, edit model)
      acknowledge(edit state, edit model, may_reject: false)
    }

    expect_agreement(state, model)
    expect model.unsent().all(entry => not model.catalog.has(entry.0.1))
  })
}
