// Shorthand for the tests that work on a State directly.
import server/saved_state
import ./accounting
import ./amounts { Amount }
import ./batches { Acknowledgment, LineNumber }
import ./catalog
import ./intake
import ./limits
import ./names { Item, Reason, ReportId, Territory, TrackId, TrackName }
import ./positions { Position }
import ./protocol
import ./reports { Header, Report, Revision }
import ./state { Limit, State }

pub fn amount(plays: Int, cents: Int) -> Amount { Amount { plays, cents } }

// Unless a test says otherwise, it's about one month of one service.
pub const november = ReportId { month: "2026-11", service: "tide" }

pub fn item(track: TrackName, territory: Territory = "US") -> Item { (november, track, territory) }

pub fn state_with_tracks(ids: [TrackId]) -> State {
  var state = State {}
  for id in ids { _ = catalog.add_track(edit state, id) }
  state
}

pub fn state_with_limit(limit: Limit) -> State {
  var state = state_with_tracks(["A", "B"])
  limits.set_limit(edit state, "tide", limit)
  state
}

pub fn report_of(header: Header, lines: [Str]) -> Report {
  var report = Report(header)
  for line in lines {
    report.add(protocol.parse_report_line(line) else panic("a bad line"))
  }

  report
}

pub fn send_report(edit state: State, revision: Revision, lines: [Str]) -> Size {
  report = report_of(Header { id: november, revision }, lines)
  intake.submit(edit state, report, report.totals)
}

// Has the tracks A and B, and these lines as revision 1.
pub fn state_with_report(lines: [Str]) -> State {
  var state = state_with_tracks(["A", "B"])
  _ = send_report(edit state, 1, lines)
  state
}

pub fn collect_lines(edit state: State) -> List<(Item, Amount)> {
  id = accounting.collect(edit state) else return []
  state.batch(id).lines.map(line => (line.item, line.amount))
}

// Acknowledges the open batch with the right totals.
pub fn acknowledge_open(edit state: State, rejected: [LineNumber] = []) {
  id = state.open_batch() else panic("no batch is open")
  rejections: Map<LineNumber, Reason> = Map.of(rejected, number => (number, "disputed"))
  _ = accounting.acknowledge(edit state, id, Acknowledgment {
    totals: state.batch(id).totals,
    rejections,
  })
}

pub fn position(state: State, track: TrackName, territory: Territory = "US") -> Position {
  state.positions.get(item(track, territory)) else panic("there's no such position")
}

// Returns whether the store's rules would let one State become the other.
pub fn is_allowed(before: State, after: State) -> Bool {
  var tx = saved_state.fake_tx("", Moment.epoch())
  saved_state.run_rules(before, after, edit tx)
  tx.broken_rule is none
}
