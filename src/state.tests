// These tests break each of the store's rules on purpose, which the commands never do.
import ./amounts { ControlTotals }
import ./helpers {
  acknowledge_open, amount, collect_lines, is_allowed, item, november, send_report,
  state_with_report,
}
import ./withdrawals

const two_lines: List<Str> = ["US 10 4 A", "US 7 3 B"]

test "a track can't leave the catalog" {
  before = state_with_report(two_lines)
  var after = copy before
  after.catalog.remove("A")
  expect not is_allowed(before, after)
}

test "a report's revision can't be lowered, or forgotten while it has figures" {
  var before = State {}
  _ = send_report(edit before, 2, ["US 10 4 A"])

  var after = copy before
  after.reports.put(november, Latest { revision: 3 })
  expect is_allowed(before, after)
  after.reports.put(november, Latest { revision: 1 })
  expect not is_allowed(before, after)
  after.reports.remove(november)
  expect not is_allowed(before, after)
}

test "a report without figures can be removed unless it's stopped, but its revision can't go down" {
  var before = State {}
  is_stopped = each(true, false)
  before.reports.put(november, Latest { revision: 2, movement: 9, is_stopped })

  var after = copy before
  after.reports.put(november, Latest { revision: 1, movement: 9, is_stopped })
  expect not is_allowed(before, after)
  after.reports.remove(november)
  expect is_allowed(before, after) == not is_stopped
}

test "a report can only be cleared at the same revision, and only that lowers its movement" {
  var before = State {}
  is_stopped = each(true, false)
  before.reports.put(november, Latest { revision: 2, movement: 9, is_stopped })
  for (later, is_right) in [
    (Latest { revision: 3, movement: 10, is_stopped: true }, true),
    (Latest { revision: 2, movement: 0, is_stopped: false }, is_stopped),
    (Latest { revision: 3, movement: 9, is_stopped: false }, not is_stopped),
    (Latest { revision: 3, movement: 0, is_stopped: false }, false),
    (Latest { revision: 3, movement: 8, is_stopped: true }, false),
  ] {
    var after = copy before
    after.reports.put(november, later)
    expect is_allowed(before, after) == is_right
  }
}

test "a new batch can't have a line of a stopped report" {
  var before = state_with_report(two_lines)
  is_stopped = each(true, false)
  before.reports.put(november, Latest { revision: 1, is_stopped })

  var after = copy before
  after.batches.insert(1, Batch([batches.Line { item: item("A"), amount: amount(10, 4) }]))
  expect is_allowed(before, after) == not is_stopped
}

test "a position and its figures can only change together" {
  before = state_with_report(two_lines)
  var revised = copy before, drifted = copy before, dropped = copy before
  _ = send_report(edit revised, 2, ["US 9 5 A"])
  expect is_allowed(before, revised)

  drift = each(amount(1, 0), amount(0, 1))
  _ = drifted.positions.update(item("A"), position => position.adjust(drift))
  expect not is_allowed(before, drifted)

  dropped.figures.remove(item("A"))
  expect not is_allowed(before, dropped)
}

test "a sealed batch can't be replaced or removed" {
  var before = state_with_report(two_lines)
  _ = collect_lines(edit before)
  var replaced = copy before, removed = copy before
  replaced.batches.put(1, Batch(before.batch(1).lines.reversed()))
  expect not is_allowed(before, replaced)

  removed.batches.remove(1)
  expect not is_allowed(before, removed)
}

test "an acknowledgment needs its batch's totals, and can't be taken back" {
  var before = state_with_report(two_lines)
  _ = collect_lines(edit before)
  var wrong = copy before, right = copy before
  totals = ControlTotals { lines: 2, amount: amount(17, 8) }
  wrong.acknowledgments.insert(each(1, 2), Acknowledgment { totals, rejections: Map() })
  expect not is_allowed(before, wrong)

  acknowledge_open(edit right)
  expect is_allowed(before, right)

  var taken_back = copy right
  taken_back.acknowledgments.remove(1)
  expect not is_allowed(right, taken_back)
}

test "a batch can't have a track that isn't in the catalog" {
  before = state_with_report(two_lines)
  var after = copy before
  after.batches.insert(1, Batch([batches.Line { item: item("Unknown"), amount: amount(1, 1) }]))
  expect not is_allowed(before, after)
}

test "a withdrawal can't be forgotten" {
  var before = state_with_report(two_lines)
  header = reports.Header { id: november, revision: 1 }
  _ = withdrawals.withdraw(edit before, header)

  var after = copy before
  after.withdrawals.remove(header.fingerprint(amount(17, 7)))
  expect not is_allowed(before, after)
}
