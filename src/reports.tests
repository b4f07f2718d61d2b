import ./helpers { item, november }

test "lines for the same track and territory are added together, and each is counted" {
  var report = Report(Header { id: november, revision: 1 })
  report.add(Line { territory: "US", plays: 10, cents: 4, track: "A" })
  report.add(Line { territory: "DE", plays: 7, cents: 2, track: "A" })
  report.add(Line { territory: "US", plays: 1, cents: -9, track: "A" })

  expect report.figure(item("A", "US")) == Amount { plays: 11, cents: -5 }
  expect report.figure(item("A", "DE")) == Amount { plays: 7, cents: 2 }
  expect report.figure(item("B", "US")) == nothing
  expect report.totals == ControlTotals { lines: 3, amount: Amount { plays: 18, cents: -3 } }
}

test "a report of the largest numbers fills up before it overflows" {
  var report = Report(Header { id: november, revision: 1 })
  while not report.is_full() {
    report.add(Line { territory: "US", plays: max_number, cents: -max_number, track: "A" })
  }

  expect report.figure(item("A", "US")) == Amount { plays: 10.pow(15), cents: -(10.pow(15)) }
}
