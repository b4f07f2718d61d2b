expect parse_report_line("US 10 -4 Café  del Mar (Live)")
  == reports.Line { territory: "US", plays: 10, cents: -4, track: "Café  del Mar (Live)" }

expect parse_report_line("US 10000000000 -10000000000 {"x".repeat(200)}") is not none
expect parse_report_line("IL 1 1 שיר\u{200f} (Live)") is not none

test "a malformed report line is refused" {
  line: Text = each(
    "",
    "US 1 1",
    "US 1 1 ",
    "US 1 1  A",
    "US 1 1 A ",
    "US 1 1 A\tB",
    "US 1 1 {"x".repeat(201)}",
    "US 1 1 A\u{2028}B",
    "us 1 1 A",
    "USA 1 1 A",
    "US -1 1 A",
    "US 1 0.5 A",
    "US 10000000001 1 A",
    "US 1 10000000001 A",
    "US 1 -10000000001 A",
    "US 1 99999999999999999999 A",
  )
  expect parse_report_line(line) is none
}

expect parse_rejection("REJECT 2 no contract") == (2, "no contract")
expect parse_rejection(each("REJECT 2", "REJECT 2 ", "REJECT 0 why", "ACCEPT 2 why")) is none

expect parse_end("END 2 30 -7")
  == ControlTotals { lines: 2, amount: Amount { plays: 30, cents: -7 } }

expect parse_end(each("END", "END 2 30", "END 2 30 7 1", "END 2 x 7", "US 2 30 7")) is none

expect parse_command("REPORT 2026-11 tide-2 3")
  == :report(reports.Header { id: ReportId { month: "2026-11", service: "tide-2" }, revision: 3 })

test "a malformed command is refused" {
  line: Str = each(
    "TRACK",
    "TRACK A B",
    "TRACK é",
    "track A",
    "MATCH tide A",
    "REPORT 2026-11 tide",
    "REPORT 2026-11 tide 0",
    "REPORT 2026-11 Tide 1",
    "REPORT 2026-13 tide 1",
    "REPORT 2026-1 tide 1",
    "REPORT 26-11 tide 1",
    "REPORT 2026-11-01 tide 1",
    "COLLECT 1",
    "BATCH 0",
    "HELD 2026-11 tide US",
    "RELEASE",
    "TOTALS 2026-11",
    "LIMIT",
    "LIMIT Tide 1",
    "LIMIT tide -1",
    "LIMIT tide 1.5",
    "LIMIT tide None",
    "LIMIT tide 1 2",
    "REPORTS 2026-11",
    "REPORTS tide 2026-11",
    "PREVIEW",
    "PREVIEW 2026-11 tide 1",
    "APPROVE 2026-11 tide",
    "APPROVE 2026-11 tide 0",
    "WITHDRAW 2026-11 tide",
    "WITHDRAW 2026-11 tide 0",
    "WITHDRAW 2026-11 tide 1 2",
  )
  expect parse_command(line) is none
}

test "no line makes a parser panic" (line: Text) {
  _ = (parse_command(line), parse_report_line(line), parse_rejection(line), parse_end(line))
}
