// Stops, previews and approves the largest report in the built server, with a restart in between.
import net
import ./harness { Client, all_held, amount_of, report, with_server }

// The report is resent with only its first tenth, and then whole again.
fn stop_a_full_report(port: net.Port) {
  var client = Client(port)
  for i in 0..1_000 { client.check("TRACK T{i}", "OK 0") }
  client.check("LIMIT tide 100", "OK")
  client.check(report("2026-11 tide 1", 100_000, i => "T{i}"), "OK 100000")
  client.check(report("2026-11 tide 2", 10_000, i => "T{i}"), "OK 90000 STOPPED")
  client.check(report("2026-11 tide 3", 100_000, i => "T{i}"), "OK 90000 STOPPED")
}

fn list_a_full_page_of_reports(port: net.Port) {
  var client = Client(port)
  for year in 1000..2000 { client.check("REPORT {year}-01 tide 1\nEND 0 0 0", "OK 0") }

  client.check("REPORTS", "1000-01 tide 1 0 CLEAR")
  client.check_end("END 1000")
  client.check("REPORTS 1999-01 tide", "2026-11 tide 3 1800000000000000 STOPPED")
  client.check_end("END 1")
}

fn approve_a_full_report(port: net.Port) {
  var client = Client(port)
  full = amount_of(100_000)
  client.check("COLLECT", "EMPTY")
  client.check("TOTALS", all_held(full))
  client.check("PREVIEW 2026-11 tide", "PREVIEW 3")
  client.check_end("END 100000 {full}")

  client.check("APPROVE 2026-11 tide 3", "OK 100000")
  client.check("TOTALS", "OK reported {full} accepted 0 0 pending {full} held 0 0")
  client.check("COLLECT", "BATCH 1")
  client.check_end("END 1000 {amount_of(1_000)}")
}

// Every line has the largest numbers, and none of them is recognized.
fn preview_a_full_unmatched_report(port: net.Port) {
  var client = Client(port)
  client.check("REPORT 2026-12 tide 1\nEND 0 0 0", "OK 0")
  client.check(report("2026-12 tide 2", 100_000, i => "Song {i}"), "OK 100000 STOPPED")
  client.check("PREVIEW 2026-12 tide", "PREVIEW 2")
  client.check_next("UNMATCHED 100000 {amount_of(100_000)}")
  client.check_next("END 0 0 0")
}

fn main() {
  with_server(port => stop_a_full_report(port))

  with_server(port => {
    list_a_full_page_of_reports(port)
    approve_a_full_report(port)
    preview_a_full_unmatched_report(port)
  })
}
