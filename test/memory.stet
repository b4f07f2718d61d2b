// Runs the built server out of memory. Every change still has to get a reply, and the books have
// to agree with it.
import net
import tasks
import ./harness { Client, all_held, amount_of, memory, report, with_server }

// A full report needs more than 64 MB to be saved.
fn refuse_a_report_that_doesnt_fit(port: net.Port) {
  var client = Client(port)
  client.check(report("2026-11 tide 1", 100_000, i => "T{i}"), "ERR not_saved")
  client.check("TOTALS", all_held(amount_of(0)))
}

// Sends a report of unrecognized tracks, and returns how many lines the books gained.
fn offer_report(edit client: Client, id: Str, line_count: Int, name_size: Size) -> Int {
  reply = client.ask(report("{id} 1", line_count, i => "{i}".pad_start(name_size, 'x')))
  totals = client.ask("TOTALS {id}")

  // The server can't tell whether it's saved if memory ran out as it was handed to the store.
  if totals == all_held(amount_of(line_count))
      and (reply == "OK {line_count}" or reply == "ERR maybe_saved") {
    return line_count
  }

  if totals == all_held(amount_of(0)) and reply is "ERR not_saved" | "ERR maybe_saved" { return 0 }
  panic("a report got {reply}, and then its totals were {totals}")
}

// Reports run out of memory as they arrive, or as they're saved, or because of each other. They get
// smaller until the books are full. Returns how many lines were taken.
fn offer_reports_at_once(port: net.Port) -> Int {
  gains = tasks.map_index(8, i => {
    var client = Client(port), gained = 0
    for round, line_count in [100_000, 30_000, 10_000, 3_000, 3_000, 1_000, 1_000, 300, 300] {
      gained += offer_report(edit client, "2026-11 s{round}-{i}", line_count, [200, 12][i % 2])
    }

    gained
  })

  held = gains.sum()
  if held == 0 { panic("no report was taken") }
  held
}

// A short request can be a large change, if its name is in many reports.
fn free_lines_of_many_reports(port: net.Port) -> Int {
  var client = Client(port)
  client.check("TRACK A", "OK 0")
  for year in 1000..1800 {
    client.check(report("{year}-01 tide 1", 100, _ => "B"), "OK 100")
  }

  for request in ["MATCH tide A B", "TRACK B"] {
    client.check(request, "ERR not_saved")
    client.check("TOTALS", all_held(amount_of(80_000)))
  }

  80_000
}

fn main() {
  var held = 0
  with_server(memory(64), port => {
    refuse_a_report_that_doesnt_fit(port)
    held += free_lines_of_many_reports(port)
    held += offer_reports_at_once(port)
  })

  with_server(port => {
    var client = Client(port)
    client.check("TOTALS", all_held(amount_of(held)))
  })
}
