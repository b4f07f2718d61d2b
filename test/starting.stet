// Starts the built server with less memory than its books need, and with just enough.
import io
import net
import tasks
import ./harness { Client, all_held, memory, run_server, with_server }

// The names differ from their first bytes, so the store can't keep them any smaller.
fn bulky_report(service: Int, line_count: Int) -> Text {
  var text = "REPORT 2026-02 s{service} 1\n"
  for i in 0..line_count { text.add("US 10 4 {"{service}-{i}".pad_end(100, 'x')}\n") }
  text + "END {line_count} {bulky_amount(line_count)}"
}

// What that many of `bulky_report`'s lines add up to.
fn bulky_amount(line_count: Int) -> Text { "{line_count * 10} {line_count * 4}" }

fn send_four_reports(port: net.Port, line_count: Int) {
  var client = Client(port)
  for service in 0..4 {
    client.check(bulky_report(service, line_count), "OK {line_count}")
  }
}

// The server has to answer with all of its lines, or else say why it won't start.
fn starts_in(megabytes: Int, line_count: Int) -> Bool {
  ending = run_server(memory(megabytes), :file("log", :truncate), port => {
    var client = Client(port)
    totals = tasks.limit_waits(30s, () => client.ask("TOTALS")) catch e {
      panic("in {megabytes} MB, the server is listening, but doesn't answer: {e}")
    }

    if totals != all_held(bulky_amount(line_count)) {
      panic("in {megabytes} MB, the server answered {totals}")
    }
  }) else return true

  if ending is not :exited(1) { panic("in {megabytes} MB, the server ended with {ending}") }
  if not io.read_text("log").contains("STET_MEMORY") { panic("the log doesn't say what to set") }
  false
}

fn refuse_large_books() {
  with_server(port => send_four_reports(port, 40_000))
  for megabytes in [128, 160, 184] {
    if starts_in(megabytes, 160_000) { panic("the server started in {megabytes} MB") }
  }

  if not starts_in(512, 160_000) { panic("the server didn't start in 512 MB") }
}

// These books take about 24 MB. The amounts go from the least that the runtime allows to plenty.
fn answer_or_refuse_in_any_amount() {
  with_server(port => send_four_reports(port, 5_000))
  for megabytes in 16..40 { _ = starts_in(megabytes, 20_000) }
  if not starts_in(40, 20_000) { panic("the server didn't start in 40 MB") }
}

// The reports get smaller until not even a short one fits. Returns how many lines were taken.
fn fill_books(port: net.Port) -> Int {
  var client = Client(port), service = 0, taken = 0
  for line_count in [3_000, 300, 30] {
    loop {
      service += 1
      reply = client.ask(bulky_report(service, line_count))
      if client.ask("TOTALS 2026-02 s{service}") == all_held(bulky_amount(0)) { break }
      if reply != "OK {line_count}" and reply != "ERR maybe_saved" { panic("a report got {reply}") }
      taken += line_count
    }
  }

  taken
}

fn reopen_full_books(megabytes: Int) {
  var taken = 0
  with_server(memory(megabytes), port => { taken = fill_books(port) })
  if taken == 0 { panic("no report was taken") }
  if not starts_in(megabytes, taken) { panic("full books didn't reopen in {megabytes} MB") }
}

fn main() {
  answer_or_refuse_in_any_amount()
  io.remove_tree("data")

  for megabytes in [32, 64] {
    reopen_full_books(megabytes)
    io.remove_tree("data")
  }

  refuse_large_books()
}
