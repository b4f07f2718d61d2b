// Starts the built server with less memory than its books need, and with just enough.
import io
import net
import tasks
import ./harness { Client, memory, run_server, with_server }

// The names differ from their first bytes, so the store can't keep them any smaller.
fn report(service: Int, line_count: Int) -> Text {
  var text = "REPORT 2026-02 s{service} 1\n"
  for i in 0..line_count { text.add("US 10 4 {"{service}-{i}".pad_end(100, 'x')}\n") }
  text + "END {line_count} {amount_of(line_count)}"
}

fn amount_of(line_count: Int) -> Text { "{line_count * 10} {line_count * 4}" }

fn send_four_reports(port: net.Port, line_count: Int) {
  var client = Client(port)
  for service in 0..4 { client.check(report(service, line_count), "OK {line_count}") }
}

// The server has to answer with all of its lines, or else say why it won't start.
fn starts_in(megabytes: Int, line_count: Int) -> Bool {
  held = amount_of(line_count)
  ending = run_server(memory(megabytes), :file("log", :truncate), port => {
    var client = Client(port)
    totals = tasks.limit_waits(30s, () => client.ask("TOTALS")) catch e {
      panic("in {megabytes} MB, the server is listening, but doesn't answer: {e}")
    }

    if totals != "OK reported {held} accepted 0 0 pending 0 0 held {held}" {
      panic("in {megabytes} MB, the server answered {totals}")
    }
  }) else return true

  if ending is not :exited(1) { panic("in {megabytes} MB, the server ended with {ending}") }
  if not io.read_text("log").contains("STET_MEMORY") { panic("the log doesn't say what to set") }
  false
}

fn refuse_large_books() {
  with_server(port => send_four_reports(port, 40_000))
  for megabytes in [128, 160, 184] {
    if starts_in(megabytes, 160_000) { panic("the server started in {megabytes} MB") }
  }

  if not starts_in(512, 160_000) { panic("the server didn't start in 512 MB") }
}

fn main() { refuse_large_books() }
