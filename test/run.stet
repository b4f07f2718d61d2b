// Takes the most clients and the largest reports through the built server, on real sockets and a
// real disk.
import net
import ./harness { Client, amount_of, memory, report, with_server }

fn settle_a_full_report(port: net.Port) {
  var client = Client(port)
  for i in 0..1_000 { client.check("TRACK T{i}", "OK 0") }

  full = report("2026-11 tide 1", 100_000, i => "T{i}")
  client.check(full, "OK 100000")
  client.check(full, "OK 0")
  for id in 1..=100 {
    client.check("COLLECT", "BATCH {id}")
    client.check("ACK {id}\n{client.read_to_end()}", "OK 1000 {amount_of(1_000)}")
  }

  client.check("COLLECT", "EMPTY")
  client.check(report("2026-11 tide 2", 100_001, i => "T{i}"), "ERR malformed 100002")
}

// The most that one report can change is every line, from one longest name to another.
fn replace_a_full_report(port: net.Port) {
  var client = Client(port)
  service = "s".repeat(32)
  client.check(report("2026-12 {service} 1", 100_000, i => "{i}".pad_start(200, 'x')), "OK 100000")
  client.check(report("2026-12 {service} 2", 100_000, i => "{i}".pad_start(200, 'y')), "OK 200000")

  _ = client.ask("HELD")
  if client.read_to_end() != "END 1000" { panic("the page of held lines isn't full") }
  client.check("MATCH {service} T0 {"0".pad_start(200, 'y')}", "OK 100")
}

fn check_totals(port: net.Port) {
  var client = Client(port)
  client.check(
    "TOTALS",
    "OK reported {amount_of(200_000)} accepted {amount_of(100_000)} "
      + "pending {amount_of(100)} held {amount_of(99_900)}",
  )
}

// A connection counts as 1 MB, and connections may have half of the memory, which is 64 MB here.
fn turn_away_a_client(port: net.Port) {
  var clients = List<Client>()
  for _ in 0..32 {
    var client = Client(port)
    client.check("COLLECT", "EMPTY")
    clients.push(client)
  }

  var extra = Client(port)
  extra.check("COLLECT", "ERR busy")
  if extra.socket.next_line(edit extra.lines) { panic("the connection is still open") }
  for edit client in clients { client.check("COLLECT", "EMPTY") }
}

fn main() {
  with_server(memory(64), port => turn_away_a_client(port))

  with_server(port => {
    settle_a_full_report(port)
    replace_a_full_report(port)
  })

  with_server(port => check_totals(port))
}
