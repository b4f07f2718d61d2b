// Takes the most clients and the largest reports through the built server, on real sockets and a
// real disk. It starts in an empty folder, with the program's path in PROGRAM and a free port in
// PORT.
import exec
import net
import settings
import streams

const largest = 10_000_000_000

type Client { socket: net.Conn, lines: streams.LineReader }

fn Client.new(port: net.Port) -> Client {
  Client { socket: net.connect("127.0.0.1", port), lines: streams.LineReader.new_fail_fast(1_000) }
}

fn Client.read_line(edit self) -> Text {
  if not @socket.next_line(edit @lines) { panic("the server closed the connection") }
  @lines.line().utf8_lossy()
}

// Returns the first line of the reply.
fn Client.ask(edit self, request: Str) -> Text {
  @socket.add("{request}\n".bytes)
  @read_line()
}

fn Client.check(edit self, request: Str, expected: Str) {
  reply = @ask(request)
  if reply != expected { panic("expected {expected}, and got {reply}") }
}

// Returns a listing's END line.
fn Client.read_to_end(edit self) -> Text {
  loop {
    line = @read_line()
    if line.starts_with("END ") { return line }
  }
}

// Each line has the largest numbers, and each track is in 100 territories.
fn report(header: Str, line_count: Int, track: fn(Int) -> Text) -> Text {
  var text = "REPORT {header}\n"
  for i in 0..line_count {
    territory = "{"ABCDEFGHIJ"[i / 10 % 10..][..1]}{"ABCDEFGHIJ"[i % 10..][..1]}"
    text.add("{territory} {largest} {-largest} {track(i / 100)}\n")
  }

  text + "END {line_count} {amount_of(line_count)}"
}

fn amount_of(line_count: Int) -> Text { "{line_count * largest} {-line_count * largest}" }

fn settle_a_full_report(port: net.Port) {
  var client = Client(port)
  for i in 0..1_000 { client.check("TRACK T{i}", "OK 0") }

  full = report("2026-11 tide 1", 100_000, i => "T{i}")
  client.check(full, "OK 100000")
  client.check(full, "OK 0")
  for id in 1..=100 {
    client.check("COLLECT", "BATCH {id}")
    client.check("ACK {id}\n{client.read_to_end()}", "OK 1000 {amount_of(1_000)}")
  }

  client.check("COLLECT", "EMPTY")
  client.check(report("2026-11 tide 2", 100_001, i => "T{i}"), "ERR malformed 100002")
}

// The most that one report can change is every line, from one longest name to another.
fn replace_a_full_report(port: net.Port) {
  var client = Client(port)
  service = "s".repeat(32)
  client.check(report("2026-12 {service} 1", 100_000, i => "{i}".pad_start(200, 'x')), "OK 100000")
  client.check(report("2026-12 {service} 2", 100_000, i => "{i}".pad_start(200, 'y')), "OK 200000")

  _ = client.ask("HELD")
  if client.read_to_end() != "END 1000" { panic("the page of held lines isn't full") }
  client.check("MATCH {service} T0 {"0".pad_start(200, 'y')}", "OK 100")
}

fn check_totals(port: net.Port) {
  var client = Client(port)
  client.check(
    "TOTALS",
    "OK reported {amount_of(200_000)} accepted {amount_of(100_000)} "
      + "pending {amount_of(100)} held {amount_of(99_900)}",
  )
}

// A connection counts as 1 MB, and connections may have half of the memory, which is 64 MB here.
fn turn_away_a_client(port: net.Port) {
  var clients = List<Client>()
  for _ in 0..32 {
    var client = Client(port)
    client.check("COLLECT", "EMPTY")
    clients.push(client)
  }

  var extra = Client(port)
  extra.check("COLLECT", "ERR busy")
  if extra.socket.next_line(edit extra.lines) { panic("the connection is still open") }
  for edit client in clients { client.check("COLLECT", "EMPTY") }
}

// A full report needs more than 64 MB to be saved.
fn refuse_a_report_that_doesnt_fit(port: net.Port) {
  var client = Client(port)
  client.check(report("2026-11 tide 1", 100_000, i => "T{i}"), "ERR not_saved")
  client.check("TOTALS", "OK reported 0 0 accepted 0 0 pending 0 0 held 0 0")
}

fn little_memory() -> List<exec.EnvVar> { [exec.EnvVar { name: "STET_MEMORY", value: "64M" }] }

fn with_server<E>(take variables: List<exec.EnvVar> = [], work: fn(net.Port) fails E) {
  program = Env.get("PROGRAM") else panic("PROGRAM isn't set")
  port = settings.port("PORT") else panic("PORT isn't set")
  command = exec.any_program(program, ["--port", "{port}"])
  :started(server) = exec.start(command, exec.Start {
    output: :pipe,
    error: :inherit,
    settings: variables,
  }) else panic("the server didn't start")

  if Exec.stream(server, :output)?.next() is none { panic("the server didn't start") }

  work(port)
  if exec.stop(server, :term, 1m) is not :exited(0) { panic("the server didn't stop cleanly") }
}

fn main() {
  with_server(little_memory(), port => turn_away_a_client(port))
  with_server(little_memory(), port => refuse_a_report_that_doesnt_fit(port))

  with_server(port => {
    settle_a_full_report(port)
    replace_a_full_report(port)
  })

  with_server(port => check_totals(port))
}
