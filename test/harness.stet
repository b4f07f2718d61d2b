// What the scripts share. Each one starts in an empty folder, with the built program's path in
// PROGRAM and a free port in PORT.
import exec
import net
import settings
import streams

const largest = 10_000_000_000

pub type Client { pub socket: net.Conn, pub lines: streams.LineReader }

pub fn Client.new(port: net.Port) -> Client {
  Client { socket: net.connect("127.0.0.1", port), lines: streams.LineReader.new_fail_fast(1_000) }
}

pub fn Client.read_line(edit self) -> Text {
  if not @socket.next_line(edit @lines) { panic("the server closed the connection") }
  @lines.line().utf8_lossy()
}

// Returns the first line of the reply.
pub fn Client.ask(edit self, request: Str) -> Text {
  @socket.add("{request}\n".bytes)
  @read_line()
}

pub fn Client.check(edit self, request: Str, expected: Str) {
  @socket.add("{request}\n".bytes)
  @check_next(expected)
}

pub fn Client.check_next(edit self, expected: Str) {
  line = @read_line()
  if line != expected { panic("expected {expected}, and got {line}") }
}

// Returns a listing's END line.
pub fn Client.read_to_end(edit self) -> Text {
  loop {
    line = @read_line()
    if line.starts_with("END ") { return line }
  }
}

pub fn Client.check_end(edit self, expected: Str) {
  end = @read_to_end()
  if end != expected { panic("expected {expected}, and got {end}") }
}

// Each line has the largest numbers, and each track is in 100 territories.
pub fn report(header: Str, line_count: Int, track: fn(Int) -> Text) -> Text {
  var text = "REPORT {header}\n"
  for i in 0..line_count {
    territory = "{"ABCDEFGHIJ"[i / 10 % 10..][..1]}{"ABCDEFGHIJ"[i % 10..][..1]}"
    text.add("{territory} {largest} {-largest} {track(i / 100)}\n")
  }

  text + "END {line_count} {amount_of(line_count)}"
}

// What that many of `report`'s lines add up to.
pub fn amount_of(line_count: Int) -> Text { "{line_count * largest} {-line_count * largest}" }

// What TOTALS says of books that have only held lines.
pub fn all_held(amount: Str) -> Text {
  "OK reported {amount} accepted 0 0 pending 0 0 held {amount}"
}

pub fn memory(megabytes: Int) -> List<exec.Variable> {
  [exec.Variable { name: "STET_MEMORY", value: "{megabytes}M" }]
}

pub fn with_server<E>(take variables: List<exec.Variable> = [], work: fn(net.Port) fails E) {
  if run_server(variables, :inherit, work) is not none { panic("the server didn't start") }
}

// If the server ends without saying that it's listening, this skips `work` and returns how it
// ended.
pub fn run_server<E>(
  take variables: List<exec.Variable>,
  take log: exec.Stdio,
  work: fn(net.Port) fails E,
) -> exec.StopResult? {
  program = Env.get("PROGRAM") else panic("PROGRAM isn't set")
  port = settings.port("PORT") else panic("PORT isn't set")
  command = exec.any_program(program, ["--port", "{port}"])
  :started(server) = exec.start(command, exec.Start { output: :pipe, error: log, env: variables })
    else panic("the server can't be run")

  if Exec.stream(server, :output)?.next() is none { return exec.wait_for_end(server) }

  work(port)
  if exec.stop(server, :term, 1m) is not :exited(0) { panic("the server didn't stop cleanly") }
  none
}
