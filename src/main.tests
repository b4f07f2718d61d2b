// These tests run the real main on a simulated network, disk and clock. The helpers come first, and
// then a section for each command.
import tasks
import server/scenarios {
  checkpoint, close, kill, power_loss, start, send_sigterm, set_disk_fault, stored_rows, wait,
  write_bytes,
}
import ./protocol

with scenarios

// ## Helpers

fn with_server(scenario: fn()) { scenarios.run(main, settings: ["--port", "8090"], scenario) }

// Sends a request on the named connection, which stays open. Returns the reply, which is empty if
// there wasn't one.
fn send(connection: Str, request: Str) -> Text {
  write_bytes(connection, "{request}\n", 10s).bytes().utf8_lossy().trim_end()
}

// Sends each request from a client of its own, and returns the replies. The test runs many times,
// so that they arrive in different orders.
fn send_at_once(requests: [Str]) -> List<Text> {
  simulate(only: [], () => tasks.map_index(requests.size, i => send("client-{i}", requests[i])))
}

// The test runs many times, with a crash, a power loss, a full disk or a failed sync at each of the
// request's writes in turn. A "whatever fails" test then does what a real client would, and sends
// its request again.
fn send_through_faults(connection: Str, request: Str) -> Text {
  simulate(() => send(connection, request))
}

// This closes every connection, so the test has to go on with new ones.
fn restart_after_power_loss() {
  power_loss()
  start([])
}

// The request for a revision of one of tide's reports, with the right totals.
fn report_request(revision: Int, lines: [Str], month: Str = "2026-11") -> Text {
  var request = "REPORT {month} tide {revision}\n", plays = 0, cents = 0
  for line in lines {
    parsed = protocol.parse_report_line(line) else panic("a bad line")
    request.add("{line}\n")
    plays += parsed.plays
    cents += parsed.cents
  }

  "{request}END {lines.size} {plays} {cents}"
}

fn revise(revision: Int, lines: [Str], month: Str = "2026-11") -> Text {
  send("service", report_request(revision, lines, month))
}

// Sends the first six lines of a report, which takes just under five minutes.
fn trickle_report(connection: Str, revision: Int) {
  expect not write_bytes(connection, "REPORT 2026-11 tide {revision}\n", 45s).is_closed()
  for _ in 0..5 {
    expect not write_bytes(connection, "US 1 1 A\n", 50s).is_closed()
  }
}

// ## Books to start from

const empty_books: Str = "OK reported 0 0 accepted 0 0 pending 0 0 held 0 0"

// Adds the tracks A and B, and sends revision 1 of tide's report.
fn send_first_report(lines: [Str] = first_lines, month: Str = "2026-11") {
  expect send("editor", "TRACK A\nTRACK B") == "OK 0\nOK 0"
  expect revise(1, lines, month) == "OK {lines.size}"
}

// Two of these are pending, and make `first_batch`. The third is held.
const first_lines: List<Str> = ["US 10 4 A", "DE 5 2 A", "US 3 1 Song B"]
const first_batch: Str = "BATCH 1\n1 2026-11 tide DE 5 2 A\n2 2026-11 tide US 10 4 A\nEND 2 15 6"

// November's lines, for the tests that send them as December's by mistake.
const mistaken_lines: List<Str> = ["US 1000 400 A", "US 250 100 B", "DE 50 20 Song"]

const limited_batch: Str = """
  BATCH 1
  1 2026-11 tide DE 500 200 A
  2 2026-11 tide US 1000 400 A
  3 2026-11 tide US 250 100 B
  END 3 1750 700
  """

// Gives tide a limit of 100, and leaves its first revision in `limited_batch`.
fn collect_limited_report() {
  expect send("owner", "LIMIT tide 100") == "OK"
  send_first_report(["US 1000 400 A", "DE 500 200 A", "US 250 100 B"])
  expect send("accountant", "COLLECT") == limited_batch
}

fn accept_limited_report() {
  collect_limited_report()
  expect send("accountant", "ACK 1\nEND 3 1750 700") == "OK 3 1750 700"
}

fn stop_limited_report() {
  accept_limited_report()
  expect revise(2, ["US 1000 400 A"]) == "OK 2 STOPPED"
}

// ## The examples in README.md

const readme: Str = embed "../README.md"

// A request's lines are indented by four spaces there, and a reply's by eight.
test "README.md's session runs as shown" {
  with_server(() => {
    var requests = List<Str>(), replies = List<Str>()
    for line in readme.lines() {
      if line.strip_prefix("        ") is some(reply) {
        replies.push(reply)
      } else if line.strip_prefix("    ") is some(request) {
        requests.push(request)
      }
    }

    expect not replies.is_empty()
    expect send("newcomer", requests.join("\n")) == replies.join("\n")
  })
}

// ## Connections

test "a line that isn't a command closes the connection, and the lines after it aren't run" {
  with_server(() => {
    for index, line in [concat(["HELLO"]), concat(["TRACK ", "x".repeat(600)]), [0xff], []] {
      reply = write_bytes("stranger-{index}", concat([line, "\nTRACK A\n"]), 1s)
      expect reply.bytes() == "ERR malformed 1\n"
      expect reply.is_closed()
    }

    expect stored_rows("catalog").is_empty()
  })
}

test "a request whose last line is cut off changes nothing" {
  with_server(() => {
    for request in ["TRACK A", "REPORT 2026-11 tide 1\nUS 1 1 A\nEND 1 1 1"] {
      expect write_bytes("cut-off", request, 1s).bytes() == ""
      close("cut-off")
    }

    expect send("auditor", "TOTALS") == empty_books
    expect stored_rows("catalog").is_empty()
  })
}

test "a connection is closed after a minute of silence, between requests or inside one" {
  with_server(() => {
    request: Str = each("TOTALS\n", "REPORT 2026-11 tide 1\nUS 1 1 A\n")
    _ = write_bytes("silent", request, 100ms)
    expect not write_bytes("silent", "", 59s).is_closed()

    last = write_bytes("silent", "", 2s)
    expect last.is_closed() and last.bytes() == ""
    expect send("auditor", "TOTALS") == empty_books
  })
}

test "each request has five minutes to arrive, though its client is never silent for long" {
  with_server(() => {
    trickle_report("service", 1)
    expect send("service", "END 5 5 5") == "OK 1"

    trickle_report("service", 2)
    last = write_bytes("service", "US 1 1 A\n", 10s)
    expect last.is_closed() and last.bytes() == ""
    expect send("auditor", "TOTALS") == "OK reported 5 5 accepted 0 0 pending 0 0 held 5 5"
  })
}

test "a change that can't be saved isn't confirmed" {
  with_server(() => {
    expect send("editor", "TRACK A") == "OK 0"
    set_disk_fault(:full)
    expect send("editor", "TRACK B") == "ERR not_saved"
    set_disk_fault(:ok)
    expect send("editor", "TRACK B") == "OK 0"
  })
}

test "a shutdown doesn't wait for an idle client" {
  with_server(() => {
    expect send("editor", "TRACK A") == "OK 0"
    since = checkpoint()
    send_sigterm()
    expect since.exit_codes() == [0]
    elapsed_ms = checkpoint().at - since.at
    expect elapsed_ms < 1000
  })
}

// ## TRACK and MATCH

test "a track is added to the catalog once" {
  with_server(() => {
    expect send("editor", "TRACK A\nTRACK B\r\nTRACK A") == "OK 0\nOK 0\nOK 0"
    expect stored_rows("catalog").size == 2
  })
}

test "a line that's matched while a batch is out enters the next one" {
  with_server(() => {
    send_first_report()
    expect send("accountant", "COLLECT") == first_batch
    expect send("editor", "MATCH tide C Song B") == "ERR no_such_track"
    expect send("editor", "TRACK C\nMATCH tide C Song B") == "OK 0\nOK 1"

    expect send("accountant", "COLLECT") == first_batch
    expect send("accountant", "ACK 1\nEND 2 15 6") == "OK 2 15 6"
    expect send("accountant", "COLLECT") == "BATCH 2\n1 2026-11 tide US 3 1 C\nEND 1 3 1"
  })
}

test "a match wins over an id, and the accountants can accept just half of it" {
  with_server(() => {
    expect send("owner", "LIMIT tide 0") == "OK"
    send_first_report(["US 10 4 A"])
    expect send("accountant", "COLLECT") == "BATCH 1\n1 2026-11 tide US 10 4 A\nEND 1 10 4"
    expect send("accountant", "ACK 1\nEND 1 10 4") == "OK 1 10 4"

    expect send("editor", "MATCH tide B A") == "OK 1"
    expect send("owner", "REPORTS") == "2026-11 tide 1 0 CLEAR\nEND 1"
    expect send("accountant", "COLLECT")
      == "BATCH 2\n1 2026-11 tide US -10 -4 A\n2 2026-11 tide US 10 4 B\nEND 2 0 0"
    expect send("accountant", "ACK 2\nREJECT 1 closed\nEND 2 0 0") == "OK 1 10 4"
    expect send("auditor", "TOTALS") == "OK reported 10 4 accepted 20 8 pending 0 0 held -10 -4"
  })
}

test "whatever fails, a track, a match or a release is kept whole if it was confirmed" {
  with_server(() => {
    send_first_report()
    expect send("service", "REPORT 2026-12 tide 1\nUS 2 2 C\nDE 1 1 C\nUS 4 4 Song B\nEND 3 7 7")
      == "OK 3"
    expect send("accountant", "COLLECT") == first_batch
    expect send("accountant", "ACK 1\nREJECT 1 why\nEND 2 15 6") == "OK 1 10 4"

    // Each has the reply that it gets the first time, and the one that it gets after that.
    (request, first, again, freed): (Str, Str, Str, Str) = each(
      ("TRACK C", "OK 2", "OK 0", "pending 3 3 held 12 7"),
      ("MATCH tide A Song B", "OK 2", "OK 0", "pending 7 5 held 8 5"),
      ("RELEASE 2026-11 tide DE A", "OK", "ERR not_rejected", "pending 5 2 held 10 8"),
    )
    reply = send_through_faults("editor", request)
    expect reply is "" | "ERR not_saved" | "ERR maybe_saved" or reply == first

    retry = send("retry", request)
    expect retry == again or (retry == first and reply != first)
    if reply == "ERR not_saved" { expect retry == first }

    restart_after_power_loss()
    expect send("auditor", "TOTALS") == "OK reported 25 14 accepted 10 4 {freed}"
  })
}

// ## REPORT

test "a report is taken only if it's whole and its control totals match" {
  with_server(() => {
    report = "REPORT 2026-11 tide 1\nUS 10 4 A\nDE 5 2 A"
    for end in ["END 1 15 6", "END 2 14 6", "END 2 15 7"] {
      expect send("service", "{report}\n{end}") == "ERR wrong_totals"
    }

    expect send("cut-off", report) == ""
    close("cut-off")
    expect send("garbled", "{report}\nUS x 1 A\nEND 2 15 6") == "ERR malformed 4"

    expect send("service", "{report}\nEND 2 15 6") == "OK 2"
    expect send("service", "{report}\nEND 2 15 6") == "OK 0"
    expect send("service", "REPORT 2026-11 tide 1\nEND 0 0 0") == "ERR conflict"
  })
}

test "a name's limit is in bytes, and not in characters" {
  with_server(() => {
    too_long = "REPORT 2026-11 tide 1\nUS 1 1 {"é".repeat(101)}\nEND 1 1 1\n"
    refusal = write_bytes("first", too_long, 1s)
    expect refusal.bytes() == "ERR malformed 2\n" and refusal.is_closed()
    expect revise(1, ["US 1 1 {"é".repeat(100)}"]) == "OK 1"
  })
}

test "a report waits while eight others are arriving, and other commands don't" {
  with_server(() => {
    for i in 0..8 {
      _ = write_bytes("slow-{i}", "REPORT 2026-11 slow-{i} 1\n", 1s)
    }

    expect send("service", "REPORT 2026-11 tide 1\nUS 1 1 A\nEND 1 1 1") == ""
    expect send("accountant", "COLLECT") == "EMPTY"
    close("slow-0")
    expect write_bytes("service", "", 1s).bytes() == "OK 1\n"
  })
}

test "a report that has waited a minute is refused as busy, and can be sent again" {
  with_server(() => {
    report = "REPORT 2026-11 tide 1\nUS 1 1 A\nEND 1 1 1"
    for i in 0..8 {
      _ = write_bytes("slow-{i}", "REPORT 2026-11 slow-{i} 1\n", 1ms)
    }

    expect write_bytes("service", "{report}\n", 30s).bytes() == ""

    // The others keep their places by sending a line.
    for i in 0..8 { _ = write_bytes("slow-{i}", "US 1 1 A\n", 1ms) }
    expect write_bytes("service", "", 28s).bytes() == ""
    refusal = write_bytes("service", "", 3s)
    expect refusal.bytes() == "ERR busy\n" and refusal.is_closed()
    expect send("auditor", "TOTALS") == empty_books

    expect send("slow-0", "END 1 1 1") == "OK 1"
    expect send("retry", report) == "OK 1"
  })
}

test "whatever fails, a revision is taken whole or not at all, and only once" {
  with_server(() => {
    send_first_report()
    revision = "REPORT 2026-11 tide 2\nUS 9 9 A\nEND 1 9 9"
    reply = send_through_faults("service", revision)

    retry = send("retry", revision)
    expect retry == "OK 0" or (retry == "OK 3" and (reply == "" or reply.starts_with("ERR")))
    if reply == "ERR not_saved" { expect retry == "OK 3" }
    expect send("auditor", "TOTALS") == "OK reported 9 9 accepted 0 0 pending 9 9 held 0 0"
  })
}

// ## COLLECT and BATCH

test "a batch orders its tracks by the bytes of their ids" {
  with_server(() => {
    expect send("editor", "TRACK a\nTRACK 9\nTRACK 10") == "OK 0\nOK 0\nOK 0"
    send_first_report(["US 1 1 a", "US 1 1 B", "US 1 1 9", "US 1 1 10"])
    expect send("accountant", "COLLECT").lines() == [
      "BATCH 1",
      "1 2026-11 tide US 1 1 10",
      "2 2026-11 tide US 1 1 9",
      "3 2026-11 tide US 1 1 B",
      "4 2026-11 tide US 1 1 a",
      "END 4 4 4",
    ]
  })
}

test "a sealed batch reads the same after a correction and a power failure" {
  with_server(() => {
    expect send("accountant", "COLLECT\nBATCH 1") == "EMPTY\nERR no_such_batch"
    send_first_report()
    expect send("accountant", "COLLECT") == first_batch
    expect send("service", "REPORT 2026-11 tide 2\nEND 0 0 0") == "OK 3"

    restart_after_power_loss()
    expect send("later", "COLLECT") == first_batch
    expect send("later", "BATCH 1") == first_batch
  })
}

test "clients that collect at once get the same batch" {
  with_server(() => {
    send_first_report()
    collected = send_at_once(["COLLECT", "COLLECT", "COLLECT"])
    expect collected.all(reply => reply == first_batch)
  })
}

test "a second client isn't given a batch that's still on its way to the disk" {
  with_server(() => {
    send_first_report()
    set_disk_fault(:slow(5s))
    for client in ["first", "second"] { expect write_bytes(client, "COLLECT\n", 1s).bytes() == "" }
    expect send("reader", "BATCH 1") == "ERR no_such_batch"
    expect write_bytes("second", "", 20s).bytes() == "{first_batch}\n"
  })
}

test "whatever fails, a batch that a client has seen is never sealed differently" {
  with_server(() => {
    send_first_report()
    reply = send_through_faults("accountant", "COLLECT")

    expect send("retry", "REPORT 2026-11 tide 2\nUS 9 9 A\nEND 1 9 9") == "OK 3"
    retry = send("retry", "COLLECT")
    is_new = retry == "BATCH 1\n1 2026-11 tide US 9 9 A\nEND 1 9 9"
    expect retry == first_batch or (is_new and not reply.starts_with("BATCH"))
  })
}

// ## ACK

test "a wrong acknowledgment is refused, and leaves the batch open" {
  with_server(() => {
    send_first_report()
    expect send("accountant", "COLLECT") == first_batch
    for end in [
      "END 1 15 6",
      "END 2 16 6",
      "END 2 15 5",
      "END 2 6 15",
      "REJECT 1 why\nEND 1 10 4",
    ] {
      expect send("accountant", "ACK 1\n{end}") == "ERR wrong_totals"
    }

    expect send("accountant", "ACK 2\nEND 2 15 6") == "ERR no_such_batch"
    expect send("accountant", "ACK 1\nREJECT 3 why\nEND 2 15 6") == "ERR no_such_line"
    expect send("twice", "ACK 1\nREJECT 1 why\nREJECT 1 why\nEND 2 15 6") == "ERR malformed 3"
    expect send("accountant", "COLLECT") == first_batch
  })
}

test "an acknowledgment can be repeated, but not changed" {
  with_server(() => {
    send_first_report()
    expect send("accountant", "COLLECT") == first_batch
    for _ in 0..2 {
      expect send("accountant", "ACK 1\nREJECT 1 no contract\nEND 2 15 6") == "OK 1 10 4"
    }

    expect send("accountant", "ACK 1\nEND 2 15 6") == "ERR acknowledged"
    expect send("accountant", "COLLECT") == "EMPTY"
    expect send("accountant", "BATCH 1") == first_batch
  })
}

test "a repeated acknowledgment may list its rejections in another order, even after a crash" {
  with_server(() => {
    send_first_report(["US 10 4 A", "US 7 3 B"])
    expect send("accountant", "COLLECT")
      == "BATCH 1\n1 2026-11 tide US 10 4 A\n2 2026-11 tide US 7 3 B\nEND 2 17 7"
    expect send("accountant", "ACK 1\nREJECT 1 early\nREJECT 2 late\nEND 2 17 7") == "OK 0 0 0"

    kill()
    start([])
    expect send("later", "ACK 1\nREJECT 2 late\nREJECT 1 early\nEND 2 17 7") == "OK 0 0 0"
    expect send("later", "ACK 1\nREJECT 1 late\nREJECT 2 early\nEND 2 17 7") == "ERR acknowledged"
  })
}

test "of the clients that acknowledge a batch differently at once, only one succeeds" {
  with_server(() => {
    send_first_report()
    expect send("accountant", "COLLECT") == first_batch
    answers = send_at_once(["ACK 1\nREJECT 1 why\nEND 2 15 6", "ACK 1\nREJECT 2 why\nEND 2 15 6"])
    expect answers == ["OK 1 10 4", "ERR acknowledged"]
      or answers == ["ERR acknowledged", "OK 1 5 2"]
  })
}

test "whatever fails, a confirmed acknowledgment is kept, and no line is accepted twice" {
  with_server(() => {
    send_first_report()
    expect send("accountant", "COLLECT") == first_batch
    acknowledgment = "ACK 1\nREJECT 1 why\nEND 2 15 6"
    reply = send_through_faults("accountant", acknowledgment)

    if reply.starts_with("OK") { expect send("retry", "COLLECT") == "EMPTY" }
    expect send("retry", acknowledgment) == "OK 1 10 4"

    restart_after_power_loss()
    expect send("auditor", "TOTALS") == "OK reported 18 7 accepted 10 4 pending 0 0 held 8 3"
  })
}

// ## HELD and RELEASE

test "a rejected line is listed with its reason until it's released" {
  with_server(() => {
    send_first_report()
    expect send("accountant", "COLLECT") == first_batch
    expect send("accountant", "ACK 1\nREJECT 1 no contract\nEND 2 15 6") == "OK 1 10 4"

    unmatched = "UNMATCHED 2026-11 tide US 3 1 Song B"
    expect send("editor", "HELD")
      == "REJECTED 2026-11 tide DE 5 2 A no contract\n{unmatched}\nEND 2"
    expect send("editor", "HELD 2026-11 tide DE A") == "{unmatched}\nEND 1"
    expect send("editor", "HELD 2026-11 tide US Song B") == "END 0"

    expect send("editor", "RELEASE 2026-11 tide DE A") == "OK"
    expect send("editor", "RELEASE 2026-11 tide DE A") == "ERR not_rejected"
    expect send("accountant", "COLLECT") == "BATCH 2\n1 2026-11 tide DE 5 2 A\nEND 1 5 2"
  })
}

test "a line that's rejected again has the new reason, and the same release frees it again" {
  with_server(() => {
    send_first_report(["US 10 4 A"])
    contents = "1 2026-11 tide US 10 4 A\nEND 1 10 4"
    first_rejection = "ACK 1\nREJECT 1 no contract\nEND 1 10 4"
    expect send("accountant", "COLLECT") == "BATCH 1\n{contents}"
    expect send("accountant", first_rejection) == "OK 0 0 0"
    expect send("editor", "RELEASE 2026-11 tide US A") == "OK"

    expect send("accountant", "COLLECT") == "BATCH 2\n{contents}"
    expect send("accountant", "ACK 2\nREJECT 1 still none\nEND 1 10 4") == "OK 0 0 0"
    expect send("accountant", first_rejection) == "OK 0 0 0"
    expect send("editor", "HELD") == "REJECTED 2026-11 tide US 10 4 A still none\nEND 1"
    expect send("editor", "RELEASE 2026-11 tide US A") == "OK"
    expect send("accountant", "COLLECT") == "BATCH 3\n{contents}"
  })
}

// The store doesn't save its indexes, which are how each of these commands finds its lines.
test "after a restart, held lines keep their causes, and can still be freed" {
  with_server(() => {
    send_first_report()
    expect send("service", "REPORT 2026-12 tide 1\nUS 2 2 C\nEND 1 2 2") == "OK 1"
    expect send("accountant", "COLLECT") == first_batch
    expect send("accountant", "ACK 1\nREJECT 1 no contract\nEND 2 15 6") == "OK 1 10 4"

    restart_after_power_loss()
    expect send("later", "HELD").lines() == [
      "REJECTED 2026-11 tide DE 5 2 A no contract",
      "UNMATCHED 2026-11 tide US 3 1 Song B",
      "UNMATCHED 2026-12 tide US 2 2 C",
      "END 3",
    ]
    expect send("later", "TRACK C\nMATCH tide A Song B\nRELEASE 2026-11 tide DE A")
      == "OK 1\nOK 1\nOK"
    expect send("later", "COLLECT").lines() == [
      "BATCH 2",
      "1 2026-11 tide DE 5 2 A",
      "2 2026-11 tide US 3 1 A",
      "3 2026-12 tide US 2 2 C",
      "END 3 10 5",
    ]
  })
}

// ## TOTALS

test "the totals follow each line from pending to accepted or held" {
  with_server(() => {
    send_first_report()
    before_acknowledgment = "OK reported 18 7 accepted 0 0 pending 15 6 held 3 1"
    expect send("auditor", "TOTALS") == before_acknowledgment
    expect send("accountant", "COLLECT") == first_batch
    expect send("auditor", "TOTALS") == before_acknowledgment

    expect send("accountant", "ACK 1\nREJECT 1 why\nEND 2 15 6") == "OK 1 10 4"
    expect send("service", "REPORT 2026-12 tide 1\nUS 100 -40 A\nEND 1 100 -40") == "OK 1"
    expect send("auditor", "TOTALS") == "OK reported 118 -33 accepted 10 4 pending 100 -40 held 8 3"
    expect send("auditor", "TOTALS 2026-11 tide")
      == "OK reported 18 7 accepted 10 4 pending 0 0 held 8 3"
    expect send("auditor", "TOTALS 2026-11 wave") == empty_books
  })
}

// ## REPORTS

test "reports are listed by month and then service, after the one that's named" {
  with_server(() => {
    expect send("owner", "REPORTS\nLIMIT tide 100") == "END 0\nOK"
    for id in ["2026-12 a", "2026-11 wave", "2026-11 tide-2", "2026-11 tide"] {
      expect send("service", "REPORT {id} 3\nEND 0 0 0") == "OK 0"
    }

    expect send("service", "REPORT 2026-11 tide 7\nUS 1 -5 A\nEND 1 1 -5") == "OK 1"
    rest = "2026-11 tide-2 3 0 CLEAR\n2026-11 wave 3 0 CLEAR\n2026-12 a 3 0 CLEAR"
    expect send("owner", "REPORTS") == "2026-11 tide 7 5 CLEAR\n{rest}\nEND 4"
    expect send("owner", "REPORTS 2026-11 tide") == "{rest}\nEND 3"
    expect send("owner", "REPORTS 2026-11 zzz") == "2026-12 a 3 0 CLEAR\nEND 1"
    expect send("owner", "REPORTS 2026-12 a") == "END 0"
  })
}

// ## LIMIT, and the stops that it leads to

test "a service's limit can be set, changed and removed, even before its first report" {
  with_server(() => {
    expect send("owner", "LIMIT tide\nLIMIT tide none") == "OK none\nOK"
    for limit in ["100", "0", "9223372036854775807", "none"] {
      expect send("owner", "LIMIT tide {limit}") == "OK"
      expect send("owner", "LIMIT tide\nLIMIT wave") == "OK {limit}\nOK none"
    }
  })
}

test "small corrections add up, and don't cancel" {
  with_server(() => {
    accept_limited_report()
    expect revise(2, ["US 1000 460 A", "DE 500 200 A", "US 250 60 B"]) == "OK 2"
    expect send("owner", "REPORTS") == "2026-11 tide 2 100 CLEAR\nEND 1"
    expect revise(3, ["US 1000 461 A", "DE 500 200 A", "US 250 60 B"]) == "OK 1 STOPPED"
    expect send("owner", "REPORTS") == "2026-11 tide 3 101 STOPPED\nEND 1"
    expect send("owner", "HELD")
      == "STOPPED 2026-11 tide US 0 61 A\nSTOPPED 2026-11 tide US 0 -40 B\nEND 2"
  })
}

test "a new name moves nothing if it's matched, and all of its cents twice if it isn't" {
  with_server(() => {
    accept_limited_report()
    expect send("editor", "MATCH tide A Song") == "OK 0"
    expect revise(2, ["US 1000 400 Song", "DE 500 200 Song", "US 250 100 B"]) == "OK 4"
    expect send("owner", "REPORTS") == "2026-11 tide 2 0 CLEAR\nEND 1"
    expect revise(3, ["US 1000 400 Song", "DE 500 200 Song", "US 250 100 Tune"]) == "OK 2 STOPPED"
    expect send("owner", "REPORTS") == "2026-11 tide 3 200 STOPPED\nEND 1"
    expect send("owner", "HELD")
      == "STOPPED 2026-11 tide US -250 -100 B\nUNMATCHED 2026-11 tide US 250 100 Tune\nEND 2"

    expect send("editor", "MATCH tide B Tune") == "OK 1"
    expect send("owner", "PREVIEW 2026-11 tide") == "PREVIEW 3\nEND 0 0 0"
    expect send("owner", "APPROVE 2026-11 tide 3") == "OK 0"
    expect send("accountant", "COLLECT") == "EMPTY"
  })
}

test "a lowered limit stops a report only at the next revision that adds to its movement" {
  with_server(() => {
    accept_limited_report()
    expect revise(2, ["US 1000 400 A", "DE 500 200 A", "US 250 160 B"]) == "OK 1"
    expect send("owner", "LIMIT tide 10") == "OK"
    expect revise(3, ["US 1000 400 A", "DE 500 200 A", "US 900 160 B"]) == "OK 1"
    expect send("owner", "REPORTS") == "2026-11 tide 3 60 CLEAR\nEND 1"
    expect revise(4, ["US 1000 400 A", "DE 500 200 A", "US 900 159 B"]) == "OK 1 STOPPED"
    expect send("owner", "REPORTS") == "2026-11 tide 4 61 STOPPED\nEND 1"
    expect send("owner", "LIMIT tide -1") == "ERR malformed 1"
  })
}

test "a batch that's out when its report is stopped is acknowledged as usual" {
  with_server(() => {
    collect_limited_report()
    expect revise(2, ["US 2000 800 A", "DE 500 200 A", "US 250 100 B"]) == "OK 1 STOPPED"
    expect send("accountant", "COLLECT") == limited_batch
    expect send("accountant", "ACK 1\nREJECT 2 too low\nREJECT 3 no contract\nEND 3 1750 700")
      == "OK 1 500 200"
    expect send("owner", "HELD")
      == "STOPPED 2026-11 tide US 2000 800 A\nREJECTED 2026-11 tide US 250 100 B no contract\nEND 2"

    expect send("editor", "RELEASE 2026-11 tide US A") == "ERR not_rejected"
    expect send("editor", "RELEASE 2026-11 tide US B") == "OK"
    expect send("accountant", "COLLECT") == "EMPTY"
    expect send("owner", "APPROVE 2026-11 tide 2") == "OK 2"
  })
}

test "a stop leaves other months alone, and outlasts its limit and a crash" {
  with_server(() => {
    stop_limited_report()
    expect revise(1, ["US 9000 3600 A"], month: "2026-12") == "OK 1"
    expect send("accountant", "COLLECT")
      == "BATCH 2\n1 2026-12 tide US 9000 3600 A\nEND 1 9000 3600"
    expect send("owner", "LIMIT tide none") == "OK"

    restart_after_power_loss()
    expect send("later", "LIMIT tide") == "OK none"
    expect send("later", "REPORTS") == "2026-11 tide 2 300 STOPPED\n2026-12 tide 1 0 CLEAR\nEND 2"
    expect send("later", "REPORTS 2026-11 tide") == "2026-12 tide 1 0 CLEAR\nEND 1"
    expect send("later", "PREVIEW 2026-12 tide") == "ERR not_stopped"
    expect send("later", "ACK 2\nEND 1 9000 3600\nCOLLECT") == "OK 1 9000 3600\nEMPTY"
  })
}

test "a movement that's under the limit still counts after a power failure" {
  with_server(() => {
    accept_limited_report()
    expect revise(2, ["US 1000 400 A", "DE 500 200 A"]) == "OK 1"

    restart_after_power_loss()
    expect send("later", "REPORT 2026-11 tide 3\nUS 1000 401 A\nDE 500 200 A\nEND 2 1500 601")
      == "OK 1 STOPPED"
  })
}

test "whatever fails, a confirmed limit is kept" {
  with_server(() => {
    expect send("owner", "LIMIT tide 100") == "OK"
    limit: Str = each("7", "none")
    reply = send_through_faults("owner", "LIMIT tide {limit}")
    expect reply is "OK" | "" | "ERR not_saved" | "ERR maybe_saved"

    restart_after_power_loss()
    kept = send("later", "LIMIT tide")
    expect (kept == "OK {limit}" and reply != "ERR not_saved")
      or (kept == "OK 100" and reply != "OK")
  })
}

test "whatever fails, a revision is never kept without its stop, and its movement counts once" {
  with_server(() => {
    accept_limited_report()
    revision = "REPORT 2026-11 tide 2\nUS 1000 400 A\nEND 1 1000 400"
    reply = send_through_faults("service", revision)
    expect reply is "OK 2 STOPPED" | "" | "ERR not_saved" | "ERR maybe_saved"

    restart_after_power_loss()
    expect send("later", "COLLECT") == "EMPTY"
    retry = send("later", revision)
    expect retry == "OK 0 STOPPED" or (retry == "OK 2 STOPPED" and reply != retry)
    if reply == "ERR not_saved" { expect retry == "OK 2 STOPPED" }
    expect send("later", "REPORTS") == "2026-11 tide 2 300 STOPPED\nEND 1"
    expect send("later", "HELD")
      == "STOPPED 2026-11 tide DE -500 -200 A\nSTOPPED 2026-11 tide US -250 -100 B\nEND 2"
  })
}

// ## PREVIEW

test "a preview shows the money of a renamed track, before and after it's matched" {
  with_server(() => {
    send_first_report(["US 1000 400 A"])
    expect send("accountant", "COLLECT") == "BATCH 1\n1 2026-11 tide US 1000 400 A\nEND 1 1000 400"
    expect send("accountant", "ACK 1\nEND 1 1000 400") == "OK 1 1000 400"
    expect send("owner", "LIMIT tide 100") == "OK"
    expect revise(2, ["US 1000 90000 A (Live)"]) == "OK 2 STOPPED"
    expect send("owner", "PREVIEW 2026-11 tide")
      == "PREVIEW 2\n1 -1000 -400 A\nUNMATCHED 1 1000 90000\nEND 1 -1000 -400"

    expect send("editor", "MATCH tide A A (Live)") == "OK 1"
    expect send("owner", "PREVIEW 2026-11 tide") == "PREVIEW 2\n1 0 89600 A\nEND 1 0 89600"
  })
}

test "a preview counts just its own report's unmatched lines, from any revision" {
  with_server(() => {
    send_first_report(["US 1000 400 A"])
    expect revise(2, ["US 1000 400 A", "DE 50 20 Song"]) == "OK 1"
    expect send("service", "REPORT 2026-11 wave 1\nUS 5 2 Song\nEND 1 5 2") == "OK 1"
    expect send("owner", "LIMIT tide 100") == "OK"
    expect revise(3, ["DE 50 20 Song", "US 0 -20 Song"]) == "OK 2 STOPPED"
    expect send("owner", "PREVIEW 2026-11 tide") == "PREVIEW 3\nUNMATCHED 2 50 0\nEND 0 0 0"
    expect send("owner", "APPROVE 2026-11 tide 3") == "OK 0"
  })
}

test "a preview shows unmatched lines that add up to nothing" {
  with_server(() => {
    send_first_report(["US 1000 400 A"])
    expect send("owner", "LIMIT tide 100") == "OK"
    expect revise(2, ["US 0 900 Song", "US 0 -900 Tune"]) == "OK 3 STOPPED"
    expect send("owner", "PREVIEW 2026-11 tide") == "PREVIEW 2\nUNMATCHED 2 0 0\nEND 0 0 0"
  })
}

test "a preview leaves out a rejected line until it's released" {
  with_server(() => {
    send_first_report(["US 10 4 A"])
    expect send("accountant", "COLLECT") == "BATCH 1\n1 2026-11 tide US 10 4 A\nEND 1 10 4"
    expect send("accountant", "ACK 1\nREJECT 1 why\nEND 1 10 4") == "OK 0 0 0"
    expect send("owner", "LIMIT tide 5") == "OK"
    expect revise(2, ["US 10 4 A", "US 7 3 B", "DE 9 6 Song"]) == "OK 2 STOPPED"
    expect send("owner", "PREVIEW 2026-11 tide") == "PREVIEW 2\n1 7 3 B\nUNMATCHED 1 9 6\nEND 1 7 3"

    expect send("editor", "RELEASE 2026-11 tide US A") == "OK"
    expect send("owner", "PREVIEW 2026-11 tide")
      == "PREVIEW 2\n1 10 4 A\n1 7 3 B\nUNMATCHED 1 9 6\nEND 2 17 7"
    expect send("owner", "APPROVE 2026-11 tide 2") == "OK 2"
  })
}

test "a preview lists 1,000 tracks, and its last line covers them all" {
  with_server(() => {
    // These come first, since they take long enough for an idle connection to be closed.
    tracks = List.filled_by(1_001, i => "T{i.zero_pad(4)}")
    for id in tracks { expect send("editor", "TRACK {id}") == "OK 0" }
    accept_limited_report()

    first = tracks.map(id => "US 1 1 {id}")
    expect revise(1, first.map(line => line[..]), month: "2026-12") == "OK 1001"
    second = tracks.map(id => "US 2 3 {id}")
    expect revise(2, second.map(line => line[..]), month: "2026-12") == "OK 1001 STOPPED"

    listed = tracks[..1_000].map(id => "1 2 3 {id}").join("\n")
    expect send("owner", "PREVIEW 2026-12 tide") == "PREVIEW 2\n{listed}\nEND 1001 2002 3003"
    expect send("owner", "APPROVE 2026-12 tide 2") == "OK 1001"
  })
}

// ## APPROVE

test "a large correction is held until its latest revision is approved" {
  with_server(() => {
    send_first_report()
    expect send("owner", "LIMIT tide 5\nAPPROVE 2026-11 tide 1") == "OK\nERR not_stopped"
    expect send("service", "REPORT 2026-11 tide 2\nUS 9 9 A\nEND 1 9 9") == "OK 3 STOPPED"
    expect send("accountant", "COLLECT") == "EMPTY"
    expect send("owner", "HELD") == "STOPPED 2026-11 tide US 9 9 A\nEND 1"
    expect send("owner", "REPORTS") == "2026-11 tide 2 8 STOPPED\nEND 1"
    expect send("owner", "PREVIEW 2026-11 tide") == "PREVIEW 2\n1 9 9 A\nEND 1 9 9"

    expect send("owner", "PREVIEW 2026-11 wave") == "ERR not_stopped"
    expect send("owner", "APPROVE 2026-11 wave 2") == "ERR not_stopped"
    expect send("owner", "APPROVE 2026-11 tide 1") == "ERR wrong_revision"
    expect send("owner", "APPROVE 2026-11 tide 2") == "OK 1"
    expect send("service", "REPORT 2026-11 tide 2\nUS 9 9 A\nEND 1 9 9") == "OK 0"
    expect send("accountant", "COLLECT") == "BATCH 1\n1 2026-11 tide US 9 9 A\nEND 1 9 9"
  })
}

test "a report that's cut off is stopped, and once it's mended only the real change is booked" {
  with_server(() => {
    stop_limited_report()
    expect revise(2, ["US 1000 400 A"]) == "OK 0 STOPPED"
    expect send("accountant", "COLLECT") == "EMPTY"
    expect send("auditor", "TOTALS")
      == "OK reported 1000 400 accepted 1750 700 pending 0 0 held -750 -300"
    expect send("owner", "PREVIEW 2026-11 tide")
      == "PREVIEW 2\n1 -500 -200 A\n1 -250 -100 B\nEND 2 -750 -300"

    expect revise(3, ["US 1000 400 A", "DE 500 200 A", "US 260 104 B"]) == "OK 2 STOPPED"
    expect send("owner", "REPORTS") == "2026-11 tide 3 604 STOPPED\nEND 1"
    expect send("owner", "APPROVE 2026-11 tide 2") == "ERR wrong_revision"
    expect send("owner", "APPROVE 2026-11 tide 3") == "OK 1"
    expect send("owner", "APPROVE 2026-11 tide 3") == "ERR not_stopped"
    expect send("owner", "REPORTS") == "2026-11 tide 3 0 CLEAR\nEND 1"
    expect send("accountant", "COLLECT") == "BATCH 2\n1 2026-11 tide US 10 4 B\nEND 1 10 4"
  })
}

test "whatever fails, an approval is kept whole if it was confirmed" {
  with_server(() => {
    stop_limited_report()
    reply = send_through_faults("owner", "APPROVE 2026-11 tide 2")
    expect reply is "OK 2" | "" | "ERR not_saved" | "ERR maybe_saved"

    restart_after_power_loss()
    retry = send("later", "APPROVE 2026-11 tide 2")
    expect retry == "ERR not_stopped" or (retry == "OK 2" and reply != retry)
    if reply == "ERR not_saved" { expect retry == "OK 2" }
    expect send("later", "REPORTS") == "2026-11 tide 2 0 CLEAR\nEND 1"
    expect send("later", "TOTALS")
      == "OK reported 1000 400 accepted 1750 700 pending -750 -300 held 0 0"
  })
}

// ## WITHDRAW, and the late copies that it turns away

test "a report for the wrong month is withdrawn, and the right ones are then taken" {
  with_server(() => {
    send_first_report(mistaken_lines, month: "2026-12")
    expect send("owner", "WITHDRAW 2026-12 tide 1") == "OK 3"
    expect send("owner", "WITHDRAW 2026-12 tide 1") == "ERR no_such_report"
    expect send("owner", "REPORTS\nHELD\nCOLLECT") == "END 0\nEND 0\nEMPTY"
    expect send("auditor", "TOTALS 2026-12 tide") == empty_books

    expect revise(1, mistaken_lines) == "OK 3"
    expect revise(1, ["US 7 3 A"], month: "2026-12") == "OK 1"
    expect send("accountant", "COLLECT").lines() == [
      "BATCH 1",
      "1 2026-11 tide US 1000 400 A",
      "2 2026-11 tide US 250 100 B",
      "3 2026-12 tide US 7 3 A",
      "END 3 1257 503",
    ]
  })
}

test "a mistyped revision is withdrawn, and a lower one is then taken" {
  with_server(() => {
    send_first_report(mistaken_lines, month: "2026-12")
    expect revise(20270107, ["US 1100 440 A"], month: "2026-12") == "OK 3"
    expect revise(2, ["US 1100 440 A"], month: "2026-12") == "ERR stale"
    expect send("owner", "WITHDRAW 2026-12 tide 1") == "ERR wrong_revision"
    expect send("owner", "WITHDRAW 2026-12 tide 20270107") == "OK 1"
    expect revise(2, ["US 1100 440 A"], month: "2026-12") == "OK 1"
    expect send("owner", "REPORTS") == "2026-12 tide 2 0 CLEAR\nEND 1"
  })
}

test "a withdrawal leaves the match and the limit, and the movement starts again" {
  with_server(() => {
    send_first_report(mistaken_lines, month: "2026-12")
    expect send("editor", "MATCH tide A Song\nLIMIT tide 100") == "OK 1\nOK"
    expect revise(2, ["US 1000 400 A", "US 250 160 B", "DE 50 20 Song"], month: "2026-12") == "OK 1"
    expect send("owner", "REPORTS") == "2026-12 tide 2 60 CLEAR\nEND 1"
    expect send("owner", "WITHDRAW 2026-12 tide 2\nLIMIT tide") == "OK 3\nOK 100"

    expect revise(1, ["DE 9000 3600 Song"], month: "2026-12") == "OK 1"
    expect send("owner", "REPORTS") == "2026-12 tide 1 0 CLEAR\nEND 1"
    expect send("accountant", "COLLECT")
      == "BATCH 1\n1 2026-12 tide DE 9000 3600 A\nEND 1 9000 3600"
  })
}

test "a withdrawal leaves other reports alone, and outlasts a crash" {
  with_server(() => {
    send_first_report(mistaken_lines, month: "2026-12")
    expect send("service", "REPORT 2026-12 wave 1\nUS 5 2 A\nEND 1 5 2") == "OK 1"
    expect revise(1, ["DE 10 4 Song"]) == "OK 1"
    expect send("owner", "WITHDRAW 2026-12 tide 1") == "OK 3"

    restart_after_power_loss()
    expect send("later", "REPORTS") == "2026-11 tide 1 0 CLEAR\n2026-12 wave 1 0 CLEAR\nEND 2"
    expect send("later", "TOTALS") == "OK reported 15 6 accepted 0 0 pending 5 2 held 10 4"
    expect send("later", "MATCH tide B Song") == "OK 1"
  })
}

test "a report with no lines left can be withdrawn, and one that was never sent can't" {
  with_server(() => {
    send_first_report(mistaken_lines, month: "2026-12")
    expect revise(2, [], month: "2026-12") == "OK 3"
    expect send("owner", "WITHDRAW 2026-12 tide 2\nREPORTS") == "OK 0\nEND 0"
    expect send("owner", "WITHDRAW 2026-10 tide 1") == "ERR no_such_report"
    expect send("short", "WITHDRAW 2026-12 tide") == "ERR malformed 1"
    expect send("zero", "WITHDRAW 2026-12 tide 0") == "ERR malformed 1"
  })
}

test "a report in the open batch can't be withdrawn until all of its lines there are rejected" {
  with_server(() => {
    send_first_report()
    expect send("accountant", "COLLECT") == first_batch
    expect send("owner", "WITHDRAW 2026-11 tide 1") == "ERR collected"

    rejection = "ACK 1\nREJECT 1 wrong month\nREJECT 2 wrong month\nEND 2 15 6"
    expect send("accountant", rejection) == "OK 0 0 0"
    expect send("owner", "WITHDRAW 2026-11 tide 1") == "OK 3"
    expect send("accountant", "{rejection}\nBATCH 1") == "OK 0 0 0\n{first_batch}"
    expect send("auditor", "HELD\nTOTALS") == "END 0\n{empty_books}"
  })
}

test "withdrawing and resending neither books a report twice nor gets round its stop" {
  with_server(() => {
    stop_limited_report()
    expect send("owner", "WITHDRAW 2026-11 tide 2") == "ERR collected"
    expect revise(2, ["US 1000 400 A"]) == "OK 0 STOPPED"

    expect revise(1, ["US 1 1 A"], month: "2026-12") == "OK 1"
    expect revise(2, ["US 1 900 A"], month: "2026-12") == "OK 1 STOPPED"
    expect send("owner", "WITHDRAW 2026-12 tide 2") == "ERR stopped"
    expect revise(2, ["US 1 900 A"], month: "2026-12") == "OK 0 STOPPED"
    expect send("accountant", "COLLECT") == "EMPTY"
  })
}

test "a report for the wrong month doesn't come back once it's withdrawn, even after a crash" {
  with_server(() => {
    send_first_report(["US 1000 400 A"])
    expect send("owner", "WITHDRAW 2026-11 tide 1") == "OK 1"
    expect revise(1, ["US 1000 400 A"], month: "2026-12") == "OK 1"

    restart_after_power_loss()
    expect send("later", report_request(1, ["US 1000 400 A"])) == "ERR withdrawn"
    expect send("later", "REPORT 2026-11 tide 1\nUS 1000 400 A\nEND 1 1000 401")
      == "ERR wrong_totals"
    expect send("later", "REPORTS") == "2026-12 tide 1 0 CLEAR\nEND 1"
    expect send("later", "COLLECT") == "BATCH 1\n1 2026-12 tide US 1000 400 A\nEND 1 1000 400"
    expect send("later", "REPORT 2026-11 wave 1\nUS 1000 400 A\nEND 1 1000 400") == "OK 1"
  })
}

test "a withdrawn revision is known by its number and totals, and others are still taken" {
  with_server(() => {
    send_first_report(["US 1000 400 A"])
    expect send("owner", "WITHDRAW 2026-11 tide 1") == "OK 1"
    expect revise(1, ["US 1000 401 A"]) == "OK 1"
    expect revise(1, ["US 1000 400 A"]) == "ERR withdrawn"

    expect send("owner", "WITHDRAW 2026-11 tide 1") == "OK 1"
    expect revise(1, ["US 1000 401 A"]) == "ERR withdrawn"
    expect revise(1, ["DE 600 300 B", "US 400 100 A"]) == "ERR withdrawn"
    expect revise(2, ["US 1000 400 A"]) == "OK 1"
    expect revise(1, ["US 1000 400 A"]) == "ERR withdrawn"
    expect send("auditor", "TOTALS")
      == "OK reported 1000 400 accepted 0 0 pending 1000 400 held 0 0"
  })
}

test "a mistyped revision stays gone, and the one before it can be sent again" {
  with_server(() => {
    send_first_report(["US 1000 400 A"])
    expect revise(20270107, ["US 1100 440 A"]) == "OK 1"
    expect send("owner", "WITHDRAW 2026-11 tide 20270107") == "OK 1"
    expect revise(1, ["US 1000 400 A"]) == "OK 1"
    expect revise(2, ["US 900 360 A"]) == "OK 1"
    expect revise(20270107, ["US 1100 440 A"]) == "ERR withdrawn"
    expect send("owner", "REPORTS") == "2026-11 tide 2 0 CLEAR\nEND 1"
  })
}

test "a late copy adds no movement, and the same revision with other totals does" {
  with_server(() => {
    expect send("owner", "TRACK A\nTRACK B\nLIMIT tide 5") == "OK 0\nOK 0\nOK"
    expect revise(9, ["US 10 900 A"]) == "OK 1"
    expect send("owner", "WITHDRAW 2026-11 tide 9") == "OK 1"
    expect revise(1, ["US 10 4 A"]) == "OK 1"

    expect revise(9, ["US 10 900 A"]) == "ERR withdrawn"
    expect send("owner", "REPORTS") == "2026-11 tide 1 0 CLEAR\nEND 1"
    expect revise(9, ["US 11 900 A"]) == "OK 1 STOPPED"
    expect send("owner", "REPORTS") == "2026-11 tide 9 896 STOPPED\nEND 1"
  })
}

test "whatever fails, a withdrawal is kept whole if it was confirmed" {
  with_server(() => {
    send_first_report(mistaken_lines, month: "2026-12")
    reply = send_through_faults("owner", "WITHDRAW 2026-12 tide 1")
    expect reply is "OK 3" | "" | "ERR not_saved" | "ERR maybe_saved"

    restart_after_power_loss()
    retry = send("later", "WITHDRAW 2026-12 tide 1")
    expect retry == "ERR no_such_report" or (retry == "OK 3" and reply != retry)
    if reply == "ERR not_saved" { expect retry == "OK 3" }
    expect send("later", report_request(1, mistaken_lines, month: "2026-12")) == "ERR withdrawn"
    expect send("later", "REPORTS\nTOTALS") == "END 0\n{empty_books}"
  })
}

// ## Different commands at once

test "revisions, a match and an acknowledgment that arrive at once leave the latest report" {
  with_server(() => {
    send_first_report()
    expect send("accountant", "COLLECT") == first_batch
    _ = send_at_once([
      "REPORT 2026-11 tide 2\nUS 50 50 A\nEND 1 50 50",
      "REPORT 2026-11 tide 3\nUS 10 4 A\nUS 4 2 Song B\nEND 2 14 6",
      "REPORT 2026-11 tide 3\nUS 10 4 A\nUS 4 2 Song B\nEND 2 14 6",
      "MATCH tide A Song B",
      "ACK 1\nREJECT 1 why\nEND 2 15 6",
    ])

    expect send("accountant", "COLLECT") == "BATCH 2\n1 2026-11 tide US 4 2 A\nEND 1 4 2"
    expect send("auditor", "TOTALS") == "OK reported 14 6 accepted 10 4 pending 4 2 held 0 0"
  })
}

test "an approval that races with a revision and a collection never lets that revision through" {
  with_server(() => {
    stop_limited_report()
    answers = send_at_once([
      "APPROVE 2026-11 tide 2",
      "APPROVE 2026-11 tide 2",
      "REPORT 2026-11 tide 3\nEND 0 0 0",
      "COLLECT",
    ])

    approvals = answers[..2].count(answer => answer == "OK 2")
    refusals = answers[..2].count(answer => answer is "ERR not_stopped" | "ERR wrong_revision")
    expect approvals <= 1 and approvals + refusals == 2
    expect answers[2] == "OK 1 STOPPED"

    approved =
      "BATCH 2\n1 2026-11 tide DE -500 -200 A\n2 2026-11 tide US -250 -100 B\nEND 2 -750 -300"
    expect answers[3] == "EMPTY" or (answers[3] == approved and approvals == 1)
    expect send("accountant", "COLLECT") == answers[3]
    movement = if approvals == 1 { 400 } else { 700 }
    expect send("owner", "REPORTS") == "2026-11 tide 3 {movement} STOPPED\nEND 1"
  })
}

test "of two withdrawals, a revision and a collection at once, no batch has a withdrawn line" {
  with_server(() => {
    send_first_report()
    answers = send_at_once([
      "WITHDRAW 2026-11 tide 1",
      "WITHDRAW 2026-11 tide 1",
      "REPORT 2026-11 tide 2\nUS 9 9 A\nEND 1 9 9",
      "COLLECT",
    ])

    withdrawn = answers[..2].count(answer => answer == "OK 3")
    refused = answers[..2].count(
      answer => answer is "ERR no_such_report" | "ERR wrong_revision" | "ERR collected"
    )
    expect withdrawn <= 1 and withdrawn + refused == 2
    expect answers[2] == if withdrawn == 1 { "OK 1" } else { "OK 3" }

    revised = "BATCH 1\n1 2026-11 tide US 9 9 A\nEND 1 9 9"
    expect answers[3] == revised or answers[3] == if withdrawn == 1 { "EMPTY" } else { first_batch }
    expect send("auditor", "TOTALS") == "OK reported 9 9 accepted 0 0 pending 9 9 held 0 0"
  })
}

test "a report stays withdrawn, whether its copies arrive just before the withdrawal or after" {
  with_server(() => {
    send_first_report(["US 1000 400 A"])
    resent = report_request(1, ["US 1000 400 A"])
    answers = send_at_once([resent[..], "WITHDRAW 2026-11 tide 1", resent[..]])

    expect answers[1] == "OK 1"
    expect [0, 2].all(i => answers[i] is "OK 0" | "ERR withdrawn")
    expect send("auditor", "REPORTS\nTOTALS") == "END 0\n{empty_books}"
  })
}
