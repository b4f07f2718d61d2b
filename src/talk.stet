// Handles one connection. A change gets its reply only once it's on disk, and a query sees only
// what's on disk.
import cores
import error
import net
import queue
import tasks
import server/listener { Connection }
import server/rules
import server/slots
import ./accounting
import ./amounts { ControlTotals }
import ./approvals
import ./batches { Acknowledgment, BatchId, LineNumber }
import ./catalog
import ./held
import ./intake
import ./invariants
import ./limits
import ./names { Reason }
import ./preview
import ./protocol
import ./refusals { Refusal }
import ./replies
import ./report_list
import ./reports { Report }
import ./state { State, database }
import ./summary
import ./withdrawals

const max_line_size = 512
const max_reports_at_once = 8
const max_wait_for_turn = 1m

pub const options: listener.Options = listener.Options {
  limits: tasks.Limits { cpu: :per_slice(2m) },  // The largest revision can take ten seconds.
  files_per_connection: 0,
  memory_per_connection: 1 << 20,  // for a batch or a page of held lines
  request_read_timeout: 5m,
  shutdown_timeout: 10s,
}

// A request couldn't be read. Its lines are counted from 1.
data Malformed { line_number: Int }

type ReportPart = line(reports.Line) | end(ControlTotals)

pub fn handle_connection(edit connection: Connection) {
  loop {
    connection.mark_idle()  // A shutdown doesn't wait for a connection that is between requests.
    reply = respond(edit connection) catch e {
      match e {
        // Nobody can tell where the next request starts, so the connection ends.
        Malformed(bad) => return connection.send("ERR malformed {bad.line_number}\n")
        Refusal(reason) => "ERR {reason.name}"
        error.Error(failure) => {
          Log.line("can't save a change: {failure}")
          if failure.had_no_effect() { "ERR not_saved" } else { "ERR maybe_saved" }
        }
        tasks.StopReport(stop) => {
          Log.line("can't save a change: {stop}")
          if stop.had_side_effect { "ERR maybe_saved" } else { "ERR not_saved" }
        }
        listener.EndReason(reason) => fail reason
      }
    }

    connection.send("{reply}\n")
  }
}

// Reads one request, carries it out and returns the reply.
fn respond(edit connection: Connection) -> Text {
  // Nothing but a withdrawal lets a report's revision go back.
  claim before State.rules(earlier, later, _) {
    invariants.keeps_revisions(earlier, later) or withdrawals.withdraw returned _
  }

  line = read_line(edit connection, 1)
  command = protocol.parse_command(line) else fail Malformed { line_number: 1 }
  match command {
    :add_track(id) => {
      released = save(state => catalog.add_track(edit state, id))
      "OK {released}"
    }
    :match_name(service, name, track) => {
      moved = save(state => catalog.match_name(edit state, service, name, track))
      "OK {moved}"
    }
    :report(header) => {
      // A report is held in memory until its last line, so only a few may arrive at once.
      connection.flush()
      slots.run_when_free("reports", () => max_reports_at_once, max_wait_for_turn, () => {
        receive_report(edit connection, header)
      }) else fail listener.EndReason.full
    }
    :collect => {
      id = save(state => accounting.collect(edit state)) else return "EMPTY"
      replies.batch(id, database.state().batch(id))
    }
    :batch(id) => replies.batch(id, database.state().batch(id))
    :acknowledge(id) => receive_acknowledgment(edit connection, id)
    :held(after) => replies.held_lines(held.page(database.state(), after))
    :release(item) => {
      save(state => held.release(edit state, item))
      "OK"
    }
    :totals(only) => {
      // This may read every row, so it takes turns with the other clients.
      state = database.state()
      replies.summary(
        cores.compute(() => summary.add_up(state, only)) else fail listener.EndReason.aborted
      )
    }
    :limit(service) => {
      cents = database.state().limits.get(service) else return "OK none"
      "OK {cents}"
    }
    :set_limit(service, limit) => {
      save(state => limits.set_limit(edit state, service, limit))
      "OK"
    }
    :reports(after) => replies.reports(report_list.page(database.state(), after))
    :preview(id) => {
      // This reads all of a report's rows, so it takes turns too.
      state = database.state()
      replies.preview(
        cores.compute(() => preview.of_report(state, id)) else fail listener.EndReason.aborted
      )
    }
    :approve(header) => {
      freed = save(state => approvals.approve(edit state, header))
      "OK {freed}"
    }
    :withdraw(header) => {
      dropped = save(state => withdrawals.withdraw(edit state, header))
      "OK {dropped}"
    }
  }
}

// The lines are gathered in a task of their own, so that only that task is stopped if they don't
// fit in memory. The rest of the report is then read and dropped.
fn receive_report(edit connection: Connection, header: reports.Header) -> Text {
  (_, (changed, is_stopped)) = queue.Queue<ReportPart>.new(256).with_handle(
    parts => tasks.all(
      () => {
        read_report(edit connection, part => queue.put(parts, part))
        queue.close(parts)
      },
      () => submit_report(header, () => queue.pop(parts)) catch tasks.StopReport(stop) {
        while queue.pop(parts) is :ok(_) {}
        fail stop
      },
    )
  )

  if is_stopped { "OK {changed} STOPPED" } else { "OK {changed}" }
}

// `pass_on` returns false if this task has been canceled.
fn read_report(edit connection: Connection, pass_on: fn(take ReportPart) -> Bool) {
  var line_count = 0
  totals = read_body(edit connection, line => {
    parsed = protocol.parse_report_line(line) else return false
    if line_count == reports.max_lines { return false }
    line_count += 1
    if not pass_on(:line(parsed)) { fail listener.EndReason.aborted }
    true
  })

  if not pass_on(:end(totals)) { fail listener.EndReason.aborted }
}

// Returns how many figures changed, and whether the report was then stopped.
fn submit_report(
  header: reports.Header,
  next: concurrent fn() -> tasks.Next<ReportPart>,
) -> (Size, Bool) {
  tasks.isolated(() => {
    var report = Report(header)
    loop {
      :ok(part) = next() else fail listener.EndReason.aborted
      match part {
        :line(line) => report.add(line)
        :end(totals) => return save(state => {
          changed = intake.submit(edit state, report, totals)
          (changed, state.is_stopped(header.id))
        })
      }
    }
  })
}

fn receive_acknowledgment(edit connection: Connection, id: BatchId) -> Text {
  var rejections = Map<LineNumber, Reason>()
  totals = read_body(edit connection, line => {
    (number, reason) = protocol.parse_rejection(line) else return false
    if rejections.has(number) { return false }
    rejections[number] = reason
    true
  })

  acknowledgment = Acknowledgment { totals, rejections }
  accepted = save(state => accounting.acknowledge(edit state, id, acknowledgment))
  "OK {replies.control_totals_text(accepted)}"
}

// A change that runs out of memory is stopped. It has a task of its own, so that the connection is
// still there to say so.
inline fn save<T: Copy + Owned>(change: pure fn(edit State) -> T fails Refusal) -> T {
  tasks.isolated(() => database.change(rules.no_caller(), (state, _) => change(edit state)))
}

// Reads the rest of a request, up to its END line. `take_line` returns false for a bad line.
fn read_body<E>(edit connection: Connection, take_line: fn(Str) -> Bool fails E) -> ControlTotals {
  var line_number = 1
  loop {
    line_number += 1
    line = read_line(edit connection, line_number)
    if protocol.parse_end(line) is some(totals) { return totals }
    if not take_line(line) { fail Malformed { line_number } }
  }
}

fn read_line(edit connection: Connection, line_number: Int) -> Text {
  line = connection.read_line(max_line_size) catch :too_long { fail Malformed { line_number } }
  line.into_text() else fail Malformed { line_number }
}

pub fn send_goodbye(socket: net.Conn, reason: listener.EndReason) {
  match reason {
    :full => _ = Net.write(socket, "ERR busy\n")
    :draining | :idle | :too_long | :stopped(_) | :closed | :aborted => {}
  }
}
