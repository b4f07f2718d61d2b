// Writes the replies that have more than a word or two. README.md describes them.
import ./amounts { Amount, ControlTotals }
import ./batches { Batch, BatchId }
import ./held { HeldLine }
import ./names { Item, ReportId }
import ./preview { Preview, Tally }
import ./state { Latest }
import ./totals { Sum, Totals }

pub fn batch(id: BatchId, sealed: Batch) -> Text {
  var reply = "BATCH {id}\n"
  for index, line in sealed.lines { reply.add("{index + 1} {entry(line.item, line.amount)}\n") }
  reply + "END {control_totals(sealed.totals)}"
}

pub fn held_lines(lines: [HeldLine]) -> Text {
  var reply = ""
  for line in lines {
    reply.add(match line.cause {
      :stopped => "STOPPED {entry(line.item, line.amount)}\n"
      :unmatched => "UNMATCHED {entry(line.item, line.amount)}\n"
      :rejected(reason) => "REJECTED {entry(line.item, line.amount)} {reason}\n"
    })
  }

  reply + "END {lines.size}"
}

pub fn reports(page: [(ReportId, Latest)]) -> Text {
  var reply = ""
  for (id, latest) in page {
    standing = if latest.is_stopped { "STOPPED" } else { "CLEAR" }
    reply.add("{id.month} {id.service} {latest.revision} {latest.movement} {standing}\n")
  }

  reply + "END {page.size}"
}

pub fn preview(shown: Preview) -> Text {
  var reply = "PREVIEW {shown.revision}\n"
  for line in shown.tracks { reply.add("{tally(line.tally)} {line.track}\n") }
  if shown.unmatched.lines > 0 { reply.add("UNMATCHED {tally(shown.unmatched)}\n") }
  reply + "END {tally(shown.total)}"
}

fn tally(counted: Tally) -> Text { "{counted.lines} {sum(counted.sum)}" }

pub fn sums(books: Totals) -> Text {
  "OK reported {sum(books.reported)} accepted {sum(books.accepted)} "
    + "pending {sum(books.pending)} held {sum(books.held)}"
}

fn sum(total: Sum) -> Text { "{total.plays} {total.cents}" }

fn entry(item: Item, amount: Amount) -> Text {
  (report, track, territory) = item
  "{report.month} {report.service} {territory} {numbers(amount)} {track}"
}

pub fn control_totals(totals: ControlTotals) -> Text { "{totals.lines} {numbers(totals.amount)}" }

fn numbers(amount: Amount) -> Text { "{amount.plays} {amount.cents}" }
