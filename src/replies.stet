// Writes the replies that have more than a word or two. README.md describes them.
import ./amounts { Amount, ControlTotals, WideAmount, WideTotals }
import ./batches { Batch, BatchId }
import ./held { HeldLine }
import ./names { Item, ReportId }
import ./preview { Preview }
import ./state { Latest }
import ./summary { Summary }

pub fn batch(id: BatchId, sealed: Batch) -> Text {
  var reply = "BATCH {id}\n"
  for index, line in sealed.lines { reply.add("{index + 1} {entry(line.item, line.amount)}\n") }
  reply + "END {control_totals_text(sealed.totals)}"
}

pub fn held_lines(lines: [HeldLine]) -> Text {
  var reply = ""
  for line in lines {
    reply.add(match line.cause {
      :stopped => "STOPPED {entry(line.item, line.amount)}\n"
      :unmatched => "UNMATCHED {entry(line.item, line.amount)}\n"
      :rejected(reason) => "REJECTED {entry(line.item, line.amount)} {reason}\n"
    })
  }

  reply + "END {lines.size}"
}

pub fn reports(page: [(ReportId, Latest)]) -> Text {
  var reply = ""
  for (id, latest) in page {
    standing = if latest.is_stopped { "STOPPED" } else { "CLEAR" }
    reply.add("{id.month} {id.service} {latest.revision} {latest.movement} {standing}\n")
  }

  reply + "END {page.size}"
}

pub fn preview(shown: Preview) -> Text {
  var reply = "PREVIEW {shown.revision}\n"
  for line in shown.tracks { reply.add("{wide_totals_text(line.totals)} {line.track}\n") }
  if shown.unmatched.lines > 0 { reply.add("UNMATCHED {wide_totals_text(shown.unmatched)}\n") }
  reply + "END {wide_totals_text(shown.stopped)}"
}

pub fn summary(books: Summary) -> Text {
  "OK reported {wide_amount_text(books.reported)} accepted {wide_amount_text(books.accepted)} "
    + "pending {wide_amount_text(books.pending)} held {wide_amount_text(books.held)}"
}

fn entry(item: Item, amount: Amount) -> Text {
  (report, track, territory) = item
  "{report.month} {report.service} {territory} {amount_text(amount)} {track}"
}

pub fn control_totals_text(totals: ControlTotals) -> Text {
  "{totals.lines} {amount_text(totals.amount)}"
}

fn wide_totals_text(totals: WideTotals) -> Text {
  "{totals.lines} {wide_amount_text(totals.amount)}"
}

fn amount_text(amount: Amount) -> Text { "{amount.plays} {amount.cents}" }

fn wide_amount_text(amount: WideAmount) -> Text { "{amount.plays} {amount.cents}" }
