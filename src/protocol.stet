// Parses the lines that clients send. README.md lists the commands.
import ./amounts { Amount, ControlTotals }
import ./batches { BatchId, LineNumber }
import ./names { Item, Month, Reason, ReportId, Service, Territory, TrackId, TrackName }
import ./reports { Cents, Plays, Revision }
import ./state { Limit }

pub type Command =
  | add_track(TrackId)
  | match_name(Service, TrackName, TrackId)
  | report(reports.Header)
  | collect
  | batch(BatchId)
  | acknowledge(BatchId)
  | held(after: Item?)
  | release(Item)
  | totals(only: ReportId?)
  | limit(Service)
  | set_limit(Service, Limit?)
  | reports(after: ReportId?)
  | preview(ReportId)
  | approve(reports.Header)
  | withdraw(reports.Header)

pub fn parse_command(line: Str) -> Command? {
  match line.split(' ').list()[..] {
    ["TRACK", id] => :add_track(try TrackId.of(id))
    ["MATCH", service, track, ..] => :match_name(
      try Service.of(service),
      try TrackName.of(try after_words(line, 3)),
      try TrackId.of(track),
    )
    ["REPORT", month, service, revision] => :report(try parse_header(month, service, revision))
    ["COLLECT"] => :collect
    ["BATCH", id] => :batch(try BatchId.of(try id.to_int()))
    ["ACK", id] => :acknowledge(try BatchId.of(try id.to_int()))
    ["HELD"] => :held(none)
    ["HELD", ..] => :held(try parse_item(try after_words(line, 1)))
    ["RELEASE", ..] => :release(try parse_item(try after_words(line, 1)))
    ["TOTALS"] => :totals(none)
    ["TOTALS", month, service] => :totals(try parse_report_id(month, service))
    ["LIMIT", service] => :limit(try Service.of(service))
    ["LIMIT", service, "none"] => :set_limit(try Service.of(service), none)
    ["LIMIT", service, cents] =>
      :set_limit(try Service.of(service), try Limit.of(try cents.to_int()))
    ["REPORTS"] => :reports(none)
    ["REPORTS", month, service] => :reports(try parse_report_id(month, service))
    ["PREVIEW", month, service] => :preview(try parse_report_id(month, service))
    ["APPROVE", month, service, revision] => :approve(try parse_header(month, service, revision))
    ["WITHDRAW", month, service, revision] => :withdraw(try parse_header(month, service, revision))
    else => none
  }
}

pub fn parse_report_line(line: Str) -> reports.Line? {
  [territory, plays, cents, ..] = line.split(' ').list()[..] else return none
  reports.Line {
    territory: try Territory.of(territory),
    plays: try Plays.of(try plays.to_int()),
    cents: try Cents.of(try cents.to_int()),
    track: try TrackName.of(try after_words(line, 3)),
  }
}

pub fn parse_rejection(line: Str) -> (LineNumber, Reason)? {
  ["REJECT", number, ..] = line.split(' ').list()[..] else return none
  (try LineNumber.of(try number.to_int()), try Reason.of(try after_words(line, 2)))
}

// Parses the last line of a request that has several.
pub fn parse_end(line: Str) -> ControlTotals? {
  ["END", lines, plays, cents] = line.split(' ').list()[..] else return none
  amount = Amount { plays: try plays.to_int(), cents: try cents.to_int() }
  ControlTotals { lines: try lines.to_int(), amount }
}

fn parse_item(text: Str) -> Item? {
  [month, service, territory, ..] = text.split(' ').list()[..] else return none
  track = try TrackName.of(try after_words(text, 3))
  (try parse_report_id(month, service), track, try Territory.of(territory))
}

fn parse_header(month: Str, service: Str, revision: Str) -> reports.Header? {
  reports.Header {
    id: try parse_report_id(month, service),
    revision: try Revision.of(try revision.to_int()),
  }
}

fn parse_report_id(month: Str, service: Str) -> ReportId? {
  ReportId { month: try Month.of(month), service: try Service.of(service) }
}

// A field that may have spaces comes last, and takes the rest of its line.
fn after_words(line: Str, count: Size) -> Str? {
  var rest = line
  for _ in 0..count { rest = try rest.cut(' ').1 }
  rest
}
