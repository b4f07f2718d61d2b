// Takes back a report that was sent by mistake.
import ./amounts { nothing }
import ./intake
import ./names { ReportId }
import ./refusals { Refusal }
import ./reports { Header }
import ./state { State }

// Removes a report with all of its revisions, and returns how many pending and held lines it had.
pub fn withdraw(edit state: State, header: Header) -> Size fails Refusal {
  latest = state.reports.get(header.id) else fail Refusal.no_such_report
  if latest.revision != header.revision { fail Refusal.wrong_revision }

  var dropped: Size = 0
  for row in state.positions.all().under(header.id) {
    position = row.value()

    // The accountants would be left with money that no report has.
    if position.accepted != nothing or position.sealed != nothing { fail Refusal.collected }
    if position.unsent != nothing { dropped += 1 }
  }

  // Sent again, its lines would count as a first revision, and need no approval.
  if latest.is_stopped { fail Refusal.stopped }

  remove_figures(edit state, header.id)
  forget_rejections(edit state, header.id)
  state.reports.remove(header.id)
  dropped
}

fn remove_figures(edit state: State, id: ReportId) {
  items = state.figures.all().under(id).keys()
  for item in items { intake.set_figure(edit state, item, nothing) }
}

// A position outlasts its figures if it remembers a rejection, which would hold the next report's
// line. Without that it's blank, and isn't stored.
fn forget_rejections(edit state: State, id: ReportId) {
  items = state.positions.all().under(id).keys()
  for item in items {
    var position = state.positions.get(item) else panic("the walk has only stored positions")
    position.forget_rejection()
    state.save_position(item, position)
  }
}
