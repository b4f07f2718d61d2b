// REPORTS: lists each report with its latest revision, its movement and whether it's stopped.
import ./names { ReportId }
import ./state { Latest, State }

const page_size = 1_000

// Returns the next page of reports, by month and then service.
pub fn page(state: State, after: ReportId?, size: Size = page_size) -> List<(ReportId, Latest)> {
  var walk = state.reports.all()
  if after is some(last) { walk = walk.after(last) }
  walk.limit(size).to_list()
}
