// Why a well-formed request was refused. The client gets "ERR" and the case's name, and nothing
// changes.
pub type Refusal =
  | wrong_totals    // The END line doesn't match the report or the batch.
  | withdrawn       // A revision with this number and these totals has been withdrawn.
  | stale           // The server has a later revision of the report.
  | conflict        // The server has this revision, with other figures.
  | no_such_batch   // No batch has that id.
  | no_such_line    // A rejected line isn't in the batch.
  | acknowledged    // The batch was already acknowledged, with other rejections.
  | no_such_track   // The catalog has no track with that id.
  | not_rejected    // No rejected line is held for that item.
  | not_stopped     // The report is clear, or doesn't exist.
  | wrong_revision  // An approval or a withdrawal doesn't name the latest revision.
  | no_such_report  // There's no report to withdraw for that month and service.
  | collected       // Some of the report to withdraw is accepted, or in the open batch.
  | stopped         // The report to withdraw is waiting for an approval.
