// What's true of the books at all times. Empty books start out this way, and state.stet has every
// change prove that it keeps them so. None of this runs.
import server/store
import ./amounts { Amount, nothing }
import ./batches { Acknowledgment, Batch, BatchId, Line }
import ./names { Item, ReportId, Service, TrackId, TrackName }
import ./positions { Status }
import ./reports { Fingerprint }
import ./spec_sums { SpecAmount, as_spec, spec_sum }
import ./state { State }

pub spec fn is_sound(state: State) -> Bool {
  figures_are_filed(state)
    and matches_are_known(state)
    and catalog_decides(state)
    and stops_decide(state)
    and is_balanced(state)
    and one_batch_is_out(state)
    and sealed_is_in_open_batch(state)
    and accepted_was_acknowledged(state)
}

pub proof fn empty_books_are_sound() { claim is_sound(State {}) }

// ## Amounts

// What a position has as reported is the sum of the figures that count toward it.
pub spec fn is_balanced(state: State) -> Bool {
  every key: Item {
    state.booked(key).plays == state.figures.sum(figure => figure.share(key).plays)
      and state.booked(key).cents == state.figures.sum(figure => figure.share(key).cents)
  }
}

// ## Tracks

// A figure counts toward its own month, service and territory, under the track that its name is
// matched to. A name that has no match stands for itself.
pub spec fn position_for(state: State, item: Item) -> Item {
  (report, name, territory) = item
  if state.matches.row((report.service, name)) is some(found) {
    (report, found.track, territory)
  } else {
    item
  }
}

pub spec fn is_filed(state: State, item: Item) -> Bool {
  state.figures.row(item) is not some(figure) or figure.position == position_for(state, item)
}

pub spec fn figures_are_filed(state: State) -> Bool {
  every item: Item { is_filed(state, item) }
}

pub spec fn is_known(state: State, track: TrackName) -> Bool {
  TrackId.of(track) is some(id) and state.catalog.row(id) is not none
}

// A name is only ever matched to a track from the catalog.
pub spec fn matches_are_known(state: State) -> Bool {
  every key: (Service, TrackName) {
    if state.matches.row(key) is some(found) { is_known(state, found.track) }
  }
}

// A position is recognized exactly when its track is in the catalog.
pub spec fn catalog_decides(state: State) -> Bool {
  every item: Item {
    if state.positions.row(item) is some(position) {
      position.is_recognized == is_known(state, item.1)
    }
  }
}

pub spec fn status_of(state: State, item: Item) -> Status {
  if state.positions.row(item) is some(position) { position.status() } else { :up_to_date }
}

pub spec fn is_unmatched(state: State, item: Item) -> Bool { status_of(state, item) is :unmatched }

// ## Stops

pub spec fn is_stopped(state: State, id: ReportId) -> Bool {
  state.reports.row(id) is some(latest) and latest.is_stopped
}

// A position is stopped exactly when its report is.
pub spec fn stops_decide(state: State) -> Bool {
  every item: Item {
    if state.positions.row(item) is some(position) {
      position.is_stopped == is_stopped(state, item.0)
    }
  }
}

// Whether a change left alone every limit, revision, movement and stop.
pub spec fn leaves_stops_alone(before: State, after: State) -> Bool {
  identical(after.limits, before.limits) and identical(after.reports, before.reports)
}

// Whether every report is still there, at the same revision or a later one.
pub spec fn keeps_revisions(before: State, after: State) -> Bool {
  every id: ReportId {
    (before.reports.row(id)?.revision else 0) <= (after.reports.row(id)?.revision else 0)
  }
}

// ## Withdrawals

// Whether the key has the report's latest revision, and what its stored figures add up to.
pub spec fn is_latest(state: State, id: ReportId, key: Fingerprint) -> Bool {
  stored = spec_sum(state.figures.contents(), id, figure => as_spec(figure.amount))
  key.id == id
    and state.reports.row(id)?.revision == key.revision
    and key.plays == stored.plays
    and key.cents == stored.cents
}

// ## Batches

// Batches and their acknowledgments are numbered from 1 with no gaps, and only the last batch can
// be without one.
pub spec fn one_batch_is_out(state: State) -> Bool {
  (sealed, answered) = (state.batches.size(), state.acknowledgments.size())
  answered <= sealed <= answered + 1 and every id: BatchId {
    (state.batches.row(id) is not none) == (id <= sealed)
      and (state.acknowledgments.row(id) is not none) == (id <= answered)
  }
}

pub spec fn sealed_for(state: State, item: Item) -> Amount {
  state.positions.row(item)?.sealed else nothing
}

pub spec fn accepted_for(state: State, item: Item) -> Amount {
  state.positions.row(item)?.accepted else nothing
}

// What the positions have as sealed is the batch that's waiting to be acknowledged, if there is
// one.
pub spec fn sealed_is_in_open_batch(state: State) -> Bool {
  match state.batches.row(state.acknowledgments.size() + 1) {
    some(open) => has_sealed_just(state, open.lines)
    none => every item: Item { sealed_for(state, item) == nothing }
  }
}

// Each of these lines is all that's sealed for an item of its own, and nothing else is sealed.
pub spec fn has_sealed_just(state: State, lines: [Line]) -> Bool {
  (every line in lines {
    line.amount != nothing and sealed_for(state, line.item) == line.amount
  })
    and (every i in 0..lines.size {
      every j in 0..i { lines[i].item != lines[j].item }
    })
    and every item: Item {
      sealed_for(state, item) == nothing or any line in lines { line.item == item }
    }
}

// What a position has as accepted is the sum of its lines in the acknowledged batches, apart from
// those that were rejected.
pub spec fn accepted_was_acknowledged(state: State) -> Bool {
  count = state.acknowledgments.size()
  every item: Item {
    history = accepted_through(state.batches, state.acknowledgments, count, item)
    accepted_for(state, item).plays == history.plays
      and accepted_for(state, item).cents == history.cents
  }
}

// What the accountants took for an item from the batches up to `last`.
pub spec fn accepted_through(
  batches: store.Table<BatchId, Batch>,
  acknowledgments: store.Table<BatchId, Acknowledgment>,
  last: Int,
  item: Item,
) -> SpecAmount {
  id = BatchId.of(last) else return SpecAmount { plays: 0, cents: 0 }
  earlier = accepted_through(batches, acknowledgments, last - 1, item)
  batch = batches.row(id) else return earlier
  acknowledgment = acknowledgments.row(id) else return earlier
  earlier.plus(accepted_from(batch.lines, batch.lines.size, acknowledgment, item))
}

// What the accountants take for an item from the first `count` lines of a batch.
pub spec fn accepted_from(
  lines: [Line],
  count: Int,
  acknowledgment: Acknowledgment,
  item: Item,
) -> SpecAmount {
  SpecAmount {
    plays: range_list(0, count).sum(i => taken(lines, i, item, acknowledgment).plays),
    cents: range_list(0, count).sum(i => taken(lines, i, item, acknowledgment).cents),
  }
}

spec fn taken(lines: [Line], index: Int, item: Item, acknowledgment: Acknowledgment) -> Amount {
  if lines.get(index)?.item == item { acknowledgment.taken(lines, index) } else { nothing }
}

// A later batch or acknowledgment doesn't alter what was taken from the earlier ones.
pub proof fn history_stays(before: State, after: State, last: Int) {
  require every id: BatchId {
    if id <= last {
      identical(after.batches.row(id), before.batches.row(id))
        and identical(after.acknowledgments.row(id), before.acknowledgments.row(id))
    }
  }

  claim every item: Item {
    accepted_through(after.batches, after.acknowledgments, last, item)
      == accepted_through(before.batches, before.acknowledgments, last, item)
  }

  if last >= 1 { history_stays(before, after, last - 1) }
}

// Whether a change left alone all that has reached the accountants.
pub spec fn leaves_sent_alone(before: State, after: State) -> Bool {
  identical(after.batches, before.batches)
    and identical(after.acknowledgments, before.acknowledgments)
    and every item: Item {
      sealed_for(after, item) == sealed_for(before, item)
        and accepted_for(after, item) == accepted_for(before, item)
    }
}
