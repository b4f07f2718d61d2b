// What's true of the books at all times. Empty books start out this way, and state.stet has every
// change prove that it keeps them so. None of this runs.
import ./names { Item, Service, TrackId, TrackName }
import ./state { State }

pub spec fn is_sound(state: State) -> Bool {
  figures_are_filed(state)
    and matches_are_known(state)
    and catalog_decides(state)
    and is_balanced(state)
}

pub proof fn empty_books_are_sound() { claim is_sound(State {}) }

// ## Amounts

// What a position has as reported is the sum of the figures that count toward it.
pub spec fn is_balanced(state: State) -> Bool {
  every key: Item {
    state.booked(key).plays == state.figures.sum(figure => figure.share(key).plays)
      and state.booked(key).cents == state.figures.sum(figure => figure.share(key).cents)
  }
}

pub spec fn is_unmatched(state: State, item: Item) -> Bool {
  state.positions.row(item) is some(position) and position.status() is :unmatched
}

// Nothing is held under a name that has a match.
pub proof fn matched_name_is_not_held(state: State, item: Item) {
  require is_sound(state)
  claim if is_known(state, position_for(state, item).1) { not is_unmatched(state, item) }

  if is_known(state, position_for(state, item).1) and not is_known(state, item.1) {
    prove every other: Item { state.figures.row(other)?.position != item }
    rows = state.figures.contents().entry_list()
    prove every row in rows { state.figures.row(row.key) == row.value }
    prove every row in rows { row.value.position != item }
    prove rows.sum(row => row.value.share(item).plays) == 0
    prove rows.sum(row => row.value.share(item).cents) == 0
    prove state.figures.sum(figure => figure.share(item).plays)
        == rows.sum(row => row.value.share(item).plays) by {
      unfold state.figures.sum(figure => figure.share(item).plays)
    }

    prove state.figures.sum(figure => figure.share(item).cents)
        == rows.sum(row => row.value.share(item).cents) by {
      unfold state.figures.sum(figure => figure.share(item).cents)
    }
  }
}

// ## Tracks

// A figure counts toward its own month, service and territory, under the track that its name is
// matched to. A name that has no match stands for itself.
pub spec fn position_for(state: State, item: Item) -> Item {
  (report, name, territory) = item
  if state.matches.row((report.service, name)) is some(found) {
    (report, found.track, territory)
  } else {
    item
  }
}

pub spec fn is_filed(state: State, item: Item) -> Bool {
  state.figures.row(item) is not some(figure) or figure.position == position_for(state, item)
}

pub spec fn figures_are_filed(state: State) -> Bool {
  every item: Item { is_filed(state, item) }
}

pub spec fn is_known(state: State, track: TrackName) -> Bool {
  TrackId.of(track) is some(id) and state.catalog.row(id) is not none
}

// A name is only ever matched to a track from the catalog.
pub spec fn matches_are_known(state: State) -> Bool {
  every key: (Service, TrackName) {
    if state.matches.row(key) is some(found) { is_known(state, found.track) }
  }
}

// A position is recognized exactly when its track is in the catalog.
pub spec fn catalog_decides(state: State) -> Bool {
  every item: Item {
    if state.positions.row(item) is some(position) {
      position.is_recognized == is_known(state, item.1)
    }
  }
}
