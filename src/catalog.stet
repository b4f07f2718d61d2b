// TRACK and MATCH: decide which tracks are recognized, and let their held lines into later batches.
import ./balance
import ./figures { set_figure }
import ./invariants {
  catalog_decides, is_balanced, is_filed, is_known, is_sound, is_unmatched, leaves_sent_alone,
  leaves_stops_alone, position_for, stops_decide,
}
import ./names { Item, Service, TrackId, TrackName }
import ./refusals { Refusal }
import ./state { Match, State, Track, stays_balanced }

// Returns how many lines were held under this id, and are now pending or stopped.
pub fn add_track(edit state: State, id: TrackId) -> Size {
  claim if is_sound(old state) { is_sound(state) }
  claim every track: TrackName {
    is_known(state, track) == (track == id or is_known(old state, track))
  }

  // None of the track's lines still waits for a match, and other tracks' lines are left alone.
  claim if is_sound(old state) {
    every item: Item {
      if item.1 == id {
        not is_unmatched(state, item)
      } else {
        state.positions.row(item) == (old state).positions.row(item)
      }
    }
  }

  claim identical(state.figures, old state.figures) and leaves_sent_alone(old state, state)
  claim leaves_stops_alone(old state, state)

  if state.catalog.has(id) { return 0 }
  state.catalog.insert(id, Track {})

  waiting = state.positions.all_with_key(it => it.unmatched, id).keys()
  prove every item in waiting { item.1 == id }
  for done, item in waiting {
    invariant every other: Item {
      match (old state).positions.row(other) {
        some(was) => state.positions.row(other) is some(now)
          and now.is_recognized == (was.is_recognized or waiting[..done].has(other))
        none => state.positions.row(other) is none
      }
    }

    _ = state.positions.update(item, position => position.recognize())
  }

  waiting.size
}

// Says which track a service means by a name, in all of its reports, past and future. Returns how
// many figures moved to that track.
//
// This also mends a wrong match. Whatever was accepted under the wrong track is then reversed, as
// if a revision had left it out.
pub fn match_name(edit state: State, service: Service, name: TrackName, track: TrackId) -> Size
    fails Refusal {
  claim if is_sound(old state) { is_sound(state) }
  claim stays_balanced(old state, state) and leaves_stops_alone(old state, state)
  claim succeeds == is_known(old state, track)
  claim if fails { identical(state, old state) }

  // No reported figure changes, and nothing that's sealed or accepted.
  claim leaves_sent_alone(old state, state)
  claim every item: Item { state.reported(item) == (old state).reported(item) }

  // The name now stands for the track, in all of this service's reports and no others.
  claim if succeeds {
    every item: Item {
      position_for(state, item)
        == if item.0.service == service and item.1 == name {
          (item.0, track, item.2)
        } else {
          position_for(old state, item)
        }
    }
  }

  // No line still waits for a match, under either the name or the track.
  claim if succeeds and is_sound(old state) {
    every item: Item {
      if item.0.service == service and (item.1 == name or item.1 == track) {
        not is_unmatched(state, item)
      }
    }
  } by {
    prove every item: Item {
      if is_known(state, position_for(state, item).1) { not is_unmatched(state, item) }
    } by {
      balance.matched_name_is_not_held(state, item)
    }
  }

  if not state.catalog.has(track) { fail Refusal.no_such_track }
  if state.track_for(service, name) == track { return 0 }
  state.matches.put((service, name), Match { track })

  items = state.figures.all_with_key(it => it.name, (service, name)).keys()
  for done, item in items {
    // Each figure is put back with the amount that it had,
    invariant every other: Item { state.reported(other) == (old state).reported(other) }

    // so the only thing that moves is what's unsent.
    invariant leaves_sent_alone(old state, state) and stays_balanced(old state, state)
    invariant if is_sound(old state) {
      catalog_decides(state) and stops_decide(state) and is_balanced(state)
    }

    invariant if is_sound(old state) {
      every other: Item { is_filed(state, other) or items[done..].has(other) }
    }

    set_figure(edit state, item, state.reported(item))
  }

  items.size
}
