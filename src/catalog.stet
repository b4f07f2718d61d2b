// Decides which tracks are recognized, and lets their held lines into later batches.
import ./intake
import ./names { Service, TrackId, TrackName }
import ./refusals { Refusal }
import ./state { Match, State, Track }

// Returns how many lines were held under this id, and are now pending.
pub fn add_track(edit state: State, id: TrackId) -> Size {
  if state.catalog.has(id) { return 0 }
  state.catalog.insert(id, Track {})

  waiting = state.positions.all_with_key(it => it.unmatched, id).keys()
  for item in waiting {
    _ = state.positions.update(item, position => position.recognize())
  }

  waiting.size
}

// Says which track a service means by a name, in all of its reports, past and future. Returns how
// many figures moved to that track.
//
// This also mends a wrong match. Whatever was accepted under the wrong track is then reversed, as
// if a report had withdrawn it.
pub fn match_name(edit state: State, service: Service, name: TrackName, track: TrackId) -> Size
    fails Refusal {
  if not state.catalog.has(track) { fail Refusal.no_such_track }
  if state.track_for(service, name) == track { return 0 }
  state.matches.put((service, name), Match { track })

  items = state.figures.all_with_key(it => it.name, (service, name)).keys()
  for item in items { intake.set_figure(edit state, item, state.reported(item)) }
  items.size
}
