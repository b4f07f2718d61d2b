// The tracks that the server recognizes.
import ./names { TrackId }
import ./state { State, Track }

// Returns false if the catalog already had the track.
pub fn add_track(edit state: State, id: TrackId) -> Bool {
  if state.catalog.has(id) { return false }
  state.catalog.insert(id, Track {})
  true
}
