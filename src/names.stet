// The names that requests use. Each is checked once, where it's read from a client or the disk.

// A track's id in the distributor's catalog, such as its ISRC.
pub type TrackId = Text where 1 <= it.size <= 64 and it.bytes.all(c => c is '!'..='~')

// An accountant's reason for rejecting a line.
pub type Reason = Text where is_phrase(it)

fn is_phrase(text: Str) -> Bool {
  1 <= text.size <= 200 and text.trim() == text and text.chars.all(c => not c.is_unsafe_to_print())
}
