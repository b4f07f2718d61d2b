// The names that requests use. Each is checked once, where it's read from a client or the disk.

// A track's id in the distributor's catalog, such as its ISRC.
pub type TrackId = Text where 1 <= it.size <= 64 and it.bytes.all(c => c is '!'..='~')
