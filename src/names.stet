// The names that requests use. Each is checked once, where it's read from a client or the disk.

pub type Month = Text where is_month(it)  // such as 2026-11, so that months sort in time order

pub type Service = Text
  where 1 <= it.size <= 32 and it.bytes.all(c => c is 'a'..='z' | '0'..='9' | '-')

pub type Territory = Text where it.size == 2 and it.bytes.all(c => c is 'A'..='Z')

// A track's id in the distributor's catalog, such as its ISRC.
pub type TrackId = Text where 1 <= it.size <= 64 and it.bytes.all(c => c is '!'..='~')

// Whatever a report calls a track, which may be its id.
pub type TrackName = Text where is_phrase(it)

// An accountant's reason for rejecting a line.
pub type Reason = Text where is_phrase(it)

// Every revision of a report has the same id.
pub data ReportId { month: Month, service: Service }

pub ReportId is Ordered

// What a line of a report or a batch is about. It's a tuple, so that a table can be walked by
// report.
pub type Item = (ReportId, TrackName, Territory)

fn is_month(text: Str) -> Bool {
  (year, month) = text.cut('-')
  year.size == 4
    and year.bytes.all(c => c.is_digit())
    and month
      is some("01" | "02" | "03" | "04" | "05" | "06" | "07" | "08" | "09" | "10" | "11" | "12")
}

fn is_phrase(text: Str) -> Bool {
  1 <= text.size <= 200 and text.trim() == text and text.chars.all(c => not is_control(c))
}

// A client might take one of these for the end of a line.
fn is_control(c: Char) -> Bool { Int(c) is 0..=0x1f | 0x7f..=0x9f | 0x2028 | 0x2029 }
