// Parses the lines that clients send. README.md lists the commands.
import ./names { TrackId }

pub type Command = add_track(TrackId)

pub fn parse_command(line: Str) -> Command? {
  match line.split(' ').list()[..] {
    ["TRACK", id] => :add_track(try TrackId.of(id))
    else => none
  }
}
