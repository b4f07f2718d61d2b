// royalty-feed --port N [--data DIR]
//
// Turns streaming services' play reports into sealed batches for an accounting client. README.md
// describes the protocol.
import cli
import net
import system
import tasks
import server/listener
import server/saved_state
import ./state { database }
import ./talk

data Options is cli.Cli {
  port: net.Port,   // where to listen, on this machine
  data: cli.File?,  // the folder that holds the books (data by default)
}

// A report or a match is saved whole, and the largest report is over the store's usual limit.
const store_options = saved_state.Options { max_change_bytes: system.no_limit }

// There's no sign-in, so only this machine may connect.
fn listen(port: net.Port) {
  has_listened = listener.serve(
    "127.0.0.1",
    port,
    talk.options,
    number => Console.line("listening on 127.0.0.1:{number}"),
    connection => talk.handle_connection(edit connection),
    talk.send_goodbye,
  )
  if not has_listened { tasks.quit(1) }
}

fn main() {
  system.private_file_modes()  // so that this machine's other users can't read the books
  options = cli.read<Options>("royalty-feed")
  folder: Path = options.data?.path() else "data"
  with saved_state.Store = database.open_in(folder, store_options) {
    database.upkeep().run(() => listen(options.port))
  }
}
