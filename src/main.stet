// royalty-feed --port N [--data DIR]
//
// Turns streaming services' play reports into sealed batches for an accounting client. README.md
// describes the protocol.
import cli
import net
import runtime
import system
import tasks
import server/config
import server/listener
import server/saved_state
import ./state { database }
import ./talk

data Options is cli.Cli {
  port: net.Port,   // where to listen, on this machine
  data: cli.File?,  // the folder that holds the books (data by default)
}

// A report or a match is saved whole, and the largest report is over the store's usual limit.
const store_options = saved_state.Options { max_change_bytes: system.no_limit }

// What the first requests were measured to add to the memory in use, mostly by loading more code.
const first_request_bytes = 768 << 10

// The store opens whether or not the books fit, and the listener would then start as usual.
fn check_memory() {
  limit = runtime.read(:memory_limit) else return
  books = runtime.read(:memory_long_lived) else return
  total = runtime.read(:memory) else return

  // The runtime ends any connection with a long reply once 7/8 of the limit is in use, and all of
  // them at 15/16. Books that filled this memory stopped growing at 3/4, so they pass.
  if books <= limit / 8 * 7 and total + first_request_bytes <= limit / 16 * 15 { return }

  (used_mb, limit_mb) = (total >> 20, limit >> 20)
  fail config.exit_error(
    1,
    "too little memory to answer ({used_mb} MB used of {limit_mb}). Try STET_MEMORY={2 * used_mb}M",
  )
}

// There's no sign-in, so only this machine may connect.
fn listen(port: net.Port) {
  has_listened = listener.serve(
    "127.0.0.1",
    port,
    talk.options,
    number => Console.line("listening on 127.0.0.1:{number}"),
    connection => talk.handle_connection(edit connection),
    talk.send_goodbye,
  )
  if not has_listened { tasks.quit(1) }
}

fn main() {
  system.private_file_modes()  // so that this machine's other users can't read the books
  options = cli.read<Options>("royalty-feed")
  folder: Path = options.data?.path() else "data"
  with saved_state.Store = database.open_in(folder, store_options) {
    database.upkeep().run(() => {
      check_memory()
      listen(options.port)
    })
  }
}
