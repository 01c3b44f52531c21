// TOKENS=admin:SECRET,LEAD:SECRET timesheets --listen HOST:PORT [--data DIR]
//
// A server where project leads submit and close weeks of work. README.md describes its protocol.
import cli
import net
import system
import tasks
import server/config
import server/listener
import server/saved_state
import ./state { database }
import ./talk

data Options is cli.Cli {
  listen: net.Address,  // where leads connect
  data: cli.File?,      // the folder that holds the books (data by default)
}

// This leaves room to reprice the lines of terms.stet's quota, or of a period of the largest
// project. Each is written up to three times: as it now stands, and twice in the adjustment if its
// rate has changed.
const store_options: saved_state.Options = saved_state.Options { max_change_bytes: 256 << 20 }

fn run_listener(address: net.Address, tokens: config.Tokens) {
  has_listened = listener.serve(
    address.host,
    address.port,
    talk.options,
    port => Console.line("listening on {address.line_with_port(port)}"),
    connection => talk.handle_connection(edit connection, tokens),
    talk.send_goodbye,
  )
  if not has_listened { tasks.quit(1) }
}

// The exit code is 2 for a bad setting, 3 if the data is in use, 4 if it's damaged, and 1 for any
// other failure.
fn main() {
  system.private_file_modes()  // so that this machine's other users can't read the books
  options = cli.read<Options>("timesheets")
  tokens = config.tokens_from_env("TOKENS")
  folder: Path = options.data?.path() else "data"
  with saved_state.Store = database.open_in(folder, store_options) {
    database.upkeep().run(() => run_listener(options.listen, tokens))
  }
}
