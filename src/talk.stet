// Handles one connection. A change gets its reply only once it's on disk, and a query sees only
// what's on disk.
import error
import net
import server/listener
import server/rules
import ./protocol
import ./refusal { Refusal }
import ./state { database }
import ./terms

const max_line_size = 512

pub const options: listener.Options = listener.Options {
  idle_timeout: 30m,
  request_read_timeout: 2m,
  shutdown_timeout: 10s,
  files_per_connection: 0,
}

data Reply { text: Text, is_last: Bool = false }

pub fn handle_connection(edit connection: listener.Connection) {
  loop {
    connection.mark_idle()  // A shutdown doesn't wait for a connection that is between requests.
    line = connection.read_line(max_line_size)
    reply = respond(line) catch e {
      match e {
        // A client that sends no command may be speaking another protocol.
        Refusal(refusal) => Reply { text: refusal.reply(), is_last: refusal.code is :unknown }
        error.Error(failure) => Reply { text: report_failed_save(failure), is_last: true }
      }
    }

    connection.send("{reply.text}\n")
    if reply.is_last { return }
  }
}

fn respond(line: [u8]) -> Reply {
  text = match protocol.parse(line) {
    :set(setting) =>
      database.change(rules.no_caller(), (state, _) => terms.set(edit state, setting))
    :quit => return Reply { text: "OK bye", is_last: true }
  }

  Reply { text }
}

fn report_failed_save(failure: error.Error) -> Str {
  Log.line("can't save a change: {failure}")
  if failure.had_no_effect() {
    "ERR not-saved the server couldn't save that, and nothing changed"
  } else {
    "ERR unsure that may or may not have been saved"
  }
}

pub fn send_goodbye(socket: net.Conn, reason: listener.EndReason) {
  match reason {
    :full => _ = Net.write(socket, "ERR busy try again later\n")
    :too_long => _ = Net.write(socket, "ERR too-long the request is over the size limit\n")
    :draining | :idle | :stopped(_) | :closed | :aborted => {}
  }
}
