// Handles one connection. A change gets its reply only once it's on disk, and a query sees only
// what's on disk.
import error
import net
import tasks
import server/auth_throttle
import server/config
import server/listener
import ./bodies { Body }
import ./protocol
import ./refusal { Refusal }
import ./session { Reply, Session }

const max_line_size = 512
const max_body_lines = 10_000
const time_to_sign_in = 1m

pub const options: listener.Options = listener.Options {
  idle_timeout: 30m,
  request_read_timeout: 10m,
  shutdown_timeout: 10s,
  files_per_connection: 0,
}

pub fn handle_connection(edit connection: listener.Connection, tokens: config.Tokens) {
  // **No leftovers.** A request is only begun once every earlier reply has gone out.
  claim before Session.respond(_) {
    listener.Connection.flush never failed
      and after listener.Connection.send(_) returned _ { listener.Connection.flush returned _ }
  }

  connection.mark_idle()
  first_line = tasks.limit_waits(time_to_sign_in, () => connection.read_line(max_line_size))
  user = sign_in(connection.socket, first_line, tokens) catch refusal {
    return connection.send("{refusal.reply()}\n")
  }

  send_reply(edit connection, "OK {user}")
  var session = Session { user }
  loop {
    connection.mark_idle()  // A shutdown doesn't wait for a connection that is between requests.
    line = connection.read_line(max_line_size)
    if line.trim().is_empty() { continue }
    body = if protocol.has_body(line) { read_body(edit connection) } else { Body() }
    if has_gone(connection) { fail listener.EndReason.aborted }
    reply = session.respond(line, body, () => has_gone(connection)) catch e {
      match e {
        // A client that sends no command may be speaking another protocol.
        Refusal(refusal) => Reply { text: refusal.reply(), is_last: refusal.code is :unknown }
        error.Error(failure) => Reply { text: report_failed_save(failure), is_last: true }
      }
    }

    send_reply(edit connection, reply.text)
    if reply.is_last { return }
  }
}

// `send` alone would hold the reply back while more requests are waiting.
fn send_reply(edit connection: listener.Connection, text: Str) {
  connection.send("{text}\n")
  connection.flush()
}

// A caller who has hung up looks like one who has only stopped sending, until a reply is sent and
// their machine resets the connection.
fn has_gone(connection: listener.Connection) -> Bool { Net.peek(connection.socket) is :broken }

// A body ends with a line that has just a dot.
fn read_body(edit connection: listener.Connection) -> Body {
  var body = Body()
  loop {
    line = connection.read_line(max_line_size)
    if line.trim() == "." { return body }
    if body.size == max_body_lines { fail listener.EndReason.too_long }
    body.push(line)
  }
}

// Returns the name of the token's owner. Tokens are fixed while the server runs, so one check for
// each connection is enough.
fn sign_in(socket: net.Conn, line: [u8], tokens: config.Tokens) -> Text {
  token = protocol.token_in_login(line) else fail Refusal(:login, "begin with LOGIN token")
  match auth_throttle.verify_token_text(socket, token, tokens) {
    :valid(user) => user
    :invalid => fail Refusal(:login, "that token isn't valid")
    :try_later => fail Refusal(:login, "try again later")
  }
}

fn report_failed_save(failure: error.Error) -> Str {
  Log.line("can't save a change: {failure}")
  if failure.had_no_effect() {
    "ERR not-saved the server couldn't save that, and nothing changed"
  } else {
    "ERR unsure that may or may not have been saved"
  }
}

pub fn send_goodbye(socket: net.Conn, reason: listener.EndReason) {
  match reason {
    :full => _ = Net.write(socket, "ERR busy try again later\n")
    :too_long => _ = Net.write(socket, "ERR too-long the request is over the size limit\n")
    :draining | :idle | :stopped(_) | :closed | :aborted => {}
  }
}
