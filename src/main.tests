// Runs the real main on a simulated network, disk and clock. The tests that do so are in scenes/,
// by subject, apart from these few about the process itself.
import server/scenarios { checkpoint, send_sigterm, set_disk_fault, start }
import ./scenes/requests { send }
import ./scenes/setups { acme }

with scenarios

const users: List<Text> = ["admin", "hoa", "tuan"]

// Starts the server, and signs each user in on a connection that has their name.
pub fn with_server(scenario: fn()) {
  tokens = users.map(user => "{user}:{token_of(user)}").join(",")
  scenarios.run(main, settings: ["--listen", "127.0.0.1:8090", "TOKENS={tokens}"], () => {
    for user in users { sign_in(user, user) }

    scenario()
  })
}

// Does the same after a kill or a power loss.
pub fn start_again() {
  start([])
  for user in users {
    scenarios.close(user)
    sign_in(user, user)
  }
}

fn token_of(user: Str) -> Text { "the-test-token-of-{user}" }

pub fn sign_in(connection: Str, user: Str) {
  expect send(connection, "LOGIN {token_of(user)}") == "OK {user}"
}

test "a change that can't be saved isn't confirmed" {
  with_server(() => {
    set_disk_fault(:full)
    expect send("admin", acme).starts_with("ERR not-saved")
  })
}

test "a shutdown doesn't wait for an idle client" {
  with_server(() => {
    expect send("admin", acme) == "OK"
    since = checkpoint()
    send_sigterm()
    expect since.exit_codes() == [0]
    expect checkpoint().at - since.at < 1000
  })
}
