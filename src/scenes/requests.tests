// How the scenes send requests and read replies.
import tasks
import server/scenarios { wait, write_bytes }
import /src/main { sign_in }
import /src/samples { january }
import /src/week { show_span }

// Sends a request on the named connection, which stays open. Returns the reply, which is empty if
// there wasn't one.
pub fn send(connection: Str, request: Str) -> Text {
  write_bytes(connection, "{request}\n", 10s).bytes().utf8_lossy().trim_end()
}

// Each of the requests has to be accepted.
pub fn send_all(connection: Str, requests: [Str]) {
  for request in requests {
    expect last_line(send(connection, request)).starts_with("OK")
  }
}

// Sends the requests at the same time, each on a new connection of the admin's. The test runs again
// for each order that they're tried in.
pub fn race_as_admin(requests: [Str]) -> List<Text> {
  for index in 0..requests.size { sign_in("admin{index}", "admin") }

  simulate(only: [], () => {
    tasks.map_index(requests.size, index => send("admin{index}", requests[index]))
  })
}

// Opens the connection "later", to see what a request that met some faults has left. A save that
// wasn't confirmed may still be under way, and mustn't land between two reads.
pub fn sign_in_after_faults(user: Str, is_confirmed: Bool) {
  if not is_confirmed { wait(10s, jumps: 10) }
  sign_in("later", user)
}

// Sends a request, and returns its reply without the times of the postings.
pub fn undated(connection: Str, request: Str) -> Text {
  send(connection, request)
    .lines()
    .map(line => line.words().filter(word => not word.starts_with("at=")).join(" "))
    .join("\n")
}

pub fn last_line(reply: Str) -> Text { reply.lines().last() else "" }

// Some of Lan's hours on a day in January.
pub fn lan(day: Int, from_hour: Int, to_hour: Int) -> Text {
  "lan {show_span(january(day, from_hour, to_hour))}"
}

pub fn submit(connection: Str, entries: [Text]) -> Text {
  send(connection, "SUBMIT\n{entries.join("\n")}\n.")
}

pub fn close_week(lead: Str, entries: [Text]) -> Text {
  expect submit(lead, entries).starts_with("OK")
  send(lead, "CLOSE")
}
