// How the scenes send requests and read replies.
import server/scenarios { write_bytes }
import /src/samples { january }
import /src/week { show_span }

// Sends a request on the named connection, which stays open. Returns the reply, which is empty if
// there wasn't one.
pub fn send(connection: Str, request: Str) -> Text {
  write_bytes(connection, "{request}\n", 10s).bytes().utf8_lossy().trim_end()
}

pub fn send_all(connection: Str, requests: [Str]) {
  for request in requests {
    expect last_line(send(connection, request)).starts_with("OK")
  }
}

// Sends a request, and returns its reply without the times of the postings.
pub fn undated(connection: Str, request: Str) -> Text {
  send(connection, request)
    .lines()
    .map(line => line.words().filter(word => not word.starts_with("at=")).join(" "))
    .join("\n")
}

pub fn last_line(reply: Str) -> Text { reply.lines().last() else "" }

// Some of Lan's hours on a day in January.
pub fn lan(day: Int, from_hour: Int, to_hour: Int) -> Text {
  "lan {show_span(january(day, from_hour, to_hour))}"
}

pub fn submit(connection: Str, entries: [Text]) -> Text {
  send(connection, "SUBMIT\n{entries.join("\n")}\n.")
}

pub fn close_week(lead: Str, entries: [Text]) -> Text {
  expect submit(lead, entries).starts_with("OK")
  send(lead, "CLOSE")
}
