// Signing in, and how requests are read and answered.
import random
import server/scenarios { set_disk_fault, wait, write_bytes }
import /src/main { sign_in, with_server }
import /src/samples { date, one_of, vietnam_text }
import /src/week
import ./requests { close_week, lan, send, submit }
import ./setups { acme, with_one_project, with_projects }

with scenarios

// ## Signing in

test "nothing is run for a caller who hasn't signed in" {
  with_server(() => {
    (line, answer) = each(
      (acme, "ERR login begin with LOGIN token\n"),
      ("LOGIN guess", "ERR login that token isn't valid\n"),
    )
    reply = write_bytes("stranger", "{line}\n{acme}\n", 10s)
    expect reply.bytes() == answer
    expect reply.is_closed()
  })
}

test "a lead may pause or send a blank line, but a stranger isn't waited for" {
  with_server(() => {
    expect not write_bytes("stranger", "", 1s).is_closed()
    wait(2m, jumps: 4)
    expect write_bytes("stranger", "", 1s).is_closed()
    expect send("hoa", "\r\nQUIT") == "OK bye"
  })
}

test "a stranger can't get more than a minute by sending a byte at a time" {
  with_server(() => {
    for byte in ["L", "O"] {
      expect not write_bytes("stranger", byte, 1s).is_closed()
      wait(40s, jumps: 4)
    }

    expect write_bytes("stranger", "", 1s).is_closed()
  })
}

// ## Lines and bodies

test "QUIT, a line that isn't a command and a line that's too long close the connection" {
  with_server(() => {
    (line, answer) = each(
      ("QUIT", "OK bye\n"),
      ("HELLO", "ERR unknown there's no such command\n"),
      ("x".repeat(600)[..], "ERR too-long the request is over the size limit\n"),
    )
    reply = write_bytes("admin", "{line}\n{acme}\n", 10s)
    expect reply.bytes() == answer
    expect reply.is_closed()
  })
}

test "a body may arrive in pieces" {
  with_server(() => {
    expect send("admin", "RULES 2027-01-04") == ""
    expect send("admin", vietnam_text) == ""
    expect send("admin", ".\r") == "OK"
  })
}

test "the body of a refused request isn't run as commands" {
  with_server(() => {
    expect send("admin", "RULES 2027-01-05\nQUIT\n.") == "ERR syntax expected a Monday"
    expect send("admin", "RULES\nQUIT\n.") == "ERR syntax expected RULES monday"
    expect send("admin", acme) == "OK"
  })
}

test "a body that's too long closes the connection" {
  with_server(() => {
    reply = write_bytes("admin", "RULES 2027-01-04\n{"\n".repeat(10_001)}.\n", 10s)
    expect reply.bytes() == "ERR too-long the request is over the size limit\n"
    expect reply.is_closed()
  })
}

test "a request that isn't UTF-8 is refused" {
  with_one_project(() => {
    bad_byte: List<u8> = [0xFF]
    submission = concat(["SUBMIT\n{lan(25, 8, 9)}\n\n{lan(25, 9, 10)} ", bad_byte, "\n.\n"])
    expect write_bytes("hoa", submission, 10s).bytes() == "ERR syntax line 3: expected UTF-8\n"
    expect send("hoa", "ENTRIES") == "OK 0"
    expect write_bytes("hoa", concat(["WEEKS ", bad_byte, "\n"]), 10s).bytes()
      == "ERR syntax expected UTF-8\n"

    reply = write_bytes("hoa", concat([bad_byte, "\n"]), 10s)
    expect reply.bytes() == "ERR unknown there's no such command\n"
    expect reply.is_closed()
  })
}

test "a line may have 512 bytes, however few characters they make" {
  with_one_project(() => {
    longest = "{lan(25, 8, 9)} ".pad_end(512, 'x')
    expect submit("hoa", [longest]) == "OK entries 1 to 1"

    too_long = "{lan(25, 10, 11)} ".pad_end(511, 'x') + "é"
    reply = write_bytes("hoa", "SUBMIT\n{lan(25, 9, 10)}\n{too_long}\n.\n", 10s)
    expect reply.bytes() == "ERR too-long the request is over the size limit\n"
    expect reply.is_closed()

    sign_in("later", "hoa")
    expect send("later", "OPEN web 2027-01-25") == "OK open"
    expect send("later", "ENTRIES") == "* entry 1 {longest}\nOK 1"
  })
}

test "requests at the ends of their ranges are answered" {
  with_projects(() => {
    expect close_week("hoa", [lan(4, 8, 9)]) == "OK closed 6000 USD"
    for period in ["1999-01", "2100-12"] {
      expect send("admin", "CONTRACT web {period}\nday-cap 1000000:00\n.") == "OK"
      expect send("hoa", "INVOICE web {period}") == "OK 0 USD"
    }

    expect send("hoa", "ADJUST") == "OK adjusting"
    expect send("hoa", "SPLIT 1 2100-12-31T23:59").starts_with("ERR outside")
    expect send("hoa", "ADJUSTMENT 9223372036854775807").starts_with("ERR missing")
    expect send("hoa", "DROP 9223372036854775808").starts_with("ERR syntax")
    expect send("hoa", "CUT 1 2000-01-01T00:00 2100-12-31T23:59") == "OK"
    expect send("hoa", "OPEN web 2000-01-03") == "OK open"
    expect send("hoa", "CLOSE") == "ERR no-terms there are no overtime rules for 2000-01-03"
  })
}

// ## Requests that are sent together

fn rows_added() -> Int {
  scenarios.stored_rows()
    .count(row => row.table is "firm_holidays" | "contracts" | "projects" | "closed_sheets")
}

// Each save takes a second. Every request that saves adds a row to some table, so they can be
// counted.
test "each reply comes as its request is done, and a hang-up stops the rest" (seed: u64) {
  var rng = random.new(seed)
  requests = List.filled_by(12, i => one_of(edit rng, [
    "HOLIDAY 2027-03-{10 + i} yes",
    "CONTRACT web {2030 + i}-01\nrate lan 1\n.",
    "WEEKS web\nDROP 99\n\nPROJECT p{i} acme hoa",
    "OPEN web {week.days_after(date("2027-01-11"), 7 * i)}\nCLOSE",
  ]))
  with_projects(() => {
    before = rows_added()
    set_disk_fault(:slow(1s))
    saves = 1 + rng.below(8)
    heard = scenarios.write_bytes_until(
      "admin",
      "{requests.join("\n")}\n",
      1s * saves + 500ms,
      _ => false,
    )
    answered = heard.bytes().utf8_lossy().lines().count(line => line is "OK" | "OK closed 0 USD")
    expect answered >= saves

    // One request is under way. This network only refuses the reply after that one's.
    scenarios.close("admin")
    wait(20s, jumps: 20)
    expect answered <= rows_added() - before <= answered + 2
  })
}
