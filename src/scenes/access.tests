// Who may see and change what.
import random { Rng }
import server/scenarios
import /src/main { with_server }
import /src/protocol { Verb }
import /src/samples { one_of, vietnam_text }
import ./requests { lan, send, send_all, submit, undated }
import ./setups { acme, close_rest_of_january, with_one_invoice, with_projects }

with scenarios

test "a lead can't set the terms" {
  with_server(() => {
    expect send("hoa", acme) == "ERR forbidden only the admin sets the terms"
  })
}

test "a refused OPEN leaves no week open" {
  with_projects(() => {
    expect send("hoa", each("OPEN app 2027-01-04", "OPEN web 2027-01-12", "OPEN"))
      .starts_with("ERR")
    expect submit("hoa", [lan(4, 8, 9)]) == "ERR no-week OPEN a week first"
  })
}

test "a lead who loses a project can't use a week that they had open" {
  with_projects(() => {
    expect send("admin", "PROJECT web acme tuan") == "OK"
    for request in ["ENTRIES", "DISCARD", "OPEN web 2027-01-04"] {
      expect send("hoa", request) == "ERR forbidden you don't lead web"
    }
  })
}

test "a lead can't see another project's invoices, even if it has the same client" {
  with_one_invoice(() => {
    send_all("admin", ["PROJECT shop acme tuan"])
    for request in ["BILLS web", "UNBILLED web 2027-01", "REPRINT web 1", "REPRINT web 9"] {
      expect send("tuan", request) == "ERR forbidden you don't lead web"
    }
  })
}

// ## Every kind of request

// A well-formed request about a project, with the week of 4 January. A new verb has to be added
// here, and is then tried by the tests below.
fn sample_request(verb: Verb, project: Str) -> Text {
  match verb {
    :client => "CLIENT new UTC 00:00 1 EUR"
    :rules => "RULES 2027-01-04\n{vietnam_text.replace("100", "101")}\n."
    :holiday => "HOLIDAY 2027-01-04 yes"
    :project => "PROJECT {project} acme hoa"
    :contract => "CONTRACT {project} 2026-12\nrate lan 1\n."
    :open => "OPEN {project} 2027-01-04"
    :submit => "SUBMIT\n{lan(4, 15, 17)}\n."
    :drop => "DROP 1"
    :split => "SPLIT 1 2027-01-04T08:30"
    :cut => "CUT 1 2027-01-04T08:10 2027-01-04T08:20"
    :break => "BREAK {lan(4, 0, 48)}"
    :post => "POST corrected"
    :adjustment => "ADJUSTMENT 1"
    :weeks => "WEEKS {project}"
    :invoice => "INVOICE {project} 2027-01"
    :reference => "REFERENCE {project} PO-1"
    :unbilled => "UNBILLED {project} 2027-01"
    :bill => "BILL {project} 2027-01"
    :reprint => "REPRINT {project} 1"
    :void => "VOID {project} 1 wrong address"
    :bills => "BILLS {project}"
    :discard | :entries | :issues | :preview | :close | :statement | :adjust | :adjustments
      | :quit => verb.name
  }
}

fn all_about_web() -> List<Text> {
  [
    Verb.open,
    :entries,
    :preview,
    :statement,
    :adjustments,
    :weeks,
    :invoice,
    :unbilled,
    :bills,
  ].map(verb => { send("admin", sample_request(verb, "web")) })
}

test "at every stage, a former lead is refused every request, and changes nothing" {
  with_projects(() => {
    for verb in [Verb.submit, :close, :adjust, :post].first_items(each(1..=4)) {
      expect send("hoa", sample_request(verb, "web")).starts_with("OK")
    }

    expect send("admin", "PROJECT web acme tuan") == "OK"
    before = all_about_web()

    // OPEN comes last, since its refusal makes the connection forget the week.
    for verb in Verb.all.filter(each => each is not :open | :quit) + [Verb.open] {
      expect send("hoa", sample_request(verb, "web")) == match verb {
        :client | :rules | :holiday | :project | :contract =>
          "ERR forbidden only the admin sets the terms"
        :reference => "ERR forbidden only the admin sets references"
        :bill => "ERR forbidden only the admin issues invoices"
        :void => "ERR forbidden only the admin voids invoices"
        else => "ERR forbidden you don't lead web"
      }
    }

    expect all_about_web() == before
    expect send("tuan", "OPEN web 2027-01-04") == before[0]
  })
}

// ## Another project's secrets

fn some_hours(edit rng: Rng) -> Text {
  from_hour = one_of(edit rng, [0, 4, 8, 10, 14, 19])
  lan(4 + rng.below(3), from_hour, from_hour + 1 + rng.below(6))
}

// Tuan replaces his week's closed work. Hoa may learn Lan's hours in it, and nothing that's drawn
// from `secrets`: the notes, the reason, and the hours of Thu, who never works for Hoa.
fn replace_work_on_app(lans_hours: Str, edit secrets: Rng) {
  for request in ["DISCARD", "ADJUST"] { _ = send("tuan", request) }

  for line in send("tuan", "ENTRIES").lines() {
    if line.words().list()[..] is ["*", "entry", id, ..] {
      expect send("tuan", "DROP {id}") == "OK"
    }
  }

  thus_hours = some_hours(edit secrets).replace("lan", "thu")
  entries = ["{lans_hours} note {secrets.below(1_000)}", thus_hours]
  expect submit("tuan", entries.first_items(1 + secrets.below(2))).starts_with("OK")
  for request in ["CLOSE", "POST reason {secrets.below(1_000)}"] { _ = send("tuan", request) }
}

fn change_secrets_of_app(edit secrets: Rng) {
  contract = """
    CONTRACT app 2026-12
    rate lan {secrets.below(9_000)}
    rate thu {secrets.below(9_000)}
    day-cap {secrets.below(9)}:00
    period-cap {secrets.below(9)}:00
    holiday-extra {secrets.below(90)}
    .
    """
  holiday = "HOLIDAY sakura 2027-01-04 {one_of(edit secrets, ["yes", "no"])}"
  reference = "REFERENCE app {one_of(edit secrets, ["none", "PO-1", "PO-2"])}"
  send_all("admin", [contract, holiday, reference])
  for _ in 0..secrets.below(3) {
    _ = send("admin", "BILL app 2027-01\nVOID app {secrets.below(4)} slip {secrets.below(1_000)}")
  }

  _ = send("tuan", one_of(edit secrets, ["ADJUST", "DISCARD"]))
  _ = submit("tuan", ["{some_hours(edit secrets)} draft {secrets.below(1_000)}"])
}

// All of Hoa's requests and their replies, in a history that's drawn from `seed`.
fn seen_by_hoa(seed: u64, seed_of_secrets: u64) -> List<Text> {
  var rng = random.new(seed), secrets = random.new(seed_of_secrets), seen = List<Text>()
  with_projects(() => {
    (client, reply) = one_of(edit rng, [("acme", "OK cleared"), ("sakura", "OK")])
    expect send("admin", "PROJECT app {client} tuan") == reply
    expect send("admin", "RULES 2027-01-04\n{vietnam_text.replace("48:00", "2:00")}\n.") == "OK"
    expect send("admin", "CONTRACT web 2026-12\nrate lan 6000\nperiod-cap 6:00\n.") == "OK"
    for project in ["web", "app"] { close_rest_of_january(project) }

    for _ in 0..4 {
      change_secrets_of_app(edit secrets)
      if rng.below(4) > 0 { replace_work_on_app(some_hours(edit rng), edit secrets) }
      change_secrets_of_app(edit secrets)
      _ = send("admin", "BILL web 2027-01\nVOID web {rng.below(4)} slip")

      var requests =
        Verb.all.filter(verb => verb is not :quit).map(verb => sample_request(verb, "web"))
      for verb in [
        Verb.weeks,
        :invoice,
        :reference,
        :unbilled,
        :bill,
        :reprint,
        :void,
        :bills,
        :project,
        :contract,
      ] {
        requests.push(sample_request(verb, "app"))
      }

      requests.push("OPEN app 2027-01-04\nENTRIES\nOPEN web 2027-01-04")
      requests.push(
        "DISCARD\nADJUST\nSUBMIT\n{some_hours(edit rng)}\n.\nISSUES\nPREVIEW\nCLOSE\nPOST more"
      )
      rng.shuffle(edit requests)
      for request in requests { seen.push("{request}: {undated("hoa", request)}") }
    }
  })

  seen
}

test "another project's rates, amounts, notes, drafts, invoices and reference change no reply" (
  seed: u64,
) {
  set_time_limit(120s)
  (one_way, another) = (seen_by_hoa(seed, seed +% 1), seen_by_hoa(seed, seed +% 2))
  for index, reply in one_way { expect reply == another[index] }
}
