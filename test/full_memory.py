#!/usr/bin/env python3
"""Fills the server's memory with drafts, and frees it with DISCARD."""
import itertools

from harness import LONGEST_NAMES, RULES, Connection, monday, new_server, one_minute_entries, open_week


def submit_until_refused(project, weeks, count):
    """Returns the last reply, which is empty if the request itself didn't fit in memory."""
    for week in weeks:
        try:
            reply = open_week("hoa", project, week).ask("SUBMIT", one_minute_entries(count, week))[-1]
        except ConnectionError:
            return ""
        if not reply.startswith("OK"):
            return reply


def fill_memory(project, counts):
    weeks = itertools.count()
    for count in counts:
        reply = submit_until_refused(project, weeks, count)

    # While the store rewrites its log, even a small SUBMIT may be reset.
    for _ in range(20):
        reply = reply or submit_until_refused(project, weeks, counts[-1])
    assert reply.startswith("ERR not-saved"), reply


def discarding_large_drafts_lets_others_work():
    with new_server(STET_MEMORY="300M"):
        for project, lead in [("web", "hoa"), ("app", "minh")]:
            Connection().add_project(project, ["rate lan 3000"], lead)
        fill_memory("web", [10_000, 2_000])
        for week, user in enumerate(["hoa", "admin"]):
            connection = open_week(user, "web", week)
            connection.expect("DISCARD", "OK open")
            connection.expect("ENTRIES", "OK 0")
        open_week("minh", "app", 0).expect("SUBMIT", "OK entries 1 to 10", one_minute_entries(10))


def any_draft_can_be_found_and_discarded(memory, people, count, line_size):
    """Memory is filled again before each DISCARD, so that none gains from the one before."""
    with new_server(STET_MEMORY=memory) as server:
        Connection().expect("RULES 2000-01-03", "OK", [rule.replace("1:30", "24:00") for rule in RULES])
        Connection().add_project("app", [f"rate {person} 3000" for person in people], "minh")
        cases = list(enumerate(itertools.product([False, True], ["open", "adjusting"])))
        for week, (_, stage) in cases:
            Connection().add_project(f"web{week}", ["rate lan 3000"], "hoa")  # Each has room for 100 drafts.
            minh = open_week("minh", "app", week)
            minh.expect("SUBMIT", "OK", one_minute_entries(count, week, people, line_size))
            if stage == "adjusting":
                minh.expect("CLOSE", "OK closed")
                minh.expect("ADJUST", "OK adjusting")

        for week, (restarts, stage) in cases:
            fill_memory(f"web{week}", [10_000, 2_000, 500])
            if restarts:
                server.kill()
                server.start()

            minh = open_week("minh", "app", week, stage)
            row = f"* week {monday(week)} {stage}"
            assert row in minh.ask("WEEKS app")
            minh.expect("DISCARD", "OK open" if stage == "open" else "OK closed")
            assert row not in minh.expect("WEEKS app", "OK")


if __name__ == "__main__":
    discarding_large_drafts_lets_others_work()
    any_draft_can_be_found_and_discarded("150M", ["a"], 10_000, 512)
    any_draft_can_be_found_and_discarded("150M", LONGEST_NAMES, 10_000, 512)
    any_draft_can_be_found_and_discarded("100M", [f"p{i}" for i in range(1_000)], 10_000, 0)
    any_draft_can_be_found_and_discarded("100M", ["lan"], 1, 0)
