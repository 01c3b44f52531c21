#!/usr/bin/env python3
"""Fills the server's memory with drafts, and frees it with DISCARD."""
import itertools

from harness import Connection, long_entries, monday, new_server


def open_week(user, project, week, stage="open"):
    connection = Connection(user)
    connection.expect(f"OPEN {project} {monday(week)}", f"OK {stage}")
    return connection


def submit_until_refused(weeks, count):
    """Returns the last reply, which is empty if the request itself didn't fit in memory."""
    for week in weeks:
        try:
            reply = open_week("hoa", "web", week).ask("SUBMIT", long_entries(count, week))[-1]
        except ConnectionError:
            return ""
        if not reply.startswith("OK"):
            return reply


def discarding_large_drafts_lets_others_work():
    with new_server(STET_MEMORY="300M"):
        for project, lead in [("web", "hoa"), ("app", "minh")]:
            Connection().add_project(project, ["rate lan 3000"], lead)
        weeks = itertools.count()
        submit_until_refused(weeks, 10_000)
        assert submit_until_refused(weeks, 2_000).startswith("ERR not-saved")

        for week, user in enumerate(["hoa", "admin"]):
            connection = open_week(user, "web", week)
            connection.expect("DISCARD", "OK open")
            connection.expect("ENTRIES", "OK 0")
        open_week("minh", "app", 0).expect("SUBMIT", "OK entries 1 to 10", long_entries(10))


discarding_large_drafts_lets_others_work()
