#!/usr/bin/env python3
"""Times users who save as fast as they can, against the limit of 10 MB a second after the first 50."""
import itertools
import os
import time
from concurrent.futures import ThreadPoolExecutor

from harness import (
    LONGEST_NAMES,
    Connection,
    at,
    largest_week,
    long_days,
    monday,
    new_server,
    one_minute_entries,
    open_week,
    side_by_side,
)


def repeat_for(seconds, action):
    """Returns how many calls ended in that time. Each is told how many came before it."""
    end = time.monotonic() + seconds
    for done in itertools.count():
        action(done)
        if time.monotonic() > end:
            return done


def large_submits(connections):
    """Hoa repeats the largest SUBMIT, while Minh does ordinary work."""

    # Each connection has its own week, since two of these at once would overfill one.
    def repeat_large_submit(week):
        hoa, entries = open_week("hoa", "web", week), one_minute_entries(10_000, week)

        def submit_and_discard(_):
            hoa.expect("SUBMIT", "OK entries 1 to 10000", entries)
            hoa.expect("DISCARD", "OK open")

        return repeat_for(20, submit_and_discard)

    def small_submit(_):
        began = time.monotonic()
        open_week("minh", "app", 0).expect("SUBMIT", "OK", one_minute_entries(10))
        assert time.monotonic() - began < 2, "Minh waited for Hoa"
        time.sleep(0.2)

    with new_server(), ThreadPoolExecutor(connections) as pool:
        for project, lead in [("web", "hoa"), ("app", "minh")]:
            Connection().add_project(project, ["rate lan 3000"], lead)
        counts = pool.map(repeat_large_submit, range(connections))
        repeat_for(20, small_submit)
        taken = sum(counts)
        print(f"{taken} SUBMITs on {connections} connections")
        assert 25 <= taken <= 80


def knock_on_adjustments():
    """Hoa corrects a small week again and again, and each POST saves 1.5 MB in Minh's."""
    with new_server():
        people = [f"p{i}" for i in range(1_000)]
        Connection().add_project("big", [f"rate {person} 3000" for person in people], "minh")
        Connection().add_project("web", ["rate p0 3000"], "hoa")
        minh, hoa = open_week("minh", "big", 0), open_week("hoa", "web", 0)
        minh.expect("SUBMIT", "OK", long_days(people))
        minh.expect("CLOSE", "OK closed")
        hoa.expect("CLOSE", "OK closed 0 USD")

        def correct(done):
            hoa.expect("ADJUST", "OK adjusting")
            if done % 2 == 0:
                hoa.expect("SUBMIT", "OK", [f"p0 {at(420)} {at(480)}"])
            else:
                hoa.expect(f"DROP {done // 2 + 1}", "OK")
            hoa.expect("POST x", f"OK adjustment {done + 1}")

        taken = repeat_for(20, correct)
        print(f"{taken} POSTs")
        assert 85 <= taken <= 250
        minh.expect(f"ADJUSTMENT {taken + 1}", "OK")
        minh.expect(f"ADJUSTMENT {taken + 2}", "ERR missing")


def megabytes_on_disk():
    return sum(os.path.getsize(f"{folder}/{name}") for folder, _, names in os.walk("data") for name in names) >> 20


def small_requests_about_the_largest_week():
    """This is over soon after a start, so that the store doesn't rewrite its log meanwhile."""
    with new_server():
        Connection().add_project("big", [f"rate {person} 100000000" for person in LONGEST_NAMES])
        admin = open_week("admin", "big", 0)
        admin.expect("SUBMIT", "OK", largest_week(0))
        admin.expect("CLOSE", "OK closed")

        numbers = itertools.count(1)
        for allowance, requests in [
            (150, ["ADJUST", "DROP {}"]),  # This uses up what a user may save at once.
            (50, [f"BREAK {LONGEST_NAMES[-1]} {at(0)} {at(1)}"]),
            (50, ["DISCARD", "ADJUST"]),
            (50, ["DISCARD", "ADJUST", "POST again"]),
        ]:
            began, before = time.monotonic(), megabytes_on_disk()
            while time.monotonic() - began < 2:
                lead = Connection()
                lead.expect(f"OPEN big {monday(0)}", "OK")
                for request in requests:
                    lead.expect(request.format(next(numbers)), "OK")
            grown, seconds = megabytes_on_disk() - before, time.monotonic() - began
            assert grown < allowance + 25 * seconds, f"{requests} saved {grown} MB in {seconds:.1f} s"


def large_requests():
    large_submits(connections=1)
    large_submits(connections=4)


def small_requests():
    knock_on_adjustments()
    small_requests_about_the_largest_week()


# These mostly wait, and would take over a minute in turn.
if __name__ == "__main__":
    side_by_side(large_requests, small_requests)
