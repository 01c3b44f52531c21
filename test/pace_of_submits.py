#!/usr/bin/env python3
"""Hoa repeats the largest SUBMIT as fast as she can, while Minh does ordinary work."""
import time
from concurrent.futures import ThreadPoolExecutor

from harness import Connection, new_server, one_minute_entries, open_week, repeat_for


def large_submits(week):
    hoa, entries = open_week("hoa", "web", week), one_minute_entries(10_000, week)

    def submit_and_discard(_):
        hoa.expect("SUBMIT", "OK entries 1 to 10000", entries)
        hoa.expect("DISCARD", "OK open")

    return repeat_for(20, submit_and_discard)


def small_submit(_):
    began = time.monotonic()
    open_week("minh", "app", 0).expect("SUBMIT", "OK", one_minute_entries(10))
    assert time.monotonic() - began < 2, "Minh waited for Hoa"
    time.sleep(0.2)


# Each connection has its own week, since two of these at once would overfill one.
for connections in [1, 4]:
    with new_server(), ThreadPoolExecutor(connections) as pool:
        for project, lead in [("web", "hoa"), ("app", "minh")]:
            Connection().add_project(project, ["rate lan 3000"], lead)
        counts = pool.map(large_submits, range(connections))
        repeat_for(20, small_submit)
        taken = sum(counts)
        print(f"{taken} SUBMITs on {connections} connections")
        assert 25 <= taken <= 80
