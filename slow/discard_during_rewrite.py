#!/usr/bin/env python3
"""With memory full, Hoa sends DISCARDs until the store has rewritten its log, about a minute after a start.

After `stet build`, run it in an empty folder, with PROGRAM set to tmp/main's path and PORT to a free port.
"""
import os
import sys
import time

sys.path.insert(0, os.path.join(sys.path[0], "..", "test"))
from full_memory import fill_memory
from harness import Connection, new_server, open_week

with new_server(STET_MEMORY="300M") as server:
    Connection().add_project("web", ["rate lan 3000"], "hoa")
    fill_memory("web", [10_000, 2_000])
    server.kill()
    with open("log", "w") as log:
        server.start(log)

    # This week has no draft, so the memory stays full.
    hoa, end = open_week("hoa", "web", 500), time.monotonic() + 180
    while "the log was rewritten" not in open("log").read():
        assert time.monotonic() < end, "the store didn't rewrite its log"
        hoa.expect("DISCARD", "OK open")
        time.sleep(0.01)

    hoa = open_week("hoa", "web", 0)
    hoa.expect("DISCARD", "OK open")
    hoa.expect("ENTRIES", "OK 0")
