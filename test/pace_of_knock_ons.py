#!/usr/bin/env python3
"""Hoa corrects a small week as fast as she can, and each POST saves 1.5 MB in Minh's."""
from harness import Connection, at, long_days, new_server, open_week, repeat_for

with new_server():
    Connection().add_project("big", [f"rate p{i} 3000" for i in range(1_000)], "minh")
    Connection().add_project("web", ["rate p0 3000"], "hoa")
    minh, hoa = open_week("minh", "big", 0), open_week("hoa", "web", 0)
    minh.expect("SUBMIT", "OK", long_days(f"p{i}" for i in range(1_000)))
    minh.expect("CLOSE", "OK closed")
    hoa.expect("CLOSE", "OK closed 0 USD")

    def correct(done):
        hoa.expect("ADJUST", "OK adjusting")
        if done % 2 == 0:
            hoa.expect("SUBMIT", "OK", [f"p0 {at(420)} {at(480)}"])
        else:
            hoa.expect(f"DROP {done // 2 + 1}", "OK")
        hoa.expect("POST x", f"OK adjustment {done + 1}")

    taken = repeat_for(20, correct)
    print(f"{taken} POSTs")
    assert 85 <= taken <= 250
    minh.expect(f"ADJUSTMENT {taken + 1}", "OK")
    minh.expect(f"ADJUSTMENT {taken + 2}", "ERR missing")
