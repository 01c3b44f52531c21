#!/usr/bin/env python3
"""Callers who send many requests in one write, and then close their connection or half of it."""
import socket
import time

from harness import Connection, at, monday, new_server, one_minute_entries, open_week


def drop_and_close(count):
    """Fills web's week, sends that many DROPs and a CLOSE, and returns the connection."""
    Connection().add_project("web", [f"rate p{i} 3000" for i in range(1_000)], "hoa")
    hoa = open_week("hoa", "web", 0)
    starts = [day * 1440 + hour * 60 for day in range(5) for hour in [8, 13]]
    entries = [f"p{i} {at(start)} {at(start + 240)} {'x' * 40}" for i in range(1_000) for start in starts]
    hoa.expect("SUBMIT", "OK entries 1 to 10000", entries)
    hoa.socket.sendall("".join(f"DROP {i + 1}\n" for i in range(count)).encode() + b"CLOSE\n")
    return hoa


def a_caller_who_hangs_up_can_begin_again():
    gone = drop_and_close(500)
    began = time.monotonic()
    assert gone.stream.readline() == "OK\n"
    assert time.monotonic() - began < 2, "the first reply waited for later requests"
    assert [gone.stream.readline() for _ in range(9)] == ["OK\n"] * 9
    gone.close()

    time.sleep(5)
    hoa = open_week("hoa", "web", 0)
    entries = hoa.ask("ENTRIES")
    time.sleep(1)
    assert hoa.ask("ENTRIES") == entries
    hoa.expect("DISCARD", "OK open")
    time.sleep(1)
    hoa.expect("SUBMIT", "OK entries 1 to 1", [f"p0 {at(480)} {at(540)}"])
    hoa.expect(f"OPEN web {monday(0)}", "OK open")


def a_caller_who_only_stops_sending_gets_everything_done():
    hoa = drop_and_close(100)
    hoa.socket.shutdown(socket.SHUT_WR)
    assert hoa.stream.read() == "OK\n" * 100 + "OK closed 118800000 USD\n"


def a_command_that_is_waiting_to_save_is_given_up():
    Connection().add_project("web", ["rate lan 3000"], "hoa")
    gone = open_week("hoa", "web", 0)
    gone.expect("SUBMIT", "OK", one_minute_entries(10_000))
    for number in range(2, 17):  # This uses up what she may save at once.
        gone.expect(f"DROP {number}", "OK")

    # Closing with a reply unread resets the connection.
    gone.socket.sendall(b"WEEKS web\nDROP 1\n")
    gone.socket.recv(1)
    time.sleep(0.02)
    gone.close()
    time.sleep(2)
    open_week("hoa", "web", 0).expect("DROP 1", "OK")


for case in [
    a_caller_who_hangs_up_can_begin_again,
    a_caller_who_only_stops_sending_gets_everything_done,
    a_command_that_is_waiting_to_save_is_given_up,
]:
    with new_server():
        case()
