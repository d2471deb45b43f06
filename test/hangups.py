#!/usr/bin/env -S python3 -B
"""Hangs up on downloads from the built server, while it's checking a large part."""
import os
import time
from contextlib import suppress

from harness import (
    MIB, PROJECTS, Client, ample_limits, expect, in_parallel, run_checks, running_server,
    try_to_log_in,
)

LIMITS = ample_limits(PROJECTS)
BLOCK = os.urandom(MIB)


def store_the_objects():
    with running_server(limits=LIMITS):
        Client().store("one", [[BLOCK] * 2048, [b"tail"]])
        Client().store("small", [[b"hello "], [b"world"]])


def log_in_by(deadline):
    while not (client := try_to_log_in("ERR too_many_connections limit=128")):
        assert time.monotonic() < deadline, "no place was given back in time"
        time.sleep(0.1)
    return client


def expect_no_reading(server):
    def bytes_read():
        with open(f"/proc/{server.pid}/io") as counts:
            return int(counts.readline().split()[1])

    before = bytes_read()
    time.sleep(1)
    assert bytes_read() - before < MIB, "the server is still reading"


def abandoned_ranges_give_their_places_back():
    with running_server(limits=LIMITS) as server:
        staying, *leaving = [Client() for _ in range(128)]
        for client in leaving:
            client.write(b"GET one 0 1\n")
        for client in leaving:
            expect(client.read_line(), "OK 1")
            client.stream.close()

        deadline = time.monotonic() + 15
        clients = [log_in_by(deadline) for _ in range(127)]
        expect_no_reading(server)
        staying.expect_object("one 0 1", [BLOCK[:1]])

        clients[0].write(b"GET small 6 3\n")
        clients[0].stop_sending()
        expect(clients[0].stream.read(), b"OK 3\nwor")


def just_the_silent_downloads_of_callers_who_have_left_are_stopped():
    def expect_reset(index):
        (wanted, further), client = cases[index], clients[index]
        began = time.monotonic()
        client.write(f"GET one {wanted}\n{further}".encode())
        client.stop_sending()
        with suppress(ConnectionResetError):
            client.stream.read()
            raise AssertionError(f"GET one {wanted} wasn't reset")
        assert 5 <= time.monotonic() - began < 15, f"GET one {wanted} wasn't reset on time"

    # The silence comes after the wanted bytes, before them, both, or before another part's.
    ranges = ["0 1", f"0 {MIB}", f"{2048 * MIB - 1} 1", f"{1024 * MIB} 9", f"{2048 * MIB - 1}"]
    cases = [(wanted, "USAGE\n" * count) for wanted in ranges for count in [0, 1, 5000]] * 2
    with running_server(limits=LIMITS) as server:
        # One of these is as long in silence but stays, and the other has left but is slow to read.
        staying, slow = Client(), Client(is_slow=True)
        staying.write(b"GET one 1 2\nGET small\n")
        slow.write(f"GET one 0 {8 * MIB}\n".encode())
        slow.stop_sending()

        clients = [Client() for _ in cases]
        in_parallel(len(cases), expect_reset)
        expect(staying.stream.read(24), b"OK 2\n" + BLOCK[1:3] + b"OK 11\nhello world")
        expect_no_reading(server)
        expect((slow.read_line(), slow.stream.read(7 * MIB)), (f"OK {8 * MIB}", BLOCK * 7))


store_the_objects()
run_checks(
    abandoned_ranges_give_their_places_back,
    just_the_silent_downloads_of_callers_who_have_left_are_stopped,
)
