#!/usr/bin/env -S python3 -B
"""Hangs up on downloads from the built server, while it's checking a large part."""
import os
import time

from harness import MIB, TOKENS, Client, ample_limits, expect, run_checks, running_server

LIMITS = ample_limits(TOKENS)
BLOCK = os.urandom(MIB)


def store(name, parts):
    client = Client()
    upload = client.ok(f"OPEN {name}")
    chosen = [client.put(upload, index + 1, part) for index, part in enumerate(parts)]
    client.ok(f"COMPLETE {upload} {' '.join(chosen)}")


def log_in_by(deadline):
    while True:
        try:
            return Client()
        except AssertionError as refusal:
            assert "too_many_connections" in str(refusal) and time.monotonic() < deadline, refusal
            time.sleep(0.1)


def expect_no_reading(server):
    def bytes_read():
        with open(f"/proc/{server.pid}/io") as counts:
            return int(counts.readline().split()[1])

    before = bytes_read()
    time.sleep(1)
    assert bytes_read() - before < MIB, "the server is still reading"


def abandoned_ranges_give_their_places_back():
    with running_server(limits=LIMITS):
        store("one", [[BLOCK] * 2048])
        store("small", [[b"hello "], [b"world"]])

    with running_server(limits=LIMITS) as server:
        staying, *leaving = [Client() for _ in range(128)]
        for client in leaving:
            client.write(b"GET one 0 1\n")
        for client in leaving:
            expect(client.read_line(), "OK 1")
            client.stream.close()

        deadline = time.monotonic() + 15
        clients = [log_in_by(deadline) for _ in range(127)]
        expect_no_reading(server)
        staying.expect_object("one 0 1", [BLOCK[:1]])

        clients[0].write(b"GET small 6 3\n")
        clients[0].stop_sending()
        expect(clients[0].stream.read(), b"OK 3\nwor")


run_checks(abandoned_ranges_give_their_places_back)
