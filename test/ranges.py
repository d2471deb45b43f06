#!/usr/bin/env -S python3 -B
"""Downloads ranges of the largest objects from the built server, with little memory."""
import os
import time

from harness import (
    MIB, Client, expect, expect_no_files, in_parallel, run_checks, running_server,
    store_the_most_parts,
)

LIMITS = {"departments": {"lab": {"limit": 2048 * MIB, "projects": {"a": 2048 * MIB, "b": 0}}}}


def seconds_for(work):
    began = time.monotonic()
    work()
    return time.monotonic() - began


def the_last_mebibyte_of_two_gibibytes():
    block = os.urandom(MIB)
    parts = [[block] * 15 + [os.urandom(MIB)] for _ in range(128)]
    with running_server(limits=LIMITS):
        client = Client()
        client.store("large", parts)

        chunks = sum(parts, [])
        whole = seconds_for(lambda: client.expect_object("large", chunks))
        for wanted, chunk in [(f"large {2047 * MIB}", chunks[-1]), (f"large 0 {MIB}", chunks[0])]:
            best = min(seconds_for(lambda: client.expect_object(wanted, [chunk])) for _ in range(3))
            print(f"GET {wanted} took {best:.3f} s, and all of it {whole:.3f} s")
            assert best < whole / 10

        client.ok("DELETE large")
        expect_no_files()


def one_byte_of_a_part_larger_than_memory():
    def share_of_the_check_that_others_wait():
        began = time.monotonic()
        client.write(b"GET none\nGET large 5 1\nGET none\n")
        expect([client.read_line(), client.read_line()], ["ERR no_object", "OK 1"])
        expect(len(other.lines("USAGE")), 2)
        waited = time.monotonic() - began
        expect([client.stream.read(1), client.read_line()], [chunks[0][5:6], "ERR no_object"])
        return waited / (time.monotonic() - began)

    chunks = [os.urandom(MIB)] * 512
    with running_server():
        client, other = Client(), Client("lab/b")
        client.store("large", [chunks])
        client.expect_object(f"large {512 * MIB - 1}", [chunks[-1][-1:]])

        # Neither earlier replies nor other callers wait while the part is checked.
        assert min(share_of_the_check_that_others_wait() for _ in range(3)) < 0.5
        client.ok("DELETE large")
        expect_no_files()


def ranges_of_the_most_parts_in_parallel():
    def fetch_share(share):
        offset = share * 701
        Client().expect_object(f"many {offset} 701", [whole[offset : offset + 701]])

    whole = b"".join(b"<%05d>" % number for number in range(1, 10_001))
    with running_server(max_connections=256):
        store_the_most_parts("lab/a", "many", lambda number: b"<%05d>" % number)
        in_parallel(100, fetch_share)


run_checks(
    the_last_mebibyte_of_two_gibibytes,
    one_byte_of_a_part_larger_than_memory,
    ranges_of_the_most_parts_in_parallel,
)
