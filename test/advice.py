#!/usr/bin/env -S python3 -B
"""Gives the built server just the memory that README.md advises, and uses every connection."""
import os
import re
import time

from harness import (
    MIB, PROJECTS, README, Client, ample_limits, expect, in_parallel, run_checks, running_server,
    store_the_most_parts, try_to_log_in,
)

PARTS = [os.urandom(256 << 10 if index < 40 else 1) for index in range(10_000)]
RANGES = b"GET m 0 60000\nGET m 0 131072\n"


def allowance(count):
    size, unit = re.search(rf"^\| `{count}` \| (\d+) ([KM])B \|", README, re.MULTILINE).groups()
    return int(size) * {"K": 10**3, "M": 10**6}[unit]


def advised_server(projects, managers=0, data="data", **policy):
    total = len(projects) * sum(policy[count] * allowance(count) for count in policy)
    total += managers * policy["max_connections"] * allowance("max_connections")
    own = int(re.search(r"add (\d+) MiB for the server itself", README)[1]) * MIB
    memory = total * 4 // 3 + own
    return running_server(memory=memory, data=data, limits=ample_limits(projects), **policy)


def store_the_objects():
    with running_server(limits=ample_limits(PROJECTS)):
        for project in PROJECTS:
            store_the_most_parts(project, "m", lambda number: PARTS[number - 1])


def expect_ranges(client, copies):
    for size in [60_000, 131_072] * copies:
        expect(client.read_line(), f"OK {size}")
        expect(client.stream.read(size), PARTS[0][:size])


def every_login_of_a_small_policy():
    policy = {"max_open_uploads": 100, "max_parts": 1000, "max_connections": 128}
    with advised_server(["lab/a"], data="logins", **policy):
        clients = [Client() for _ in range(128)]
        expect(try_to_log_in("ERR too_many_connections limit=128"), None)
        expect(len(clients), 128)


def rows_whose_longest_names_have_nothing_in_common():
    def memory_at_start():
        with running_server(data="rows") as server, open(f"/proc/{server.pid}/statm") as pages:
            return int(pages.read().split()[1]) * os.sysconf("SC_PAGE_SIZE")

    def add_share(count):
        client = Client()
        for _ in range(200):
            name = os.urandom(512).hex()
            if count == "max_parts":
                client.store(name, [[]])
            else:
                client.ok(f"OPEN {name}")

    for count in ["max_parts", "max_open_uploads"]:
        before = memory_at_start()
        with running_server(data="rows"):
            in_parallel(50, lambda _: add_share(count))
        each = (memory_at_start() - before) // 10_000
        assert each <= allowance(count), f"each of {count} took {each} bytes"


def ranges_that_wait_to_be_read_on_every_connection():
    with advised_server(PROJECTS, max_open_uploads=10, max_parts=10_000, max_connections=110):
        clients = [Client(project) for project in PROJECTS for _ in range(110)]
        for client in clients:
            client.write(RANGES * 40)
        time.sleep(8)
        in_parallel(len(clients), lambda index: expect_ranges(clients[index], 40))


def the_largest_requests_on_every_connection():
    def open_share(share):
        client = Client(PROJECTS[share % 2])
        for _ in range(100):
            client.ok(f"OPEN {'n' * 1024}")

    with running_server(limits=ample_limits(PROJECTS)):
        in_parallel(20, open_share)

    # The connections that aren't downloading go first, and hold as much as they can.
    policy = {"max_open_uploads": 1000, "max_parts": 10_000, "max_connections": 200}
    unfinished_line = b"x" * 319_000
    for holders, request in [(100, b"UPLOADS\n"), (190, b"UPLOADS\n"), (100, unfinished_line)]:
        with advised_server(PROJECTS, managers=1, **policy):
            holding = [Client(name, is_slow=True) for name in PROJECTS * holders]
            for client in holding:
                client.write(request)
            managers = [Client("lab", is_slow=True) for _ in range(200)]
            for index, client in enumerate(managers):
                client.write(b"HELD a\n" if index % 2 else unfinished_line)
            time.sleep(1)

            readers = [Client(name, is_slow=True) for name in PROJECTS * (200 - holders)]
            for client in readers:
                client.write(RANGES * 2)
            time.sleep(1)
            in_parallel(len(readers), lambda index: expect_ranges(readers[index], 2))


store_the_objects()
run_checks(
    every_login_of_a_small_policy,
    rows_whose_longest_names_have_nothing_in_common,
    ranges_that_wait_to_be_read_on_every_connection,
    the_largest_requests_on_every_connection,
)
