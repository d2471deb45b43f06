#!/usr/bin/env -S python3 -B
"""Checks what one project can still do while another takes all the memory that it can."""
import time

from harness import (
    MIB, PROJECTS, Client, announce_the_most_parts, expect, fill_memory, in_parallel, run_checks,
    running_server, store_the_most_parts,
)


def fill_both_listings():
    def add_share(share):
        client = Client()
        for index in range(share, 1000, 20):
            client.store(f"{index:01024}", [[]])
            client.ok(f"OPEN {index:01024}")

    in_parallel(20, add_share)


def large_replies_that_one_project_does_not_read():
    with running_server():
        # Each project has an object and an open upload with the most parts.
        completions, uploads = {}, {}
        for project in PROJECTS:
            completions[project] = store_the_most_parts(project, "large", lambda _: bytes(100))
            uploads[project] = Client(project).ok("OPEN announced")
            announce_the_most_parts(project, [uploads[project]], size=10_000)
        fill_both_listings()

    # These are all of a project's requests whose replies can be large.
    large = ["GET large", f"PARTS {uploads['lab/a']}", "UPLOADS", "LIST"]
    for requests in [[request] for request in large] + [large]:
        with running_server(max_connections=330):
            other = Client("lab/b")
            stalled = [Client(is_slow=True) for _ in range(330)]
            for index, client in enumerate(stalled):
                client.write(f"{requests[index % len(requests)]}\n".encode())

            time.sleep(2)
            expect(len(other.lines(f"PARTS {uploads['lab/b']}")), 10_000)
            expect(other.ask(completions["lab/b"]), "OK 1000000")
            other.expect_object("large", [bytes(100)] * 10_000)

            # Nor is any of the slow callers dropped without a word.
            for client in stalled:
                reply = client.read_line()
                assert reply.startswith("OK") or reply == "ERR busy", f"{requests} gave {reply!r}"
                client.stream.close()


def short_listings_when_the_rows_fill_memory():
    with running_server(memory=64 * MIB, data="full", max_open_uploads=1_000_000):
        other = Client("lab/b")
        other.store("done", [[b"abc"]])
        upload = other.ok("OPEN draft")
        other.ok(f"ANNOUNCE {upload} 1 5")

        fill_memory(["lab/a"] * 10)
        expect(other.lines("LIST"), ["done 3"])
        expect(len(other.lines("UPLOADS")), 1)
        expect(other.lines(f"PARTS {upload}"), ["1:1 5 reserved"])
        other.expect_object("done", [b"abc"])
        other.ok("DELETE done")
        other.ok(f"ABORT {upload}")


run_checks(large_replies_that_one_project_does_not_read, short_listings_when_the_rows_fill_memory)
