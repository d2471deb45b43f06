#!/usr/bin/env -S python3 -B
"""Frees space on the built server, while other projects keep its memory full."""
from harness import (
    FILLERS, PROJECTS, Client, ample_limits, announce_the_most_parts, begin_with_memory_mostly_full,
    expect, expect_no_files, fill_memory, in_parallel, run_checks, running_server,
    store_the_most_parts, upload_the_most_parts,
)

LIMITS = ample_limits([*PROJECTS, *FILLERS])


def small_deletes_that_come_together():
    def store_share(share):
        client = Client()
        for name in names[share::100]:
            client.store(name, [[b"x"]])

    def delete_share(share):
        return [Client().ask(f"DELETE {name}") for name in names[share::100]]

    names = [f"small{index}" for index in range(1000)]
    begin_with_memory_mostly_full()
    with running_server(limits=LIMITS):
        in_parallel(100, store_share)
        fill_memory()
        expect(set(sum(in_parallel(100, delete_share), [])), {"OK"})
        expect(Client().lines("LIST"), [])
        expect(Client().charges(), "stored=0 reserved=0")
        expect_no_files()


def each_request_that_frees_the_most_parts():
    begin_with_memory_mostly_full()
    with running_server(limits=LIMITS):
        store_the_most_parts("lab/a", "obj")
        aborted, cancelled, replaced = (upload_the_most_parts("lab/a", name)[0] for name in "uvw")
        announce_the_most_parts("lab/a", [replaced], size=1)

        for caller, request in [
            ("lab/a", "DELETE obj"),
            ("lab/a", f"ABORT {aborted}"),
            ("lab", f"CANCEL a {cancelled}"),
            ("lab/a", f"ABORT {replaced}"),
        ]:
            fill_memory()
            expect(Client(caller).ask(request), "OK")

        expect(Client().charges(), "stored=0 reserved=0")
        expect_no_files()


run_checks(small_deletes_that_come_together, each_request_that_frees_the_most_parts)
