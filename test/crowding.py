#!/usr/bin/env -S python3 -B
"""Frees the largest things in every way at once, with memory taken in every way at once."""
import time

from harness import (
    FILLERS, PROJECTS, Client, ample_limits, begin_with_memory_mostly_full, expect, expect_files,
    fill_memory, in_parallel, run_checks, running_server, store_the_most_parts,
    upload_the_most_parts,
)

LIMITS = ample_limits([*PROJECTS, *FILLERS])


def upload_the_most_files(name):
    """Each of its parts has a stored version, and another whose SEND was interrupted."""

    def interrupt_share(share):
        for number in range(share * 200 + 1, share * 200 + 201):
            client = Client()
            client.write(f"SEND {upload} {client.ok(f'ANNOUNCE {upload} {number} 2')} 2\n".encode())

    upload, chosen = upload_the_most_parts("lab/a", name)
    in_parallel(50, interrupt_share)
    return upload, chosen


def leave_unread(project, request, count):
    clients = [Client(project, is_slow=True) for _ in range(count)]
    for client in clients:
        client.write(f"{request}\n".encode())
    return clients


def every_way_of_freeing_beside_unread_replies():
    begin_with_memory_mostly_full()
    with running_server(limits=LIMITS, max_connections=300):
        Client("lab/b").store("unread", [[bytes(4 << 20)]])
        store_the_most_parts("lab/a", "large")
        aborted, cancelled = (upload_the_most_files(name)[0] for name in "uv")
        completed, chosen = upload_the_most_files("w")
        expect_files(70_001)

    # It's full of rows that an earlier run saved, and of replies that others don't read.
    with running_server(limits=LIMITS):
        fill_memory()
        stalled = leave_unread("lab/b", "GET unread", 100) + leave_unread(FILLERS[0], "UPLOADS", 20)
        time.sleep(1)

        requests = [
            ("lab/a", "DELETE large"),
            ("lab/a", f"ABORT {aborted}"),
            ("lab", f"CANCEL a {cancelled}"),
            ("lab/a", f"COMPLETE {completed} {chosen[0]}"),
        ]
        replies = in_parallel(4, lambda index: Client(requests[index][0]).ask(requests[index][1]))
        expect(replies, ["OK", "OK", "OK", "OK 1"])
        expect(Client().charges(), "stored=1 reserved=0")
        expect_files(2)
        del stalled


run_checks(every_way_of_freeing_beside_unread_replies)
