#!/usr/bin/env -S python3 -B
"""Has many callers make and free files at once, on the built server."""
import hashlib
import os
import random
import signal

from harness import (
    Client, expect, expect_files, expect_no_files, in_parallel, run_checks, running_server,
    try_to_log_in,
)


def files_that_are_freed_as_fast_as_possible():
    def churn(way, seed):
        sender, rng = Client(), random.Random(seed)
        name = f"churn{seed}"
        upload = sender.ok(f"OPEN {name}")
        for _ in range(20):
            named = sender.put(upload, 1, [b"x"])
            freeing = {
                "replace": [],
                "drop": [f"DROP {upload} {named}"],
                "abort": [f"ABORT {upload}"],
                "delete": [f"COMPLETE {upload} {named}", f"DELETE {name}"],
            }
            chosen = way or rng.choice(list(freeing))
            for request in freeing[chosen]:
                sender.ok(request)
            if chosen in ["abort", "delete"]:
                upload = sender.ok(f"OPEN {name}")

        files = len(os.listdir("data/parts"))
        sender.ok(f"ABORT {upload}")
        return files

    for way in ["replace", "drop", "abort", "delete", None]:
        with running_server():
            # Each connection has two files at most, and the rest are waiting to be removed.
            most = max(in_parallel(100, lambda seed: churn(way, seed)))
            assert most <= 400, f"{way or 'a mix'} left {most} files on the disk"
            expect_no_files()


def all_the_clients_that_fit():
    clients = []
    while len(clients) < 1000 and (client := try_to_log_in("ERR busy")):
        clients.append(client)
    return clients


def parts_that_end_together_on_a_server_with_few_files():
    receipt = f"OK {hashlib.sha256(b'xy').hexdigest()}"
    with running_server(max_files=256, max_connections=1000) as server:
        clients = all_the_clients_that_fit()
        for _ in range(8):
            upload = clients[0].ok("OPEN together")
            for number, client in enumerate(clients, 1):
                named = client.ok(f"ANNOUNCE {upload} {number} 2")
                client.write(f"SEND {upload} {named} 2\nx".encode())
            expect_files(len(clients))

            server.send_signal(signal.SIGSTOP)  # so that it finds all of the last bytes at once
            for client in clients:
                client.write(b"y")
            server.send_signal(signal.SIGCONT)
            expect({client.read_line() for client in clients}, {receipt})
            clients[0].ok(f"ABORT {upload}")
            expect_no_files()


run_checks(
    files_that_are_freed_as_fast_as_possible,
    parts_that_end_together_on_a_server_with_few_files,
)
