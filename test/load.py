#!/usr/bin/env -S python3 -B
"""Runs the built server at its largest sizes, on real sockets and files, with little memory."""
import os

from harness import (
    MIB, PROJECTS, Client, expect, expect_no_files, in_parallel, run_checks, running_server,
    try_to_log_in, upload_the_most_parts,
)


def a_part_larger_than_memory():
    chunks = [os.urandom(MIB)] * 512
    with running_server():
        client = Client()
        client.store("large", [chunks])
        client.expect_object("large", chunks)
        client.ok("DELETE large")
        expect_no_files()


def the_most_parts_in_parallel_and_then_a_kill():
    with running_server():
        upload, chosen = upload_the_most_parts("lab/a", "many", lambda number: b"<%d>" % number)
        client = Client()
        expect([line.split()[0] for line in client.lines(f"PARTS {upload}")], chosen)
        client.ok(f"COMPLETE {upload} {' '.join(reversed(chosen))}")

    with running_server():
        client = Client()
        client.expect_object("many", [b"<%d>" % number for number in range(10_000, 0, -1)])
        client.ok("DELETE many")
        expect_no_files()


def a_race_for_the_departments_space():
    def announce(index):
        return clients[index].ask(f"ANNOUNCE {uploads[index]} 1 {10 * MIB}")

    with running_server():
        clients = [Client(project) for project in PROJECTS for _ in range(50)]
        uploads = [client.ok("OPEN race") for client in clients]
        replies = in_parallel(100, announce)
        expect(replies.count("OK 1:1"), 60)
        expect(sum(reply.startswith("ERR over_limit department lab") for reply in replies), 40)
        for client, upload in zip(clients, uploads):
            client.ok(f"ABORT {upload}")


def one_project_that_tries_to_take_every_connection():
    refusal = "ERR too_many_connections limit=128"
    with running_server(max_files=1024):
        tries = [in_parallel(60, lambda _: try_to_log_in(refusal)) for _ in range(10)]
        clients = [client for client in sum(tries, []) if client]
        expect(len(clients), 128)
        others = [Client("lab/b") for _ in range(128)]
        for client in clients + others:
            expect(len(client.lines("USAGE")), 2)


def pages_of_the_longest_names_and_then_a_shutdown():
    def expect_pages(command, keys):
        first = [line.split()[0] for line in client.lines(command)]
        rest = [line.split()[0] for line in client.lines(f"{command} {first[-1]}")]
        expect((first, rest), (keys[:1000], keys[1000:]))

    def complete_share(share):
        sender = Client()
        for upload in uploads[share::20]:
            sender.ok(f"COMPLETE {upload} {sender.put(upload, 1, [])}")

    with running_server() as server:
        client = Client()
        names = [f"{index:01024}" for index in range(1005)]
        uploads = [client.ok(f"OPEN {name}") for name in names]
        expect_pages("UPLOADS", uploads)
        in_parallel(20, complete_share)
        expect_pages("LIST", names)

        server.terminate()
        expect(server.wait(20), 0)


run_checks(
    a_part_larger_than_memory,
    the_most_parts_in_parallel_and_then_a_kill,
    a_race_for_the_departments_space,
    one_project_that_tries_to_take_every_connection,
    pages_of_the_longest_names_and_then_a_shutdown,
)
