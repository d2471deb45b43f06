#!/usr/bin/env python3
"""Runs the built server at its largest sizes, on real sockets and files, with little memory.

The test runner sets PROGRAM and PORT, and starts this in an empty folder.
"""
import hashlib
import json
import os
import random
import resource
import signal
import socket
import subprocess
import time
from concurrent.futures import ThreadPoolExecutor
from contextlib import contextmanager

MIB = 1 << 20
PORT = int(os.environ["PORT"])
LIMITS = {"departments": {"lab": {"limit": 600 * MIB, "projects": {"a": 512 * MIB, "b": 512 * MIB}}}}
TOKENS = {project: os.urandom(16).hex() for project in ["lab/a", "lab/b"]}


def expect(actual, expected):
    assert actual == expected, f"got {actual!r:.200}, and not {expected!r:.200}"


class Client:
    def __init__(self, project="lab/a", is_slow=False):
        connection = socket.socket()
        if is_slow:  # These keep the system's buffers small, so that the server soon has to wait.
            connection.setsockopt(socket.SOL_SOCKET, socket.SO_RCVBUF, 4096)
            connection.setsockopt(socket.IPPROTO_TCP, socket.TCP_MAXSEG, 1000)
        connection.settimeout(60)
        connection.connect(("127.0.0.1", PORT))
        self.stream = connection.makefile("rwb")
        connection.close()  # once the stream is closed too
        self.ok(f"LOGIN {TOKENS[project]}")

    def write(self, data):
        self.stream.write(data)
        self.stream.flush()

    def read_line(self):
        return self.stream.readline().decode().rstrip("\n")

    def ask(self, request, chunks=()):
        self.stream.write(f"{request}\n".encode())
        self.stream.writelines(chunks)
        self.stream.flush()
        return self.read_line()

    def ok(self, request, chunks=()):
        reply = self.ask(request, chunks)
        assert reply.startswith("OK"), f"{request:.80} gave {reply!r}"
        return reply[3:]

    def lines(self, request):
        return [self.read_line() for _ in range(int(self.ok(request)))]

    def put(self, upload, number, chunks):
        size = sum(map(len, chunks))
        named = self.ok(f"ANNOUNCE {upload} {number} {size}")
        digest = hashlib.sha256()
        for chunk in chunks:
            digest.update(chunk)
        expect(self.ok(f"SEND {upload} {named} {size}", chunks), digest.hexdigest())
        return named

    def expect_object(self, name, chunks):
        expect(int(self.ok(f"GET {name}")), sum(map(len, chunks)))
        for chunk in chunks:
            expect(self.stream.read(len(chunk)), chunk)


@contextmanager
def running_server(max_files=None):
    """Starts the server, and kills it afterward."""

    def limit_files():
        resource.setrlimit(resource.RLIMIT_NOFILE, (max_files, max_files))

    tokens = ",".join(f"{project}:{token}" for project, token in TOKENS.items())
    server = subprocess.Popen(
        [os.environ["PROGRAM"], "--listen", f"127.0.0.1:{PORT}", "--limits", "limits.json"],
        env={**os.environ, "TOKENS": tokens, "DATA": "data", "STET_MEMORY": str(256 * MIB)},
        stdout=subprocess.PIPE,
        preexec_fn=limit_files if max_files else None,
    )
    try:
        assert server.stdout.readline().startswith(b"listening"), "the server didn't start"
        yield server
    finally:
        server.kill()
        server.wait()


def in_parallel(count, work):
    with ThreadPoolExecutor(count) as pool:
        return list(pool.map(work, range(count)))


def expect_files(count):
    deadline = time.monotonic() + 60
    while len(os.listdir("data/parts")) != count and time.monotonic() < deadline:
        time.sleep(0.1)
    expect(len(os.listdir("data/parts")), count)


def expect_no_files():
    expect_files(0)


def a_part_larger_than_memory():
    chunks = [os.urandom(MIB)] * 512
    with running_server():
        client = Client()
        upload = client.ok("OPEN large")
        client.ok(f"COMPLETE {upload} {client.put(upload, 1, chunks)}")
        client.expect_object("large", chunks)
        client.ok("DELETE large")
        expect_no_files()


def the_most_parts_in_parallel_and_then_a_kill():
    def send_share(share):
        sender = Client()
        numbers = range(share * 100 + 1, share * 100 + 101)
        return [sender.put(upload, number, [b"<%d>" % number]) for number in numbers]

    with running_server():
        upload = Client().ok("OPEN many")
        chosen = sum(in_parallel(100, send_share), [])
        client = Client()
        expect([line.split()[0] for line in client.lines(f"PARTS {upload}")], chosen)
        client.ok(f"COMPLETE {upload} {' '.join(reversed(chosen))}")

    with running_server():
        client = Client()
        client.expect_object("many", [b"<%d>" % number for number in range(10_000, 0, -1)])
        client.ok("DELETE many")
        expect_no_files()


def a_race_for_the_departments_space():
    def announce(index):
        return clients[index].ask(f"ANNOUNCE {uploads[index]} 1 {10 * MIB}")

    with running_server():
        clients = [Client(project) for project in TOKENS for _ in range(50)]
        uploads = [client.ok("OPEN race") for client in clients]
        replies = in_parallel(100, announce)
        expect(replies.count("OK 1:1"), 60)
        expect(sum(reply.startswith("ERR over_limit department lab") for reply in replies), 40)
        for client, upload in zip(clients, uploads):
            client.ok(f"ABORT {upload}")


def files_that_are_freed_as_fast_as_possible():
    def churn(way, seed):
        sender, rng = Client(), random.Random(seed)
        name = f"churn{seed}"
        upload = sender.ok(f"OPEN {name}")
        for _ in range(20):
            named = sender.put(upload, 1, [b"x"])
            freeing = {
                "replace": [],
                "drop": [f"DROP {upload} {named}"],
                "abort": [f"ABORT {upload}"],
                "delete": [f"COMPLETE {upload} {named}", f"DELETE {name}"],
            }
            chosen = way or rng.choice(list(freeing))
            for request in freeing[chosen]:
                sender.ok(request)
            if chosen in ["abort", "delete"]:
                upload = sender.ok(f"OPEN {name}")

        files = len(os.listdir("data/parts"))
        sender.ok(f"ABORT {upload}")
        return files

    for way in ["replace", "drop", "abort", "delete", None]:
        with running_server():
            # Each connection has two files at most, and the rest are waiting to be removed.
            most = max(in_parallel(100, lambda seed: churn(way, seed)))
            assert most <= 400, f"{way or 'a mix'} left {most} files on the disk"
            expect_no_files()


def all_the_clients_that_fit():
    clients = []
    while len(clients) < 1000:
        try:
            clients.append(Client())
        except AssertionError as refusal:
            assert "ERR busy" in str(refusal), refusal
            break
    return clients


def parts_that_end_together_on_a_server_with_few_files():
    receipt = f"OK {hashlib.sha256(b'xy').hexdigest()}"
    with running_server(max_files=256) as server:
        clients = all_the_clients_that_fit()
        for _ in range(8):
            upload = clients[0].ok("OPEN together")
            for number, client in enumerate(clients, 1):
                named = client.ok(f"ANNOUNCE {upload} {number} 2")
                client.write(f"SEND {upload} {named} 2\nx".encode())
            expect_files(len(clients))

            server.send_signal(signal.SIGSTOP)  # so that it finds all of the last bytes at once
            for client in clients:
                client.write(b"y")
            server.send_signal(signal.SIGCONT)
            expect({client.read_line() for client in clients}, {receipt})
            clients[0].ok(f"ABORT {upload}")
            expect_no_files()


def pages_of_the_longest_names_and_then_a_shutdown():
    def expect_pages(command, keys):
        first = [line.split()[0] for line in client.lines(command)]
        rest = [line.split()[0] for line in client.lines(f"{command} {first[-1]}")]
        expect((first, rest), (keys[:1000], keys[1000:]))

    def complete_share(share):
        sender = Client()
        for upload in uploads[share::20]:
            sender.ok(f"COMPLETE {upload} {sender.put(upload, 1, [])}")

    with running_server() as server:
        client = Client()
        names = [f"{index:01024}" for index in range(1005)]
        uploads = [client.ok(f"OPEN {name}") for name in names]
        expect_pages("UPLOADS", uploads)
        in_parallel(20, complete_share)
        expect_pages("LIST", names)

        server.terminate()
        expect(server.wait(20), 0)


def upload_the_most_parts(project, name):
    def send_share(share):
        sender = Client(project)
        numbers = range(share * 100 + 1, share * 100 + 101)
        return [sender.put(upload, number, [bytes(100)]) for number in numbers]

    upload = Client(project).ok(f"OPEN {name}")
    return upload, " ".join(sum(in_parallel(100, send_share), []))


def large_replies_that_one_project_does_not_read():
    with running_server():
        Client().ok("COMPLETE %s %s" % upload_the_most_parts("lab/a", "stalled"))
        upload, chosen = upload_the_most_parts("lab/b", "wanted")
        other = Client("lab/b")

        stalled = [Client(is_slow=True) for _ in range(330)]
        for client in stalled:
            client.write(b"GET stalled\n")
        time.sleep(5)
        expect(len(other.lines(f"PARTS {upload}")), 10_000)
        other.ok(f"COMPLETE {upload} {chosen}")
        other.expect_object("wanted", [bytes(100)] * 10_000)


with open("limits.json", "w") as file:
    json.dump(LIMITS, file)

for check in [
    a_part_larger_than_memory,
    the_most_parts_in_parallel_and_then_a_kill,
    a_race_for_the_departments_space,
    files_that_are_freed_as_fast_as_possible,
    parts_that_end_together_on_a_server_with_few_files,
    pages_of_the_longest_names_and_then_a_shutdown,
    large_replies_that_one_project_does_not_read,
]:
    began = time.monotonic()
    check()
    print(f"{check.__name__}: {time.monotonic() - began:.1f} s", flush=True)
