"""What the scripts in this folder share.

The test runner sets PROGRAM and PORT, and starts each script in an empty folder.
"""
import hashlib
import json
import os
import resource
import socket
import subprocess
import time
from concurrent.futures import ThreadPoolExecutor
from contextlib import contextmanager

MIB = 1 << 20
PORT = int(os.environ["PORT"])
LIMITS = {"departments": {"lab": {"limit": 600 * MIB, "projects": {"a": 512 * MIB, "b": 512 * MIB}}}}
TOKENS = {project: os.urandom(16).hex() for project in ["lab/a", "lab/b"]}
ALL_TOKENS = {**TOKENS, "lab": os.urandom(16).hex()}  # with the manager's


def expect(actual, expected):
    assert actual == expected, f"got {actual!r:.200}, and not {expected!r:.200}"


class Client:
    def __init__(self, caller="lab/a", is_slow=False):
        connection = socket.socket()
        if is_slow:  # These keep the system's buffers small, so that the server soon has to wait.
            connection.setsockopt(socket.SOL_SOCKET, socket.SO_RCVBUF, 4096)
            connection.setsockopt(socket.IPPROTO_TCP, socket.TCP_MAXSEG, 1000)
        connection.settimeout(60)
        connection.connect(("127.0.0.1", PORT))
        self.stream = connection.makefile("rwb")
        connection.close()  # once the stream is closed too
        self.ok(f"LOGIN {ALL_TOKENS[caller]}")

    def write(self, data):
        self.stream.write(data)
        self.stream.flush()

    def read_line(self):
        return self.stream.readline().decode().rstrip("\n")

    def ask(self, request, chunks=()):
        self.stream.write(f"{request}\n".encode())
        self.stream.writelines(chunks)
        self.stream.flush()
        return self.read_line()

    def ok(self, request, chunks=()):
        reply = self.ask(request, chunks)
        assert reply.startswith("OK"), f"{request:.80} gave {reply!r}"
        return reply[3:]

    def lines(self, request):
        return [self.read_line() for _ in range(int(self.ok(request)))]

    def put(self, upload, number, chunks):
        size = sum(map(len, chunks))
        named = self.ok(f"ANNOUNCE {upload} {number} {size}")
        digest = hashlib.sha256()
        for chunk in chunks:
            digest.update(chunk)
        expect(self.ok(f"SEND {upload} {named} {size}", chunks), digest.hexdigest())
        return named

    def expect_object(self, name, chunks):
        expect(int(self.ok(f"GET {name}")), sum(map(len, chunks)))
        for chunk in chunks:
            expect(self.stream.read(len(chunk)), chunk)


@contextmanager
def running_server(max_files=None, memory=256 * MIB, data="data", limits=LIMITS, log=None, **policy):
    """Starts the server, and kills it afterward."""

    def limit_files():
        resource.setrlimit(resource.RLIMIT_NOFILE, (max_files, max_files))

    with open("limits.json", "w") as file:
        json.dump({**limits, "policy": policy}, file)

    tokens = ",".join(f"{caller}:{token}" for caller, token in ALL_TOKENS.items())
    server = subprocess.Popen(
        [os.environ["PROGRAM"], "--listen", f"127.0.0.1:{PORT}", "--limits", "limits.json"],
        env={**os.environ, "TOKENS": tokens, "DATA": data, "STET_MEMORY": str(memory)},
        stdout=subprocess.PIPE,
        stderr=log,
        preexec_fn=limit_files if max_files else None,
    )
    try:
        assert server.stdout.readline().startswith(b"listening"), "the server didn't start"
        yield server
    finally:
        server.kill()
        server.wait()


def in_parallel(count, work):
    with ThreadPoolExecutor(count) as pool:
        return list(pool.map(work, range(count)))


def expect_files(count):
    deadline = time.monotonic() + 60
    while len(os.listdir("data/parts")) != count and time.monotonic() < deadline:
        time.sleep(0.1)
    expect(len(os.listdir("data/parts")), count)


def expect_no_files():
    expect_files(0)


def run_checks(*checks):
    for check in checks:
        began = time.monotonic()
        check()
        print(f"{check.__name__}: {time.monotonic() - began:.1f} s", flush=True)
