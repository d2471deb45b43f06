"""What the scripts in this folder share.

The test runner sets PROGRAM and PORT, and starts each script in an empty folder.
"""
import hashlib
import json
import os
import resource
import shutil
import socket
import subprocess
import time
from concurrent.futures import ThreadPoolExecutor
from contextlib import contextmanager
from pathlib import Path

MIB = 1 << 20
PORT = int(os.environ["PORT"])
README = (Path(__file__).parent.parent / "README.md").read_text()
LIMITS = {"departments": {"lab": {"limit": 600 * MIB, "projects": {"a": 512 * MIB, "b": 512 * MIB}}}}
PROJECTS = ["lab/a", "lab/b"]
FILLERS = [f"lab/filler{index}" for index in range(20)]  # the projects that fill memory
TOKENS = {caller: os.urandom(16).hex() for caller in ["lab", *PROJECTS, *FILLERS]}
LEAST_MEMORY = 256 * MIB  # that README.md allows


def ample_limits(projects):
    numbers = {project.split("/")[1]: 1 << 40 for project in projects}
    return {"departments": {"lab": {"limit": 1 << 40, "projects": numbers}}}


def expect(actual, expected):
    assert actual == expected, f"got {actual!r:.200}, and not {expected!r:.200}"


class LoginRefused(Exception):
    def __init__(self, reply):
        super().__init__(reply)
        self.reply = reply


class Client:
    def __init__(self, caller="lab/a", is_slow=False):
        connection = socket.socket()
        if is_slow:  # These keep the system's buffers small, so that the server soon has to wait.
            connection.setsockopt(socket.SOL_SOCKET, socket.SO_RCVBUF, 4096)
            connection.setsockopt(socket.IPPROTO_TCP, socket.TCP_MAXSEG, 1000)
        connection.settimeout(60)
        connection.connect(("127.0.0.1", PORT))
        self.stream = connection.makefile("rwb")
        self.connection = connection
        connection.close()  # once the stream is closed too
        reply = self.ask(f"LOGIN {TOKENS[caller]}")
        if reply != f"OK {caller}":
            raise LoginRefused(reply)

    def write(self, data):
        self.stream.write(data)
        self.stream.flush()

    def stop_sending(self):
        self.connection.shutdown(socket.SHUT_WR)

    def read_line(self):
        return self.stream.readline().decode().rstrip("\n")

    def ask(self, request, chunks=()):
        self.stream.write(f"{request}\n".encode())
        self.stream.writelines(chunks)
        self.stream.flush()
        return self.read_line()

    def ok(self, request, chunks=()):
        reply = self.ask(request, chunks)
        assert reply.startswith("OK"), f"{request:.80} gave {reply!r}"
        return reply[3:]

    def lines(self, request):
        return [self.read_line() for _ in range(int(self.ok(request)))]

    def charges(self):
        return self.lines("USAGE")[0].split(" ", 3)[3]

    def put(self, upload, number, chunks):
        size = sum(map(len, chunks))
        named = self.ok(f"ANNOUNCE {upload} {number} {size}")
        digest = hashlib.sha256()
        for chunk in chunks:
            digest.update(chunk)
        expect(self.ok(f"SEND {upload} {named} {size}", chunks), digest.hexdigest())
        return named

    def store(self, name, parts):
        """Makes an object of these parts, each of which is a list of chunks."""
        upload = self.ok(f"OPEN {name}")
        chosen = [self.put(upload, number, chunks) for number, chunks in enumerate(parts, 1)]
        self.ok(f"COMPLETE {upload} {' '.join(chosen)}")

    def expect_object(self, name, chunks):
        expect(int(self.ok(f"GET {name}")), sum(map(len, chunks)))
        for chunk in chunks:
            expect(self.stream.read(len(chunk)), chunk)


def try_to_log_in(refusal):
    """Returns a Client, or None if its LOGIN gets just this reply."""
    try:
        return Client()
    except LoginRefused as refused:
        expect(refused.reply, refusal)
        return None


@contextmanager
def running_server(max_files=None, memory=LEAST_MEMORY, data="data", limits=LIMITS, log=None,
                   **policy):
    """Starts the server, and kills it afterward."""

    def limit_files():
        resource.setrlimit(resource.RLIMIT_NOFILE, (max_files, max_files))

    with open("limits.json", "w") as file:
        json.dump({**limits, "policy": policy}, file)

    listed = ["lab"] + [f"lab/{name}" for name in limits["departments"]["lab"]["projects"]]
    tokens = ",".join(f"{name}:{token}" for name, token in TOKENS.items() if name in listed)
    server = subprocess.Popen(
        [os.environ["PROGRAM"], "--listen", f"127.0.0.1:{PORT}", "--limits", "limits.json"],
        env={**os.environ, "TOKENS": tokens, "DATA": data, "STET_MEMORY": str(memory)},
        stdout=subprocess.PIPE,
        stderr=log,
        preexec_fn=limit_files if max_files else None,
    )
    try:
        assert server.stdout.readline().startswith(b"listening"), "the server didn't start"
        yield server
    finally:
        server.kill()
        server.wait()


def in_parallel(count, work):
    with ThreadPoolExecutor(count) as pool:
        return list(pool.map(work, range(count)))


def share_the_most_parts(project, work):
    """Has 100 connections each run `work` on 100 of an upload's part numbers."""
    return in_parallel(100, lambda i: work(Client(project), range(i * 100 + 1, i * 100 + 101)))


def announce_the_most_parts(project, uploads, size):
    def announce_share(client, numbers):
        for upload in uploads:
            client.write("".join(f"ANNOUNCE {upload} {n} {size}\n" for n in numbers).encode())
            expect({client.read_line()[:2] for _ in numbers}, {"OK"})

    share_the_most_parts(project, announce_share)


def upload_the_most_parts(project, name, contents=lambda number: b"x"):
    """Returns the upload's id, and its versions in the order of their numbers."""

    def send_share(client, numbers):
        return [client.put(upload, number, [contents(number)]) for number in numbers]

    upload = Client(project).ok(f"OPEN {name}")
    return upload, sum(share_the_most_parts(project, send_share), [])


def store_the_most_parts(project, name, contents=lambda number: b"x"):
    """Makes an object of them, and returns the request that completed it."""
    upload, chosen = upload_the_most_parts(project, name, contents)
    completion = f"COMPLETE {upload} {' '.join(chosen)}"
    Client(project).ok(completion)
    return completion


def fill_memory(projects=FILLERS * 3):
    """Opens uploads until memory is full, on one connection for each of these."""

    def fill(index):
        client = Client(projects[index])
        while (reply := client.ask(f"OPEN {'n' * 1024}")).startswith("OK"):
            pass
        return reply

    expect(set(in_parallel(len(projects), fill)), {"ERR server_full"})


def begin_with_memory_mostly_full():
    """Starts the data afresh. There's room to store some more, and it's then quick to fill."""
    # A server is full at three quarters of its memory. So what fills a smaller one leaves this much
    # room under LEAST_MEMORY, which is enough for the 70,000 versions that crowding.py stores.
    room = 30 * MIB
    if not os.path.exists("filled"):
        smaller = LEAST_MEMORY - room * 4 // 3
        with running_server(limits=ample_limits(FILLERS), memory=smaller, data="filled"):
            fill_memory()
    shutil.rmtree("data", ignore_errors=True)
    shutil.copytree("filled", "data")


def expect_files(count):
    deadline = time.monotonic() + 60
    while len(os.listdir("data/parts")) != count and time.monotonic() < deadline:
        time.sleep(0.1)
    expect(len(os.listdir("data/parts")), count)


def expect_no_files():
    expect_files(0)


def run_checks(*checks):
    for check in checks:
        began = time.monotonic()
        check()
        print(f"{check.__name__}: {time.monotonic() - began:.1f} s", flush=True)
