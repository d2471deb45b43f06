#!/usr/bin/env -S python3 -B
"""Runs a manager's requests on the built server, at their largest sizes."""
from harness import (
    LIMITS, MIB, PROJECTS, Client, announce_the_most_parts, expect, expect_no_files, in_parallel,
    run_checks, running_server,
)


def two_pages_of_projects_whose_limits_are_set_and_then_overruled():
    def file_with(number):
        projects = {"a": 1, "b": 1, **{name: number for name in names}}
        return {"departments": {"lab": {"limit": 1, "projects": projects}}}

    def expect_limits(set_limit, other_limit):
        manager = Client("lab")
        first = manager.lines("PROJECTS")
        rest = manager.lines(f"PROJECTS {names[999]}")
        limits = [set_limit] * 1000 + [other_limit] * 5 + [1, 1]
        lines = [
            f"project lab/{name} limit={limit} stored=0 reserved=0"
            for name, limit in zip(names + ["a", "b"], limits)
        ]
        expect((first, rest), (lines[:1000], lines[1000:]))

    names = [f"{index:064}" for index in range(1005)]
    pairs = [f"{name} {1 << 60}" for name in names]
    with running_server(data="wide", limits=file_with(5)):
        expect(Client("lab").ask(f"SETLIMITS {' '.join(pairs[:1001])}"), "ERR bad_request")
        expect_limits(5, 5)
        Client("lab").ok(f"SETLIMITS {' '.join(pairs[:1000])}")

    with running_server(data="wide", limits=file_with(5)):
        expect_limits(1 << 60, 5)
    with running_server(data="wide", limits=file_with(6)):
        expect_limits(6, 6)


def two_pages_of_uploads_with_the_most_parts_and_then_cancels():
    def cancel_share(share):
        manager = Client("lab")
        for upload in uploads[share::20]:
            manager.ok(f"CANCEL a {upload}")

    with open("log", "w") as log, running_server(log=log):
        client = Client()
        uploads = [client.ok("OPEN secret") for _ in range(1005)]
        announce_the_most_parts("lab/a", uploads[:10], size=7)

        client, manager = Client(), Client("lab")
        client.put(uploads[0], 1, [b"abc"])
        held = [manager.lines("HELD a"), manager.lines(f"HELD a {uploads[999]}")]
        figures = ["stored=3 reserved=69993"] + ["stored=0 reserved=70000"] * 9
        figures += ["stored=0 reserved=0"] * 995
        own = client.lines("UPLOADS") + client.lines(f"UPLOADS {uploads[999]}")
        lines = [line.replace("secret", its) for line, its in zip(own, figures)]
        expect(held, [lines[:1000], lines[1000:]])

        in_parallel(20, cancel_share)
        expect(manager.lines("USAGE"), [f"department lab limit={600 * MIB} stored=0 reserved=0"])
        expect_no_files()

    with open("log") as log:
        logged = "".join(line for line in log if "lab/a" in line)
    expect([upload for upload in uploads if logged.count(upload) != 1], [])


def parts_that_race_changes_of_limits():
    def take_turns(index):
        client = Client("lab" if index < 4 else PROJECTS[index % 2])
        upload = None if index < 4 else client.ok("OPEN race")
        for turn in range(100):
            if upload:
                reply = client.ask(f"ANNOUNCE {upload} 1 {10 * ((index + turn) % 3)}")
                assert reply.startswith(("OK", "ERR over_limit")), reply
            else:
                reply = client.ask(f"SETLIMITS a {turn * 37 % 250} b {250 - turn * 37 % 250}")
                assert reply.startswith(("OK", "ERR below_use")), reply

            for line in client.lines("USAGE" if upload else "PROJECTS"):
                limit, stored, reserved = (int(word.split("=")[1]) for word in line.split()[2:])
                assert stored + reserved <= limit, line

    limits = {"departments": {"lab": {**LIMITS["departments"]["lab"], "limit": 200}}}
    with running_server(data="race", limits=limits):
        in_parallel(24, take_turns)


run_checks(
    two_pages_of_projects_whose_limits_are_set_and_then_overruled,
    two_pages_of_uploads_with_the_most_parts_and_then_cancels,
    parts_that_race_changes_of_limits,
)
