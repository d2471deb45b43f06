#!/usr/bin/env -S python3 -B
"""Checks that one project can't use up the built server's memory by leaving replies unread."""
import time

from harness import Client, expect, in_parallel, run_checks, running_server


def upload_the_most_parts(project, name):
    def send_share(share):
        sender = Client(project)
        numbers = range(share * 100 + 1, share * 100 + 101)
        return [sender.put(upload, number, [bytes(100)]) for number in numbers]

    upload = Client(project).ok(f"OPEN {name}")
    return upload, " ".join(sum(in_parallel(100, send_share), []))


def large_replies_that_one_project_does_not_read():
    with running_server():
        Client().ok("COMPLETE %s %s" % upload_the_most_parts("lab/a", "stalled"))
        upload, chosen = upload_the_most_parts("lab/b", "wanted")
        other = Client("lab/b")

        stalled = [Client(is_slow=True) for _ in range(330)]
        for client in stalled:
            client.write(b"GET stalled\n")
        time.sleep(5)
        expect(len(other.lines(f"PARTS {upload}")), 10_000)
        other.ok(f"COMPLETE {upload} {chosen}")
        other.expect_object("wanted", [bytes(100)] * 10_000)


run_checks(large_replies_that_one_project_does_not_read)
