#!/usr/bin/env -S python3 -B
"""Lets a large upload expire on the built server, while other projects keep its memory full."""
import time

from harness import (
    FILLERS, PROJECTS, Client, ample_limits, begin_with_memory_mostly_full, expect, expect_no_files,
    fill_memory, run_checks, running_server, upload_the_most_parts,
)

LIMITS = ample_limits([*PROJECTS, *FILLERS])


def expiry_of_the_most_parts():
    begin_with_memory_mostly_full()
    with running_server(limits=LIMITS, expire_after_seconds=20):
        upload_the_most_parts("lab/a", "abandoned")
        expiry = time.monotonic() + 20

    with running_server(limits=LIMITS):
        fill_memory()
        client = Client()
        assert client.lines("UPLOADS"), "it expired before memory was full"
        while client.lines("UPLOADS"):
            assert time.monotonic() < expiry + 10, "it didn't expire on time"
            time.sleep(0.1)

        expect(client.charges(), "stored=0 reserved=0")
        expect_no_files()


run_checks(expiry_of_the_most_parts)
