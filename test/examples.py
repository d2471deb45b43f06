#!/usr/bin/env -S python3 -B
"""Runs README.md's examples in one shell, and compares what they print with their comments."""
import re
import subprocess

from harness import PORT, README, expect, run_checks


def the_examples_print_what_their_comments_say():
    script = "".join(re.findall(r"```bash\n(.*?)```", README, re.DOTALL))
    expected = re.findall(r" # (.*)", script)
    script = script.replace("tmp/main", '"$PROGRAM" > /dev/null').replace("9000", str(PORT))

    # `timeout` stops the server too, if the examples hang.
    command = ["timeout", "60", "bash", "-c", f"{script}kill $!; wait $!"]
    printed = subprocess.run(command, stdout=subprocess.PIPE, text=True, check=True).stdout
    printed = re.sub("[0-9a-f]{32}", "<id>", re.sub("[0-9a-f]{64}", "<sha256>", printed))
    expect(printed.splitlines(), expected)


run_checks(the_examples_print_what_their_comments_say)
