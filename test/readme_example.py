#!/usr/bin/env python3
"""Runs README.md's bash blocks in one shell. Each has to print just the block that follows it."""
import contextlib
import os
import pathlib
import re
import signal
import subprocess

readme = (pathlib.Path(__file__).parent.parent / "README.md").read_text(encoding="utf-8")
readme = re.sub(r"\b7000\b", os.environ["PORT"], readme)
steps = re.findall(r"^```bash\n(.*?)^```\n(?:```\n(.*?)^```\n)?", readme, re.DOTALL | re.MULTILINE)
assert any("OK invoice 1" in output for _, output in steps)

# This stands for `stet build`.
os.mkdir("tmp")
os.symlink(os.environ["PROGRAM"], "tmp/main")

shell = subprocess.Popen(
    ["timeout", "60", "bash"],
    env={**os.environ, "TMPDIR": os.getcwd()},
    stdin=subprocess.PIPE,
    stdout=subprocess.PIPE,
    text=True,
    start_new_session=True,
)
try:
    for commands, output in steps:
        shell.stdin.write(commands)
        shell.stdin.flush()
        for expected in output.splitlines(keepends=True):
            printed = shell.stdout.readline()
            assert printed == expected, f"README.md shows {expected!r}, but it printed {printed!r}"

    # The output ends only once the server has stopped too.
    shell.stdin.close()
    assert shell.stdout.read() == ""
finally:
    with contextlib.suppress(ProcessLookupError):
        os.killpg(shell.pid, signal.SIGKILL)
