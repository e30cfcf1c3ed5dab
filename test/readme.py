#!/usr/bin/env python3
"""Runs README.md's commands in bash, and compares what they print with what README.md shows."""
import os
import re
import subprocess

TIME = r"\d{4}-\d\d-\d\dT[\d:.]+Z"

with open(os.path.join(os.path.dirname(__file__), "..", "README.md"), encoding="utf-8") as file:
    readme = file.read()


def blocks(language):
    return "".join(re.findall(rf"^```{language}\n(.*?)^```$", readme, re.DOTALL | re.MULTILINE))


# The program is built already. If a command fails, the trap stops the server.
os.mkdir("tmp")
os.symlink(os.environ["PROGRAM"], "tmp/main")
set_up = """
set -e
stet() { :; }
trap 'kill $! 2>/dev/null || true; wait' EXIT
"""

run = subprocess.run(
    ["bash", "-c", set_up + blocks("sh")], stdout=subprocess.PIPE, text=True, check=True, timeout=120
)
ready, printed = run.stdout.split("\n", 1)
assert ready.startswith("ready"), ready
assert re.sub(TIME, "", printed) == re.sub(TIME, "", blocks("text")), printed
