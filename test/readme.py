#!/usr/bin/env python3
"""Runs README.md's example on the built server, and checks that it prints what README.md says."""
import os
import pathlib
import re
import signal
import subprocess

readme = (pathlib.Path(__file__).parent.parent / "README.md").read_text("utf-8")
[example] = re.findall(r"```sh\n(.*?)```", readme, re.DOTALL)
[expected] = re.findall(r"```text\n(.*?)```", readme, re.DOTALL)

# The server has been built already, and has a port of its own.
for shown, used in [("stet build", "true"), ("tmp/main", '"$PROGRAM"'), ("http://127.0.0.1:8080", "$URL")]:
    assert example.count(shown) == 1, shown
    example = example.replace(shown, used)

environment = os.environ | {"TMPDIR": os.getcwd()}
shell = subprocess.Popen(["sh", "-c", example], env=environment, stdout=subprocess.PIPE, text=True, start_new_session=True)
try:
    printed, _ = shell.communicate(timeout=120)
except subprocess.TimeoutExpired:
    os.killpg(shell.pid, signal.SIGKILL)  # That stops the server too.
    raise

assert printed == expected, printed
