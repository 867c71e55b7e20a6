#!/usr/bin/env python3
"""Starts the server and both commands without something that they need. Each has to say so, and make nothing."""
import os
import subprocess
import sys

sys.dont_write_bytecode = True
from support.command import TOP_UP, UPLOAD
from support.server import STAFF, TECHNICIAN


def refusal(command, status, **tokens):
    """Returns what it prints on standard error, when these are the only tokens that are set."""
    others = {name: value for name, value in os.environ.items() if "TOKEN" not in name}
    process = subprocess.run(command, env=others | tokens, capture_output=True, text=True, timeout=60)
    assert (process.returncode, process.stdout, os.listdir()) == (status, "", []), process
    return process.stderr


server, staff, technicians = [os.environ["PROGRAM"]], f"ann:{STAFF}", f"bo:{TECHNICIAN}"
assert "TECHNICIAN_TOKENS: it isn't set" in refusal(server, 2, STAFF_TOKENS=staff)
assert "STAFF_TOKENS: it isn't set" in refusal(server, 2, TECHNICIAN_TOKENS=technicians)
overlap = refusal(server, 2, STAFF_TOKENS=staff, TECHNICIAN_TOKENS=f"bo:{STAFF}")
assert "TECHNICIAN_TOKENS: has a token that's also in STAFF_TOKENS" in overlap

for script, words, usage in [
    (UPLOAD, ["art", "lab"], "TOKEN=... scripts/upload.py URL SETUP FOLDER\n"),
    (TOP_UP, ["bag", "art"], "TOKEN=... scripts/top_up.py URL FOLDER SETUP... [--prune]\n"),
]:
    command = [sys.executable, script, os.environ["URL"], *words]
    assert usage in refusal(command, 1)
    assert usage in refusal(command[:-1], 1, TOKEN=STAFF)
