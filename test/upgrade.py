#!/usr/bin/env python3
"""Starts the program on a store and a technician's folder from before files could be marked.

support/before_marks.tar.gz has both, as data/ and bag/. The program and the command of commit 703fe42
wrote them, by publishing the two setups below together and filling the folder with them.
"""
import subprocess
import sys
from pathlib import Path

sys.dont_write_bytecode = True
from support.command import B, C, D, E, check_folder, is_sound, publish, snapshot, succeeds
from support.server import TECHNICIAN, Server

SYSTEM = {"os/sh": B, "os/conf": C}
SETUPS = {"art": SYSTEM | {"bin/paint": D}, "math": SYSTEM | {"graph": E}}

subprocess.run(["tar", "-xzf", Path(__file__).resolve().parent / "support" / "before_marks.tar.gz"], check=True)
old_reply, old_archives = Path("bag", "visit.json").read_bytes(), snapshot("bag", "*.tar")


def visit_reply(server):
    return server.open("POST", "/visits", {"setups": list(SETUPS), "top_up": True}, TECHNICIAN).read()


with Server() as server:
    assert visit_reply(server) == old_reply
    assert succeeds("bag", *SETUPS) == 0 and snapshot("bag", "*.tar") == old_archives
    check_folder(server, "bag", SETUPS)

    # The same files are still known, so uploading them again changes nothing.
    publish(server, **SETUPS)
    assert visit_reply(server) == old_reply

    math = server.layers_of("math")
    publish(server, marked=["bin/paint", "os/sh"], art=SETUPS["art"])

# Marking art's programs alters no old layer and no other setup, and takes no download.
with Server() as server:
    assert server.layers_of("math") == math
    assert not any(f"{layer}.tar" in old_archives for layer in server.layers_of("art"))
    assert all(is_sound(server, Path("bag", name)) for name in old_archives)
    assert succeeds("bag", *SETUPS, "--prune") == 0
    check_folder(server, "bag", SETUPS)
