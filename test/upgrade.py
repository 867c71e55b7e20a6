#!/usr/bin/env python3
"""Starts the program on a store and a technician's folder from before files could be marked.

support/before_marks.tar.gz has both, as data/ and bag/. The program and the command of commit 703fe42
wrote them, by publishing ART and MATH together and filling the folder with them.
"""
import subprocess
import sys
from pathlib import Path

sys.dont_write_bytecode = True
from support.command import succeeds
from support.folders import check_folder, is_sound, snapshot
from support.samples import ART, BOTH, MATH, PROGRAMS
from support.server import TECHNICIAN, Server

subprocess.run(["tar", "-xzf", Path(__file__).resolve().parent / "support" / "before_marks.tar.gz"], check=True)
old_reply, old_archives = Path("bag", "visit.json").read_bytes(), snapshot("bag", "*.tar")


def visit_reply(server):
    return server.open("POST", "/visits", {"setups": BOTH, "top_up": True}, TECHNICIAN).read()


with Server() as server:
    assert visit_reply(server) == old_reply
    assert succeeds("bag", *BOTH) == 0 and snapshot("bag", "*.tar") == old_archives
    check_folder(server, "bag", BOTH)

    # The same files are still known, so uploading them again changes nothing.
    server.put_and_publish(art=ART, math=MATH)
    assert visit_reply(server) == old_reply

    math = server.layers_of("math")
    server.put_and_publish(marked=PROGRAMS, art=ART)

# Marking art's programs alters no old layer and no other setup, and takes no download.
with Server() as server:
    assert server.layers_of("math") == math
    assert not any(f"{layer}.tar" in old_archives for layer in server.layers_of("art"))
    assert all(is_sound(server, Path("bag", name)) for name in old_archives)
    assert succeeds("bag", *BOTH, "--prune") == 0
    check_folder(server, "bag", BOTH)
