#!/usr/bin/env python3
"""Uploads real folders, and checks that the system's tar unpacks their layers to the same files.

It then damages a content, and checks that its download breaks off.
"""
import hashlib
import random
import subprocess
import sys
from http.client import IncompleteRead
from pathlib import Path

sys.dont_write_bytecode = True
from support.command import upload
from support.server import Server

BASE = {
    "os/kernel": random.Random(1).randbytes(20_000_000),
    "os/empty": b"",
    "os/one block": b"x" * 512,
    "Música/año 1 = ✓.txt": b"do re mi",
    "a" * 100: b"the longest plain path",
    "b" * 101: b"the shortest extended path",
    "/".join(["é" * 60] * 20): b"a long path, cut inside a character",
}
SETUPS = {
    "art": BASE | {"apps/main": b"paint"},
    "math": BASE | {"apps/main": b"graphs", "apps/copy": b"graphs"},
    "kiosk": {"apps": b"a file, where the others have a folder"},
    "blank": {},
}

with Server() as server:
    for name, files in SETUPS.items():
        Path(name).mkdir()
        for path, content in files.items():
            Path(name, path).parent.mkdir(parents=True, exist_ok=True)
            Path(name, path).write_bytes(content)
        assert upload(name, name) == 0

    # These names aren't allowed, and mustn't be taken for "art", whose files are compared below.
    for name in ["art#", "art#2", "art?new", "%61rt"]:
        assert upload(name, "math") == 1, name

    server.publish(SETUPS)

with Server() as server:
    visit = server.visit(SETUPS)
    archives = {layer["id"]: server.download(layer["id"]).read() for layer in visit["fetch"]}
    assert sum(map(len, archives.values())) == visit["fetch_bytes"] < 20_100_000

for setup in visit["setups"]:
    laptop = Path("laptops", setup["name"])
    laptop.mkdir(parents=True)
    for layer in setup["layers"]:
        subprocess.run(["tar", "-xkf", "-", "-C", laptop], input=archives[layer], check=True)
    subprocess.run(["diff", "-r", setup["name"], laptop], check=True)

# One wrong bit in a large content is only noticed once all of it has been sent.
kernel = BASE["os/kernel"]
stored = Path("data", "contents", hashlib.sha256(kernel).hexdigest())
stored.write_bytes(bytes([kernel[0] ^ 1]) + kernel[1:])
[layer] = [layer for layer, archive in archives.items() if kernel in archive]
with Server() as server:
    try:
        server.download(layer).read()
        raise AssertionError("a damaged download seemed complete")
    except IncompleteRead as broken:
        assert 0 < len(broken.partial) < len(archives[layer])
    server.put_content(kernel)
    assert server.download(layer).read() == archives[layer]
