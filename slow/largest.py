#!/usr/bin/env python3
"""Sends the largest requests that the limits allow. It takes some minutes, and a few GB of memory.

Run it in an empty folder, with the built program's path in PROGRAM and a free port in PORT.
"""
import hashlib
import random
import sys
import tarfile
import time
from pathlib import Path

sys.dont_write_bytecode = True
sys.path.insert(0, str(Path(__file__).resolve().parent.parent / "test"))
from support.server import Server


def check(server, name, files, limit):
    layers = server.layers_of(name)
    assert len(layers) <= limit
    assert sorted(file for layer in layers for file in server.files_of(layer)) == sorted(files)


def largest_setups(server, content):
    system = [(f"Windows/WinSxS/{i:064}/{'library' * 10}.dll", content) for i in range(249_999)]
    server.put_setup("too-large", system + [("a", content), ("b", content)], status=400)
    names = [f"large{i}" for i in range(100)]
    for name in names:
        server.put_setup(name, system + [(name, content)])

    server.publish(names, layer_limit=1)
    server.publish(names, layer_limit=8, regroup=True)
    check(server, names[0], system + [(names[0], content)], 8)
    for layer in server.visit(names[:1])["fetch"]:
        assert len(server.download(layer["id"]).read()) == layer["bytes"]


def most_setups(server, content):
    # No two files are needed by the same setups, which is the most work for the planner.
    rng = random.Random(1)
    files = [(f"scattered/{i}", content) for i in range(2_000)]
    setups = {f"scattered{i}": rng.sample(files, 1_000) for i in range(1_000)}
    for name in setups:
        server.put_setup(name, setups[name])

    server.publish(setups, layer_limit=8)
    server.publish(setups, layer_limit=100, regroup=True)
    check(server, "scattered0", setups["scattered0"], 100)
    held = [layer["id"] for layer in server.visit(setups)["fetch"]]
    server.visit(setups, held)


def file_too_large_for_plain_tar(server, _):
    chunks = [bytes(1 << 20)] * 8_193
    digest = hashlib.sha256()
    for chunk in chunks:
        digest.update(chunk)
    server.open("PUT", f"/contents/{digest.hexdigest()}", chunks, status=204)
    server.put_setup("image", [("disk.img", digest.hexdigest())])
    server.publish(["image"])

    [layer] = server.layers_of("image")
    with tarfile.open(fileobj=server.download(layer), mode="r|", bufsize=1 << 16) as archive:
        assert [(file.name, file.size) for file in archive] == [("disk.img", 8_193 << 20)]


for scene in [largest_setups, most_setups, file_too_large_for_plain_tar]:
    started = time.time()
    with Server() as server:
        scene(server, server.put_content(b"tea"))
        status = Path(f"/proc/{server.process.pid}/status").read_text().splitlines()
        peak = next(line.split(None, 1)[1] for line in status if line.startswith("VmHWM"))
    print(f"{scene.__name__}: {time.time() - started:.0f} s, and {peak} of memory", flush=True)
