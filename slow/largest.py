#!/usr/bin/env python3
"""Sends the largest requests that the limits allow. It takes some minutes, a few GB of memory and 30 GB of disk.

Run it in an empty folder, with the built program's path in PROGRAM, a free port in PORT and its address in URL.
"""
import hashlib
import random
import re
import shutil
import sys
import tarfile
import time
from concurrent.futures import ThreadPoolExecutor
from pathlib import Path

sys.dont_write_bytecode = True
sys.path.insert(0, str(Path(__file__).resolve().parent.parent / "test"))
from support import command
from support.folders import check_folder
from support.proxy import Proxy
from support.server import Server


def check(server, name, files, limit):
    layers = server.layers_of(name)
    assert len(layers) <= limit
    assert sorted(file for layer in layers for file in server.files_of(layer)) == sorted(files)


def peak_memory(process):
    """In MB. It's 0 once the process has ended."""
    found = re.search(r"VmHWM:\s*(\d+)", Path(f"/proc/{process.pid}/status").read_text())
    return int(found[1]) // 1_000 if found else 0


def check_top_up(server, names, held):
    started = time.time()
    visit = server.visit(names, held, top_up=True)
    visited = time.time()
    top_up = server.top_up([layer["id"] for layer in visit["fetch"]], held)
    assert len(top_up.read()) == visit["top_up_bytes"]
    print(f"visit: {visited - started:.1f} s, and its top-up: {time.time() - visited:.1f} s")


def run_command(server, folder, name):
    """Returns how many bytes it downloaded."""
    started, process, peak = time.time(), command.start(folder, name, "--prune"), 0
    while process.poll() is None:
        peak = max(peak, peak_memory(process))
        time.sleep(0.05)
    printed, errors = process.communicate()
    assert process.returncode == 0, errors
    print(f"command for {name}: {time.time() - started:.0f} s, and {peak} MB of memory. {printed}", end="")
    check_folder(server, folder, [name])
    return int(printed.split()[1])


def largest_setups(server):
    content = server.put_content(b"tea")
    system = [(f"Windows/WinSxS/{i:064}/{'library' * 10}.dll", content) for i in range(249_999)]
    server.put_setup("too-large", system + [("a", content), ("b", content)], status=400)
    names = [f"large{i}" for i in range(100)]
    for name in names:
        server.put_setup(name, system + [(name, content)])

    server.publish(names, layer_limit=1)
    whole = [layer["id"] for layer in server.visit(names)["fetch"]]
    check_top_up(server, names, whole[::2])
    server.publish(names, layer_limit=8, regroup=True)
    check(server, names[0], system + [(names[0], content)], 8)
    for layer in server.visit(names[:1])["fetch"]:
        assert len(server.download(layer["id"]).read()) == layer["bytes"]
    assert run_command(server, "longest", names[0]) == 2_048


def most_marks(server):
    # With their marks, these paths all but fill the upload command's request.
    for i in range(250_000):
        path = Path("programs", f"{i // 1_000:03}", f"{i:064}{'program' * 12}.sh")
        path.parent.mkdir(parents=True, exist_ok=True)
        path.write_bytes(b"tea")

    # Only the first run downloads anything, since the second only changes the marks.
    for mode, downloaded in [(0o644, 2_048), (0o755, 0)]:
        for path in Path("programs").glob("*/*"):
            path.chmod(mode)
        started = time.time()
        assert command.upload("programs", "programs") == 0
        print(f"upload command: {time.time() - started:.0f} s")
        server.publish(["programs"])
        assert run_command(server, "marked", "programs") == downloaded
        [layer] = server.layers_of("programs")
        with tarfile.open(fileobj=server.download(layer), mode="r|") as archive:
            assert [file.mode for file in archive] == [mode] * 250_000
    assert run_command(server, "marked", "programs") == 0
    shutil.rmtree("programs")


def most_contents(server):
    with ThreadPoolExecutor(16) as pool:
        hashes = list(pool.map(server.put_content, (b"%d" % i for i in range(252_000))))
    files = [(f"files/{i}", sha256) for i, sha256 in enumerate(hashes[:250_000])]
    server.put_setup("varied", files)
    server.publish(["varied"])
    check_top_up(server, ["varied"], [])
    assert run_command(server, "varied", "varied") == 250_001 * 1_024
    with Proxy(125_000 * 1_024) as proxy:
        command.fails("broken", "varied", url=proxy.url)

    # An update is all that's downloaded, even by a run that broke off before it.
    held = server.layers_of("varied")
    server.put_setup("varied", [(f"new/{sha256}", sha256) for sha256 in hashes[250_000:]] + files[2_000:])
    server.publish(["varied"])
    check_top_up(server, ["varied"], held)
    assert run_command(server, "varied", "varied") == 2_001 * 1_024
    arrived = set(sorted(hashes[:250_000])[:125_000])
    assert run_command(server, "broken", "varied") <= (len(set(hashes[2_000:]) - arrived) + 2) * 1_024


def most_setups(server):
    content = server.put_content(b"tea")

    # No two files are needed by the same setups, which is the most work for the planner.
    rng = random.Random(1)
    files = [(f"scattered/{i}", content) for i in range(2_000)]
    setups = {f"scattered{i}": rng.sample(files, 1_000) for i in range(1_000)}
    for name in setups:
        server.put_setup(name, setups[name])

    server.publish(setups, layer_limit=8)
    server.publish(setups, layer_limit=100, regroup=True)
    check(server, "scattered0", setups["scattered0"], 100)
    held = [layer["id"] for layer in server.visit(setups)["fetch"]]
    server.visit(setups, held)
    check_top_up(server, setups, held[::2])


def file_too_large_for_plain_tar(server):
    chunks = [bytes(1 << 20)] * 8_193
    digest = hashlib.sha256()
    for chunk in chunks:
        digest.update(chunk)
    server.open("PUT", f"/contents/{digest.hexdigest()}", chunks, status=204)
    server.put_setup("image", [("disk.img", digest.hexdigest())])
    server.publish(["image"])

    [layer] = server.layers_of("image")
    with tarfile.open(fileobj=server.download(layer), mode="r|", bufsize=1 << 16) as archive:
        assert [(file.name, file.size) for file in archive] == [("disk.img", 8_193 << 20)]

    # The command downloads it, and then takes it from the old archive when it moves.
    assert run_command(server, "image", "image") == (8_193 << 20) + 1_536 + 1_024
    server.put_setup("image", [("moved.img", digest.hexdigest())])
    server.publish(["image"])
    assert run_command(server, "image", "image") == 0
    shutil.rmtree("image")


def top_up_too_large_for_fat32(server):
    names = ["art", "math"]
    for name in names:
        hashes = [server.put_content(f"{name} {i}".encode().ljust(10_000_000)) for i in range(250)]
        server.put_setup(name, [(f"f{i}", sha256) for i, sha256 in enumerate(hashes)])
    server.publish(names)
    assert command.succeeds("stick", *names, max_file=(1 << 32) - 1) > 5_000_000_000
    check_folder(server, "stick", names)
    shutil.rmtree("stick")


SCENES = [
    largest_setups,
    most_marks,
    most_contents,
    most_setups,
    file_too_large_for_plain_tar,
    top_up_too_large_for_fat32,
]

# Unlike the scenes in test/, these share one store, so that the server is also started on a large one after a kill.
for scene in SCENES:
    started = time.time()
    with Server() as server:
        scene(server)
        peak = peak_memory(server.process)
    print(f"{scene.__name__}: {time.time() - started:.0f} s, and {peak} MB of memory", flush=True)
