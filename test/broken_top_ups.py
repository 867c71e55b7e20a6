#!/usr/bin/env python3
"""Breaks runs of scripts/top_up.py, and checks what they leave and what the next run downloads."""
import hashlib
import shutil
import sys
import time
from contextlib import suppress
from pathlib import Path

sys.dont_write_bytecode = True
from support.command import cut, fails, finish, start, succeeds
from support.folders import check_folder, flip, is_sound, snapshot
from support.proxy import Proxy
from support.samples import A, B, C, E, BOTH, samples
from support.server import run_scenes


def in_order(contents):
    return sorted(contents, key=lambda content: hashlib.sha256(content).hexdigest())


def cut_connections(server):
    server.put_and_publish(**samples(C))

    # C's bytes end at 2,512, D's at 3,672, E's at 4,708 and A's at 1,005,632.
    rests = {0: 1_007_104, 2_511: 1_007_104, 2_512: 1_004_544, 3_000: 1_004_544, 4_708: 1_001_984}
    rests |= {500_000: 1_001_984, 1_005_631: 1_001_984, 1_005_632: 0, 1_007_103: 0}
    for limit, rest in rests.items():
        cut(f"cut{limit}", BOTH, limit)
        assert not snapshot(f"cut{limit}", "[!.]*")
        assert succeeds(f"cut{limit}", *BOTH) == rest
        check_folder(server, f"cut{limit}", BOTH)

    for limit in [2_600, 1_600, 1_100]:
        cut("often", BOTH, limit)
    assert succeeds("often", *BOTH) == 1_001_984
    check_folder(server, "often", BOTH)


def killed_download(server):
    server.put_and_publish(**samples(C))
    with Proxy(4_708, stalls=True) as proxy:
        process = start("killed", *BOTH, url=proxy.url)
        deadline = time.time() + 60
        while not (proxy.has_stalled.is_set() and any(E in file[0] for file in snapshot("killed").values())):
            assert time.time() < deadline
            time.sleep(0.01)

        # Until it's killed, a second run is kept out of the folder.
        before = snapshot("killed")
        assert "another run" in fails("killed", *BOTH, "--prune")
        assert snapshot("killed") == before
        process.kill()
        process.communicate()
    assert not snapshot("killed", "[!.]*")
    shutil.copytree("killed", "rotten")
    assert succeeds("killed", *BOTH) == 1_001_984
    check_folder(server, "killed", BOTH)

    # If C is damaged meanwhile, it's downloaded again.
    flip(Path("rotten", ".top-up.arrived"), 1_000)
    assert succeeds("rotten", *BOTH) == 1_004_544
    check_folder(server, "rotten", BOTH)


def changes_between_runs(server):
    # Each of these takes 1,024 bytes of a top-up.
    base, extra = ({f"{name}/{i}": f"{name} {i}".encode() for i in range(200)} for name in ["base", "extra"])
    server.put_and_publish(base=base, extra=extra)
    for folder in ["added", "twice", "switched", "gaps", "updated"]:
        cut(folder, ["base"], 100 * 1_024)
    bases, extras = in_order(base.values()), in_order(extra.values())
    arrived, rest = bases[:100], bases[100:]

    # The store is never even asked for what has arrived, and there's one end marker.
    assert finish(server, "added", ["base", "extra"], 300 * 1_024 + 1_024) == in_order(rest + extras)
    assert finish(server, "switched", ["extra"], 200 * 1_024 + 1_024) == extras
    cut("twice", ["base", "extra"], 20 * 1_024)
    assert finish(server, "twice", ["base", "extra"], 280 * 1_024 + 1_024) == in_order(rest + extras[20:])

    # Two gaps among the arrived contents cost just those two.
    kept = Path("gaps", ".top-up.arrived")
    for content in [arrived[10], arrived[50]]:
        name = hashlib.sha256(content).hexdigest().encode()
        flip(kept, kept.read_bytes().index(name) + 512)
    assert succeeds("gaps", "base") == 2 * 1_024 + 100 * 1_024 + 1_024
    check_folder(server, "gaps", ["base"])

    updated = base | {f"base/{i}": f"new {i}".encode() for i in range(50)}
    server.put_and_publish(base=updated)
    with Path("updated", ".top-up.begun").open("a") as begun:
        begun.write("\n" + "0" * 64)  # An older command left this, for a layer from another store.
    lacking = in_order(set(updated.values()) - set(arrived))
    assert finish(server, "updated", ["base"], len(lacking) * 1_024 + 1_024) == lacking


def long_skip(server):
    files = {f"f{i}": b"%d" % i for i in range(60)}
    contents = in_order(files.values())
    server.put_and_publish(every=files, some={f"g{i}": content for i, content in enumerate(contents) if i % 3})
    cut("bag", ["some"], 40 * 1_024)

    # Each request skips up to 7 contents, and the next begins after an eighth.
    with Proxy() as proxy:
        downloaded = succeeds("bag", "every", url=proxy.url, prelude="top_up.MAX_SKIPPED = 7")
    assert proxy.top_ups == [contents[first : first + 12 : 3] for first in range(0, 60, 12)]
    assert downloaded == proxy.sent == 20 * 1_024 + 5 * 1_024
    check_folder(server, "bag", ["every"])


def killed_rebuild(server):
    files = {f"copy{i}": A for i in range(100)}
    server.put_and_publish(large=files)
    succeeds("large", "large")
    [old] = server.layers_of("large")
    old_visit = snapshot("large", "visit.json")
    server.put_and_publish(large=files | {"copy0": B})

    # It's killed once it has written part of the new archive.
    process = start("large", "large")
    while process.poll() is None:
        with suppress(FileNotFoundError):
            if sum(file.stat().st_size > len(A) for file in Path("large").iterdir()) > 1:
                break
    process.kill()
    process.communicate()
    assert all(is_sound(server, archive) for archive in Path("large").glob("*.tar"))
    had_finished = all(Path("large", f"{layer}.tar").exists() for layer in server.layers_of("large"))
    assert had_finished or snapshot("large", "visit.json") == old_visit
    assert succeeds("large", "large") == 0
    check_folder(server, "large", ["large"], [f"{old}.tar"])


def damaged_store(server):
    server.put_and_publish(**samples(C))
    flip(Path("data", "contents", hashlib.sha256(A).hexdigest()), 0)
    assert "the top-up stopped" in fails("unlucky", *BOTH)
    assert not snapshot("unlucky", "[!.]*")
    server.put_content(A)
    assert succeeds("unlucky", *BOTH) == 1_001_984
    check_folder(server, "unlucky", BOTH)


run_scenes(cut_connections, killed_download, changes_between_runs, long_skip, killed_rebuild, damaged_store)
