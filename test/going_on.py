#!/usr/bin/env python3
"""Checks that going on after a failed run costs no more than that run would in an empty folder.

Here the setups have a hundredth of their files. slow/going_on_in_full.py has them all, and times the runs.
"""
import shutil
import sys
from pathlib import Path

sys.dont_write_bytecode = True
from support.command import cut, fails, finish, succeeds
from support.folders import flip
from support.server import run_scenes


def numbered(folder, word, count):
    """Each of these takes 1,024 bytes of a top-up."""
    return {f"{folder}/f{i}": f"{word} {i}".encode() for i in range(count)}


def lost_archive(server, scale=1, finish=finish):
    server.put_and_publish(art=numbered("app-1", "old", 500 * scale))
    succeeds("deleted", "art")
    shutil.copytree("deleted", "damaged")
    [old] = server.layers_of("art")
    server.put_and_publish(art=numbered("app-2", "old", 500 * scale) | numbered("app-2", "new", 50 * scale))

    assert "too large" in fails("deleted", "art", max_file=400_000 * scale)
    Path("deleted", f"{old}.tar").unlink()
    finish(server, "deleted", ["art"], 450 * scale * 1_024 + 1_024)

    cut("damaged", ["art"], 46_080 * scale)
    flip(Path("damaged", f"{old}.tar"), 513)
    finish(server, "damaged", ["art"], 455 * scale * 1_024 + 1_024, damaged=[old])


def added_setup(server, scale=1, finish=finish):
    counts = {"art": 200 * scale, "math": 100 * scale, "music": 100 * scale}
    system = numbered("os", "os", 200 * scale)
    setups = {name: system | {f"{name}/empty": b""} | numbered(name, name, counts[name]) for name in counts}
    server.put_and_publish(**setups)
    cut("bag", ["art"], 389_120 * scale)
    cut("bag", ["art", "math"], 81_920 * scale)

    # The empty content takes 512 bytes. It arrives in the first run, so that is cut inside a content.
    finish(server, "bag", list(counts), (600 - 380 - 80) * scale * 1_024 + 1_024 + 1_024)


SCENES = [lost_archive, added_setup]

if __name__ == "__main__":
    run_scenes(*SCENES)
