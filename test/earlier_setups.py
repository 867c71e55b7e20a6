#!/usr/bin/env python3
"""Checks that visit.json goes on listing the setups of earlier runs, for as long as they can be unpacked."""
import json
import sys
from pathlib import Path

sys.dont_write_bytecode = True
from support.command import succeeds
from support.folders import check_folder, flip, layer_with, setups_in, unpacked_files
from support.samples import B, C, D, E
from support.server import run_scenes


def with_system(system):
    return {"art": {"os": system, "paint": D}, "math": {"os": system, "graph": E}}


def names_in(folder):
    return [setup["name"] for setup in setups_in(folder)]


def check_lists(folder, **setups):
    assert names_in(folder) == list(setups), names_in(folder)
    assert all(unpacked_files(folder, name) == files for name, files in setups.items())


def one_at_a_time(server):
    old, new = with_system(B), with_system(C)
    server.put_and_publish(**old)
    succeeds("bag", "art")
    [old_art] = setups_in("bag")
    succeeds("bag", "math")
    check_lists("bag", math=old["math"], art=old["art"])

    server.put_and_publish(**new)
    visit = server.visit(["math"], sorted(file.stem for file in Path("bag").glob("*.tar")), top_up=True)
    assert succeeds("bag", "math") == 3_584
    assert json.loads(Path("bag", "visit.json").read_bytes()) == visit | {"setups": visit["setups"] + [old_art]}
    check_lists("bag", math=new["math"], art=old["art"])

    Path("bag", f"{layer_with('bag', D)}.tar").unlink()
    succeeds("bag", "math")
    check_lists("bag", math=new["math"])
    succeeds("bag", "art")
    check_lists("bag", art=new["art"], math=new["math"])
    succeeds("bag", "math", "--prune")
    check_folder(server, "bag", ["math"])


def damaged_archives(server):
    setups = with_system(B)
    server.put_and_publish(**setups, blank={})
    succeeds("bag", "blank", "art", "art", "math")
    system, paint = layer_with("bag", B), layer_with("bag", D)

    # The shared archive is rebuilt, and art's own isn't checked.
    for layer in [system, paint]:
        flip(Path("bag", f"{layer}.tar"), 600)
    succeeds("bag", "math", damaged=[system])
    assert names_in("bag") == ["math", "blank", "art"]

    # Now it's checked as a source, and isn't rebuilt.
    server.put_and_publish(math=setups["math"] | {"demo": D})
    succeeds("bag", "math", damaged=[paint])
    assert names_in("bag") == ["math", "blank"]


def unreadable_lists(server):
    server.put_and_publish(**with_system(B))
    succeeds("bag", "art", "math")
    art = setups_in("bag")[0]
    wrong = [None, 1, "art", [], {}, {"name": "art"}, art | {"name": ["art"]}, art | {"version": None}]
    wrong += [art | {"layers": layers} for layers in [None, "", {}, [1], [[]], ["../bag/" + art["layers"][0]]]]
    visits = [None, [], {}, {"setups": None}, {"setups": "art"}, {"setups": {"art": art}}]
    visits += [{"setups": [art | {"name": "other"}, setup]} for setup in wrong]
    for data in [b"", b"\xff", b'{"setups": [', b"[" * 100_000] + [json.dumps(visit).encode() for visit in visits]:
        Path("bag", "visit.json").write_bytes(data)
        assert succeeds("bag", "math") == 0
        assert names_in("bag") == ["math"], data


run_scenes(one_at_a_time, damaged_archives, unreadable_lists)
