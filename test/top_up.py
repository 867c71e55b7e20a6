#!/usr/bin/env python3
"""Checks what scripts/top_up.py downloads, and that it rebuilds the store's archives exactly."""
import hashlib
import json
import shutil
import sys
import tarfile
from pathlib import Path

sys.dont_write_bytecode = True
from support.command import fails, succeeds
from support.folders import check_folder, flip, layer_with, snapshot
from support.samples import B, C, BOTH, samples
from support.server import run_scenes


def updates(server):
    server.put_and_publish(**samples(B))
    assert succeeds("new/bag", *BOTH) == 1_006_080
    check_folder(server, "new/bag", BOTH)
    assert json.loads(Path("new/bag/visit.json").read_bytes()) == server.visit(BOTH, top_up=True)
    bag = shutil.move("new/bag", "bag")
    archives = snapshot(bag, "*.tar")
    assert succeeds(bag, *BOTH) == 0
    assert len(archives) == 3 and snapshot(bag, "*.tar") == archives
    old_system = layer_with(bag, B)
    shutil.copytree(bag, "copy")

    server.put_and_publish(**samples(C))
    Path(bag, "notes.txt").write_text("mine")
    before = snapshot(bag)
    assert "nope" in fails(bag, "art", "nope", "--prune")
    assert "401" in fails(bag, *BOTH, token="a-token-that-nobody-issued")
    assert "refused" in fails(bag, *BOTH, url="http://127.0.0.1:1")
    assert snapshot(bag) == before
    assert succeeds(bag, *BOTH, "--prune") == 3_584
    check_folder(server, bag, BOTH, ["notes.txt"])
    assert len(snapshot(bag, "*.tar")) == 4 and snapshot(bag)["notes.txt"] == before["notes.txt"]

    # Nothing is taken from a source that has one wrong bit in A.
    held = [Path(name).stem for name in archives if old_system not in name]
    flip(Path("copy", f"{old_system}.tar"), 500_000)
    assert succeeds("copy", *BOTH, damaged=[old_system]) == 1_004_544
    check_folder(server, "copy", BOTH, [f"{old_system}.tar"])
    assert json.loads(Path("copy/visit.json").read_bytes()) == server.visit(BOTH, held, top_up=True)

    # A file that has only moved isn't downloaded.
    spare = [f"{layer}.tar" for layer in server.layers_of("art") if layer not in server.layers_of("math")]
    server.put_and_publish(art=samples(C, paint="bin/paint")["art"])
    assert succeeds(bag, *BOTH) == 0
    check_folder(server, bag, BOTH, ["notes.txt", *spare])


def pruning(server):
    server.put_and_publish(kept={"a": b"kept"}, dropped={"a": b"dropped"}, rotten={"b": b"kept"})
    succeeds("pruned", "dropped", "rotten")
    [rotten] = server.layers_of("rotten")
    flip(Path("pruned", f"{rotten}.tar"), 0)
    Path("pruned", "0" * 64 + ".tar").write_text("a layer from another store")

    # None of these is the command's own.
    others = ["backup.tar", "A" * 64 + ".tar", "0" * 63 + ".tar", f"{rotten}.tar.part", rotten, ".hidden"]
    for name in others:
        Path("pruned", name).write_text("mine")
    Path("pruned", "1" * 64 + ".tar").mkdir()

    assert succeeds("pruned", "--prune", "kept", damaged=[rotten]) == 2_048
    check_folder(server, "pruned", ["kept"], others + ["1" * 64 + ".tar"])
    assert all(Path("pruned", name).read_text() == "mine" for name in others)


def awkward_files(server):
    # These cross each length at which a header changes, and are cut at each place in a character.
    paths = ["p" * length for length in [*range(85, 105), *range(465, 515), *range(985, 1_000), 4_096]]
    paths += ["q" * length + "😀" for length in range(85, 102)]
    paths += ["é", "a b=c ", " 9 size=1", "Readme", "README", "CON", "a.b", "a/b", "\u2028", "\uffff", "😀"]
    files = {path: b"x" * [0, 1, 511, 512, 513][i % 5] for i, path in enumerate(paths)}
    server.put_and_publish(awkward=files, blank={})
    assert succeeds("awkward", "awkward", "blank") == server.visit(["awkward"], top_up=True)["top_up_bytes"]
    check_folder(server, "awkward", ["awkward", "blank"])

    # Each kind of header is written and read with a mark too.
    [unmarked] = server.layers_of("awkward")
    shutil.copytree("awkward", "marked")
    server.put_and_publish(marked=paths, awkward=files)
    assert succeeds("marked", "awkward") == 0 and succeeds("marked", "awkward") == 0
    check_folder(server, "marked", ["awkward"], [f"{unmarked}.tar"], earlier=["blank"])

    # They're all found again in the old archive.
    server.put_and_publish(awkward={f"moved/{i}": content for i, content in enumerate(files.values())})
    assert succeeds("awkward", "awkward") == 0
    check_folder(server, "awkward", ["awkward"], [f"{unmarked}.tar"], earlier=["blank"])

    assert succeeds("blank", "blank") == 0
    check_folder(server, "blank", ["blank"])


def damaged_archives(server):
    server.put_and_publish(small={"plain": b"tea", "é": b"milk"}, other={"plain": b"coffee"})
    succeeds("small", "small")
    [layer] = server.layers_of("small")
    archive = Path("small", f"{layer}.tar")
    intact = archive.read_bytes()

    # A bit in each part of both entries and of the end marker, and then whole archives that are wrong.
    places = [0, 100, 124, 134, 150, 156, 511, 512, 515, 1_024 + 124, 1_024 + 156, 1_536, 1_543, 2_000]
    places += [2_048, 2_048 + 124, 2_560, 3_071, 3_072, 4_095]
    wrong = [intact[:at] + bytes([intact[at] ^ 1]) + intact[at + 1 :] for at in places]
    wrong += [b"", intact[:-1], intact[:-1_024], intact + b"\0", intact[1_024:], bytes(len(intact))]
    wrong += [server.download(server.layers_of("other")[0]).read()]
    for data in wrong:
        archive.write_bytes(data)
        assert succeeds("small", "small", damaged=[layer]) == 3_072
        check_folder(server, "small", ["small"])

    # One file whose path has a line break can be listed just as two files are.
    server.put_and_publish(pair={"a": b"one", "b": b"two"})
    succeeds("pair", "pair")
    [pair] = server.layers_of("pair")
    forged = tarfile.TarInfo(f"a\n{hashlib.sha256(b'two').hexdigest()}  b")
    forged.size = 3
    Path("pair", f"{pair}.tar").write_bytes(forged.tobuf() + b"one".ljust(512, b"\0") + bytes(1_024))
    assert succeeds("pair", "pair", damaged=[pair]) == 3_072

    # A spare archive becomes a source only once the needed one is found damaged, and is checked then.
    server.put_and_publish(small={"moved": b"tea"})
    succeeds("small", "small")
    [moved] = server.layers_of("small")
    flip(archive, 512)
    assert succeeds("small", "small") == 0
    flip(Path("small", f"{moved}.tar"), 512)
    assert succeeds("small", "small", damaged=[moved, layer]) == 2_048
    check_folder(server, "small", ["small"], [archive.name])


run_scenes(updates, pruning, awkward_files, damaged_archives)
