#!/usr/bin/env python3
"""Runs scripts/top_up.py on a disk that limits a file's size, as a FAT32 stick does, and on one that fills up."""
import io
import shutil
import sys
import tarfile
from pathlib import Path

sys.dont_write_bytecode = True
from support.command import cut, fails, small_disk, start, succeeds
from support.folders import check_folder, flip, is_sound, layer_with, snapshot
from support.proxy import Proxy
from support.samples import B, C, BOTH, samples
from support.server import run_scenes


def publish_both(server):
    """Each has one archive of 2,689,024 bytes."""
    setups = {name: {f"f{i}": f"{name} {i}".encode().ljust(10_000) for i in range(250)} for name in BOTH}
    server.put_and_publish(**setups)
    assert [layer["bytes"] for layer in server.visit(BOTH)["fetch"]] == [2_689_024] * 2


def large_top_up(server):
    publish_both(server)
    assert succeeds("stick", *BOTH, max_file=4_000_000) == 5_377_024
    check_folder(server, "stick", BOTH)


def stuck_folder(server):
    publish_both(server)

    # This is what the command left when it kept a whole top-up in one file, and that reached the limit.
    layers = [layer["id"] for layer in server.visit(BOTH)["fetch"]]
    top_up = server.top_up(layers).read()
    with tarfile.open(fileobj=io.BytesIO(top_up)) as archive:
        kept = b"".join(top_up[file.offset : file.offset_data + file.size] for file in archive)
    Path("stuck").mkdir()
    Path("stuck", ".top-up.arrived").write_bytes(kept[:4_000_000])
    Path("stuck", ".top-up.begun").write_text("\n".join(layers))

    hashes = {name: {sha256 for _, sha256 in server.files_of(*server.layers_of(name))} for name in BOTH}
    missing = set(sorted(hashes["art"] | hashes["math"])[4_000_000 // 10_512 :])
    for names, options in [(["art"], []), (["math"], ["--prune"]), (BOTH, [])]:
        folder = shutil.copytree("stuck", "-".join(names))
        count = sum(len(hashes[name] & missing) for name in names)
        assert succeeds(folder, *names, *options, max_file=4_000_000) == count * 10_752 + 1_024
        check_folder(server, folder, names)


def large_archive(server):
    publish_both(server)
    server.put_and_publish(tiny={"f": b"x"})
    assert "too large: 'small/.top-up.arrived'" in fails("small", "art", max_file=2_000_000)
    assert not snapshot("small", "[!.]*")
    assert succeeds("small", "tiny", max_file=2_000_000) == 2_048
    check_folder(server, "small", ["tiny"])

    # Here the top-up fits, but not the archive. With no room at all, it's visit.json that doesn't.
    [art] = server.layers_of("art")
    assert f"too large: 'small/{art}.tar'" in fails("small", "art", max_file=2_689_023)
    assert succeeds("small", "art", "--prune", max_file=2_689_024) == 0
    assert "too large: 'small/visit.json'" in fails("small", "art", max_file=0)
    check_folder(server, "small", ["art"])


def large_update(server):
    server.put_and_publish(**samples(B))
    succeeds("stick", *BOTH)
    before, old_system = snapshot("stick"), layer_with("stick", B)
    server.put_and_publish(**samples(C))
    assert "too large" in fails("stick", *BOTH, "--prune", max_file=500_000)
    assert before.items() <= snapshot("stick").items()
    assert all(is_sound(server, archive) for archive in Path("stick").glob("*.tar"))
    assert succeeds("stick", *BOTH) == 0
    check_folder(server, "stick", BOTH, [f"{old_system}.tar"])


def little_room(server):
    def finishes(folder, names, capacity):
        process = start(folder, *names, prelude=small_disk(folder, capacity))
        _, errors = process.communicate()
        assert process.returncode == 0 and "whole layers" in errors, errors
        check_folder(server, folder, names)

    publish_both(server)

    # There's room for the archives and visit.json, but not for a top-up as well.
    finishes("new", BOTH, 2 * 2_689_024 + 2_000)

    # An earlier run has filled the disk with another setup's contents, or with an archive that's now damaged.
    cut("other", ["math"], 2_600_000)
    finishes("other", ["art"], 2_689_024 + 2_000)
    flip(next(Path("other").glob("*.tar")), 600)
    finishes("other", ["art"], 2_689_024 + 2_000)

    # If the archives can't fit anyway, it keeps what has arrived.
    assert "No space left on device: 'short/" in fails("short", "art", prelude=small_disk("short", 2_689_023))
    assert succeeds("short", "art") == 0

    # A whole layer is checked before it's kept.
    with Proxy(damages_layers=True) as proxy:
        assert "don't match its id" in fails("unlucky", "art", url=proxy.url, prelude=small_disk("unlucky", 3_000_000))
    assert not snapshot("unlucky")


run_scenes(large_top_up, stuck_folder, large_archive, large_update, little_room)
