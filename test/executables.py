#!/usr/bin/env python3
"""Checks that a file unpacks as executable just when it was uploaded as executable."""
import stat
import sys
import tarfile
from pathlib import Path

sys.dont_write_bytecode = True
from support.command import cut, succeeds, upload
from support.folders import check_folder, unpack
from support.samples import B, D, E, ART, BOTH, MATH, PROGRAMS
from support.server import run_scenes


def modes_in(stream):
    with tarfile.open(fileobj=stream, mode="r|") as archive:
        return {file.name: file.mode for file in archive}


def unpacked_modes(folder, name):
    laptop = unpack(folder, name)
    files = filter(Path.is_file, laptop.rglob("*"))
    return {file.relative_to(laptop).as_posix(): stat.S_IMODE(file.stat().st_mode) for file in files}


def marked_setups(server):
    server.put_and_publish(marked=PROGRAMS, art=ART, math=MATH)
    layers = [layer["id"] for layer in server.visit(BOTH)["fetch"]]
    assert list(modes_in(server.top_up(layers)).values()) == [0o644] * 4
    assert succeeds("bag", *BOTH) == 7_680
    check_folder(server, "bag", BOTH)
    assert succeeds("bag", *BOTH) == 0

    # A content that's held with a mark is needed without one, and the other way around.
    long_path = "bin/" + "x" * 150
    server.put_and_publish(marked=PROGRAMS + [long_path], art=ART | {"doc/paint.txt": D, long_path: E})
    assert succeeds("bag", *BOTH) == 0
    check_folder(server, "bag", BOTH)
    programs = dict.fromkeys(PROGRAMS + [long_path], 0o755)
    assert unpacked_modes("bag", "art") == programs | {"doc/paint.txt": 0o644, "os/conf": 0o644}
    assert succeeds("bag", *BOTH) == 0


def changed_marks(server):
    # A path that begins with a star mustn't be taken for a marked one.
    files = {"run": B, "*run": B}
    for run, marked in enumerate([[], ["run"], ["*run"], ["run", "*run"], []]):
        server.put_and_publish(marked=marked, art=files)
        assert succeeds("bag", "art", "--prune") == (2_560 if run == 0 else 0)
        check_folder(server, "bag", ["art"])
        assert unpacked_modes("bag", "art") == {path: 0o755 if path in marked else 0o644 for path in files}


def broken_download(server):
    server.put_and_publish(marked=PROGRAMS, art=ART, math=MATH)
    cut("bag", BOTH, 3_000)
    assert succeeds("bag", *BOTH) == 7_680 - 2_560
    check_folder(server, "bag", BOTH)


def with_mode(archive, at, mode):
    """Gives the header at this offset another mode, and the checksum to go with it."""
    block = bytearray(archive[at : at + 512])
    block[100:107], block[148:156] = b"%07o" % mode, b" " * 8
    block[148:155] = b"%06o\0" % sum(block)
    return archive[:at] + block + archive[at + 512 :]


def wrong_modes(server):
    server.put_and_publish(marked=["a", "é"], art=dict.fromkeys(["a", "b", "é", "ü"], b"tea"))
    succeeds("bag", "art")
    [archive] = Path("bag").glob("*.tar")
    intact = archive.read_bytes()

    # The last two files each have an extended header before their own.
    headers = {0: 0o755, 1_024: 0o644, 2_048: 0o644, 3_072: 0o755, 4_096: 0o644, 5_120: 0o644}
    for at, right in headers.items():
        assert with_mode(intact, at, right) == intact
        for wrong in {0o644, 0o755, 0o700, 0o4755} - {right}:
            archive.write_bytes(with_mode(intact, at, wrong))
            assert succeeds("bag", "art", damaged=[archive.stem]) == 2_048
            assert archive.read_bytes() == intact


def uploaded_folder(server):
    def upload_and_publish():
        assert upload("lab", "lab") == 0
        server.publish(["lab"])
        succeeds("bag", "lab")

    Path("lab").mkdir()
    expected = dict.fromkeys(["m755", "m700", "m4755"], 0o755) | dict.fromkeys(["m644", "m600", "m655"], 0o644)
    for name in expected:
        Path("lab", name).write_text(name)
        Path("lab", name).chmod(int(name[1:], 8))
    upload_and_publish()
    [layer] = server.layers_of("lab")
    assert modes_in(server.download(layer)) == unpacked_modes("bag", "lab") == expected

    # Files with the same bytes each have their own mark, and a chmod alone is an update.
    Path("lab", "copy").write_text("m755")
    Path("lab", "m700").chmod(0o600)
    Path("lab", "m600").chmod(0o500)
    upload_and_publish()
    assert unpacked_modes("bag", "lab") == expected | {"copy": 0o644, "m700": 0o644, "m600": 0o755}


run_scenes(marked_setups, changed_marks, broken_download, wrong_modes, uploaded_folder)
