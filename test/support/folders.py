"""Looks at the folders that scripts/top_up.py fills, and damages their files."""
import hashlib
import json
import os
import subprocess
import tempfile
from pathlib import Path


def snapshot(folder, pattern="*"):
    """This differs if a file has been written again, even with the same bytes."""
    files = Path(folder).glob(pattern)
    return {file.name: (file.read_bytes(), file.stat().st_ino, file.stat().st_mtime_ns) for file in files}


def is_sound(server, archive):
    with archive.open("rb") as file:
        ours, theirs = (hashlib.file_digest(stream, "sha256") for stream in (file, server.download(archive.stem)))
    return ours.digest() == theirs.digest()


def check_folder(server, folder, names, others=(), earlier=()):
    """The folder has these setups' visit and archives, the `others`, and nothing else.

    `earlier` is the setups that visit.json lists after them.
    """
    visit = server.visit(names)
    archives = [f"{layer['id']}.tar" for layer in visit["fetch"]]
    assert sorted(os.listdir(folder)) == sorted([*archives, "visit.json", *others]), os.listdir(folder)
    assert setups_in(folder) == visit["setups"] + server.visit(earlier)["setups"]
    assert all(is_sound(server, Path(folder, archive)) for archive in archives)


def setups_in(folder):
    return json.loads(Path(folder, "visit.json").read_bytes())["setups"]


def unpack(folder, name):
    """Unpacks a setup from a technician's folder into a new one, as README.md shows."""
    laptop = Path(tempfile.mkdtemp(dir="."))
    for layer in {setup["name"]: setup["layers"] for setup in setups_in(folder)}[name]:
        subprocess.run(["tar", "-xf", Path(folder, f"{layer}.tar"), "-C", laptop], umask=0o022, check=True)
    return laptop


def unpacked_files(folder, name):
    laptop = unpack(folder, name)
    return {file.relative_to(laptop).as_posix(): file.read_bytes() for file in laptop.rglob("*") if file.is_file()}


def layer_with(folder, content):
    [archive] = [archive for archive in Path(folder).glob("*.tar") if content in archive.read_bytes()]
    return archive.stem


def flip(path, at):
    data = bytearray(path.read_bytes())
    data[at] ^= 1
    path.write_bytes(data)
