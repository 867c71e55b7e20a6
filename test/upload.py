#!/usr/bin/env python3
"""Checks what scripts/upload.py says of a name that a setup can't have."""
import os
import random
import re
import sys
from pathlib import Path

sys.dont_write_bytecode = True
from support.command import upload, upload_errors
from support.server import run_scenes


def add_file(folder, name):
    path = Path(folder, os.fsdecode(name))
    path.parent.mkdir(parents=True, exist_ok=True)
    path.write_text("tea")
    return path


def refused_names(server):
    for i in range(20):
        add_file("lab", f"plain{i}")
    unit = r"etc/system-systemd\x2dcryptsetup.slice"
    for name, message in {
        b"Apps/Icon\r": r"lab/Apps/Icon\r: a name can't have a control character",
        unit.encode(): f"lab/{unit}: a name can't have a backslash",
        b"caf\xe9/m\xc3\xa9nu": r"lab/caf\xe9/ménu: a name has to be UTF-8, and this one isn't",
        b"C:/boot": "lab/C:/boot: a path can't begin with a drive, such as C:",
    }.items():
        path = add_file("lab", name)
        errors = upload_errors("lab", "lab")
        assert errors == message + "\n", errors
        server.open("GET", "/setups/lab", status=404)
        path.unlink()

    # Their folders are left, but an empty folder isn't uploaded, so its name doesn't matter.
    assert upload("lab", "lab", url=os.environ["URL"] + "/") == 0
    server.open("GET", "/setups/lab")

    Path("lab", "link\x1b").symlink_to("plain0")
    assert upload_errors("lab", "lab") == "lab/link\\x1b: a setup can only have plain files\n"

    deep, name = Path("deep", *["d" * 200] * 20), "f" * 200
    deep.mkdir(parents=True)
    handle = os.open(deep, os.O_RDONLY)
    os.close(os.open(name, os.O_CREAT, dir_fd=handle))
    errors = upload_errors("deep", "deep")
    os.unlink(name, dir_fd=handle)
    assert errors == f"Failed: [Errno 36] File name too long: '{deep / name}'\n", errors


def drawn_names(server):
    """The command refuses just the names that the store does, each on a printable line that shows its path."""
    rng, tea = random.Random(1), server.put_content(b"tea")
    pieces = [b"a", b"Z", b"1", b":", b"._", b" ", b"\\", b"\n", b"\x7f", b"\xff", b"\xed\xa0\x80", b"_/"]
    pieces += [character.encode() for character in "é\x85\u202e😀"]
    starts = [b"%c:" % byte for byte in range(1, 256) if byte != ord("/")]
    starts += [b"".join(rng.choices(pieces, k=rng.randint(1, 4))) for _ in range(300)]

    # Each name ends in its own number, and goes in one of two folders, by what the store says of it.
    refused = []
    for number, start in enumerate(starts):
        name = b"%s#%d" % (start, number)
        manifest = {"files": [{"path": os.fsdecode(name), "sha256": tea}]}
        is_accepted = server.open("PUT", "/setups/probe", manifest, status=None).status == 200
        add_file("accepted" if is_accepted else "refused", name)
        if not is_accepted:
            refused.append(number)

    assert upload_errors("accepted", "accepted") == ""
    lines = upload_errors("refused", "refused").split("\n")[:-1]
    assert all(line.isprintable() and line.startswith("refused/") for line in lines), lines[0]
    assert sorted(int(re.search(r"#(\d+): ", line)[1]) for line in lines) == refused


run_scenes(refused_names, drawn_names)
