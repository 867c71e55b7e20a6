#!/usr/bin/env python3
"""Uploads a folder as a setup, sending only the contents that the store lacks.

    TOKEN=... scripts/upload.py URL SETUP FOLDER

A file is marked as executable if its owner may execute it.
"""
import hashlib
import json
import os
import re
import stat
import sys
import urllib.error
import urllib.parse
import urllib.request
from concurrent.futures import ThreadPoolExecutor
from pathlib import Path


def put(url, body, content_type):
    """Returns the reply's status and body."""
    headers = {"Authorization": "Bearer " + os.environ["TOKEN"], "Content-Type": content_type}
    try:
        with urllib.request.urlopen(urllib.request.Request(url, body, headers, method="PUT")) as reply:
            return reply.status, reply.read().decode()
    except urllib.error.HTTPError as refusal:
        return refusal.code, refusal.read().decode()


def shown(path):
    """Escapes whatever can't be printed, including bytes that aren't UTF-8."""
    text = os.fsencode(path).decode(errors="backslashreplace")
    return "".join(character if character.isprintable() else ascii(character)[1:-1] for character in text)


def fault_in(path):
    """Says why the store would refuse a file's path, if it would. Its rule is in src/file_sets.stet."""
    if re.search(r"[\ud800-\udfff]", path):  # Python decodes a byte that isn't UTF-8 as one of these.
        return "a name has to be UTF-8, and this one isn't"
    if re.search(r"[\x00-\x1f\x7f]", path):
        return "a name can't have a control character"
    if "\\" in path:
        return "a name can't have a backslash"
    if re.match("[A-Za-z]:", path):
        return "a path can't begin with a drive, such as C:"
    if len(path.encode()) > 4_096:
        return "a path can't be longer than 4,096 bytes"
    return None


def files_in(folder):
    for path in folder.iterdir():
        if path.is_symlink() or not (path.is_dir() or path.is_file()):
            sys.exit(f"{shown(path)}: a setup can only have plain files")
        yield from files_in(path) if path.is_dir() else [path]


def hash_of(path):
    digest = hashlib.sha256()
    with path.open("rb") as file:
        while chunk := file.read(1 << 20):
            digest.update(chunk)
    return digest.hexdigest()


def entry_for(path, name, sha256):
    entry = {"path": name, "sha256": sha256}
    if path.stat().st_mode & stat.S_IXUSR:
        entry["executable"] = True  # A false is left out, as it would use up the request's 64 MiB.
    return entry


def main(url, setup, folder):
    names = {path: path.relative_to(folder).as_posix() for path in files_in(Path(folder))}
    if faults := [f"{shown(path)}: {fault}" for path, name in names.items() if (fault := fault_in(name))]:
        sys.exit("\n".join(sorted(faults)))

    hashes = {path: hash_of(path) for path in names}
    paths = {sha256: path for path, sha256 in hashes.items()}
    files = [entry_for(path, names[path], sha256) for path, sha256 in hashes.items()]
    manifest = json.dumps({"files": files}).encode()
    setup_url = f"{url}/setups/{urllib.parse.quote(setup, safe='')}"

    def send_content(sha256):
        with paths[sha256].open("rb") as file:
            status, reply = put(f"{url}/contents/{sha256}", file, "application/octet-stream")
        if status != 204:
            sys.exit(f"{shown(paths[sha256])}: {status} {reply}")

    status, reply = put(setup_url, manifest, "application/json")
    if status == 409 and "missing" in json.loads(reply):
        with ThreadPoolExecutor(8) as pool:
            list(pool.map(send_content, json.loads(reply)["missing"]))
        status, reply = put(setup_url, manifest, "application/json")
    if status != 200:
        sys.exit(f"{status} {reply}")
    print(reply)


if __name__ == "__main__":
    if len(sys.argv) != 4 or "TOKEN" not in os.environ:
        sys.exit(__doc__)
    try:
        main(sys.argv[1].rstrip("/"), *sys.argv[2:])
    except OSError as reason:  # On Linux, a path that's too long for a setup is too long to look at.
        sys.exit(f"Failed: {reason}")
