#!/usr/bin/env python3
"""Fills a folder with some setups' layers, downloading only the contents that it lacks.

    TOKEN=... scripts/top_up.py URL FOLDER SETUP... [--prune]

--prune then removes the archives that those setups don't need. Without it, visit.json goes on
listing the setups of earlier runs too.
"""
import errno
import hashlib
import http.client
import itertools
import json
import os
import re
import shutil
import sys
import urllib.error
import urllib.request
from contextlib import ExitStack, contextmanager, suppress
from pathlib import Path
from typing import NamedTuple

HASH = re.compile("[0-9a-f]{64}")
ARCHIVE_NAME = re.compile(HASH.pattern + r"\.tar")
VISIT = "visit.json"
MAX_SKIPPED = 100_000  # A top-up's request has room for this many, however many layers it lists.

# The working files.
ARRIVED = ".top-up.arrived"  # Each downloaded content after its header, with no padding.
ARRIVED_NAME = re.compile(re.escape(ARRIVED) + r"(\.[0-9]+)?")  # Any further ones are numbered.
BEGUN = ".top-up.begun"  # Only left by older copies of this command.
PARTIAL = ".top-up.partial"  # The file that's being saved.
LOCK = ".top-up.lock"  # Only on Windows, which can't lock a folder.


class Failure(Exception):
    pass


class File(NamedTuple):
    """One of a layer's files."""

    path: bytes
    sha256: str
    size: int
    executable: bool

    def listing_line(self):
        """A layer's id is the hash of these lines."""
        return b"%s %s%s\n" % (self.sha256.encode(), b"*" if self.executable else b" ", self.path)


@contextmanager
def writing(path, mode, shown_as=None):
    """Opens a file, and adds its name to an error that has none, such as a failed write's."""
    try:
        with path.open(mode) as file:
            yield file
    except OSError as reason:
        reason.filename = reason.filename or str(shown_as or path)
        raise


# The archive format. These have to be the very bytes that src/archive.stet writes.

BLOCK = 512
END_MARKER = bytes(2 * BLOCK)
MAX_PLAIN_PATH, MAX_PLAIN_SIZE = 100, (1 << 33) - 1
PLAIN_MODE, EXECUTABLE_MODE = 0o644, 0o755


def padding(size):
    return bytes(-size % BLOCK)


def header_for(path, size, executable=False):
    mode = EXECUTABLE_MODE if executable else PLAIN_MODE
    if len(path) <= MAX_PLAIN_PATH and path.isascii() and size <= MAX_PLAIN_SIZE:
        return plain_header(path, mode, size, b"0")
    records = pax_record(b"path", path) + pax_record(b"size", b"%d" % size)
    short_path = path[:MAX_PLAIN_PATH].decode(errors="ignore").encode()  # Only whole characters.
    return (
        plain_header(b"PaxHeader", PLAIN_MODE, len(records), b"x")
        + records
        + padding(len(records))
        + plain_header(short_path, mode, min(size, MAX_PLAIN_SIZE), b"0")
    )


def pax_record(key, value):
    rest = b" %s=%s\n" % (key, value)
    length = len(rest)
    while len(str(length)) + len(rest) > length:
        length += 1
    return b"%d%s" % (length, rest)


def plain_header(name, mode, size, kind):
    before = name.ljust(100, b"\0") + b"%07o\0%07o\0%07o\0%011o\0%011o\0" % (mode, 0, 0, size, 0)
    after = kind + bytes(100) + b"ustar\0" + b"00"
    checksum = sum(before + b" " * 8 + after)
    return (before + b"%06o\0 " % checksum + after).ljust(BLOCK, b"\0")


def read_exactly(stream, size):
    try:
        data = stream.read(size)
    except OSError as reason:
        raise Failure(f"it can't be read: {reason}")  # So that `writing` doesn't blame its own file.
    if len(data) < size:
        raise Failure("it's cut short")
    return data


def expect(stream, data):
    if read_exactly(stream, len(data)) != data:
        raise Failure("its padding is wrong")


class Header(NamedTuple):
    raw: bytes  # All of it, as it was read.
    path: bytes
    size: int


def skim_header(stream):
    """Returns the next Header, or None at the end marker. It's fast, but misses most damage."""
    raw = read_exactly(stream, BLOCK)
    if raw == END_MARKER[:BLOCK]:
        expect(stream, END_MARKER[BLOCK:])
        return None
    if not re.fullmatch(rb"[0-7]{11}", raw[124:135]):
        raise Failure("a header is wrong")
    path, size = raw[:100].rstrip(b"\0"), int(raw[124:135], 8)

    # Damage could give any size here, and real records are shorter than 16 blocks.
    if raw[156:157] == b"x" and size < 16 * BLOCK:
        raw += read_exactly(stream, size + len(padding(size)) + BLOCK)
        if records := re.match(rb"\d+ path=(.*)\n\d+ size=(\d{1,13})\n", raw[BLOCK:]):
            path, size = records[1], int(records[2])
    return Header(raw, path, size)


def check_header(header):
    """Fails unless every byte of it is right. Returns whether its file is executable."""
    raw, path, size = header
    executable = raw[-BLOCK:][100:107] == b"%07o" % EXECUTABLE_MODE  # The file's own block is the last.

    # With a line break in its path, one file could pass for two in a layer's listing.
    if raw != header_for(path, size, executable) or b"\n" in path:
        raise Failure("a header is wrong")
    return executable


def read_content(stream, size, write=None):
    """Returns the hash of the next `size` bytes, and passes them to `write` in chunks."""
    digest = hashlib.sha256()
    while size:
        chunk = read_exactly(stream, min(size, 1 << 20))
        digest.update(chunk)
        if write:
            write(chunk)
        size -= len(chunk)
    return digest.hexdigest()


class Store:
    def __init__(self, url, token):
        self.url, self.token = url.rstrip("/"), token
        self.known_files = {}
        self.top_up_bytes = 0  # How many have been downloaded.

    def open(self, route, body=None):
        headers = {"Authorization": "Bearer " + self.token}
        if body is not None:
            body = json.dumps(body, separators=(",", ":")).encode()
            headers["Content-Type"] = "application/json"
        return urllib.request.urlopen(urllib.request.Request(self.url + route, body, headers), timeout=300)

    def visit(self, setups, held):
        with self.open("/visits", {"setups": setups, "held": sorted(held), "top_up": True}) as reply:
            return json.load(reply)

    def files_of(self, layer):
        with self.open(f"/layers/{layer}") as reply:
            files = [
                File(file["path"].encode(), file["sha256"], file["size"], file.get("executable", False))
                for file in json.load(reply)["files"]
            ]
        if hashlib.sha256(b"".join(map(File.listing_line, files))).hexdigest() != layer:
            raise Failure(f"the store's list of files for layer {layer} doesn't match that id")

        # Layers can have most of their files in common, so memory keeps one copy of each.
        return [self.known_files.setdefault(file, file) for file in files]


class TopUp:
    """A reply that counts the bytes that are read from it."""

    def __init__(self, store, reply):
        self.store, self.reply = store, reply

    def read(self, size):
        data = self.reply.read(size)
        self.store.top_up_bytes += len(data)
        return data


class Folder:
    def __init__(self, path):
        self.path = path
        self.places = {}  # For each content that has been checked, the file that has it and its offset.
        names = itertools.chain([ARRIVED], (f"{ARRIVED}.{number}" for number in itertools.count(1)))
        self.new_arrivals = (path / name for name in names if not (path / name).exists())

    def lock(self):
        """Keeps other runs out of the working files until this process ends, however it does."""
        try:
            if os.name == "nt":
                import msvcrt

                handle = os.open(self.path / LOCK, os.O_RDWR | os.O_CREAT | os.O_TEMPORARY)
                msvcrt.locking(handle, msvcrt.LK_NBLCK, 1)
            else:
                import fcntl

                fcntl.flock(os.open(self.path, os.O_RDONLY), fcntl.LOCK_EX | fcntl.LOCK_NB)
        except OSError as reason:
            raise Failure(f"can't lock {self.path}, so another run may be using it: {reason}")

    def archive(self, layer):
        return self.path / f"{layer}.tar"

    def layers(self):
        return {file.stem for file in self.path.iterdir() if ARCHIVE_NAME.fullmatch(file.name) and file.is_file()}

    def listed_setups(self):
        """Returns the setups in visit.json by name, or none if it can't be understood."""
        with suppress(OSError, ValueError, KeyError, TypeError, RecursionError):
            setups = json.loads((self.path / VISIT).read_bytes())["setups"]
            if all(map(is_setup, setups)):
                return {setup["name"]: setup for setup in setups}
        return {}

    def arrivals(self):
        return [file for file in self.path.iterdir() if ARRIVED_NAME.fullmatch(file.name)]

    def working_files(self):
        return self.arrivals() + list(self.path.glob(BEGUN))

    def check(self, layer, archive):
        """Fails unless every byte of the archive is right, which its id is enough to tell. Returns its places."""
        listing, places = hashlib.sha256(), {}
        with archive.open("rb") as stream:
            while header := skim_header(stream):
                executable, offset = check_header(header), stream.tell()
                file = File(header.path, read_content(stream, header.size), header.size, executable)
                expect(stream, padding(file.size))
                listing.update(file.listing_line())
                places[file.sha256] = archive, offset
            if stream.read(1):
                raise Failure("it goes on past its end")
        if listing.hexdigest() != layer:
            raise Failure("its files don't match its id")
        return places

    def recover(self, arrived, lacking):
        """Finds those of `lacking` that are whole in an earlier run's file, and drops a content that's cut short."""
        length, end = arrived.stat().st_size, 0
        with writing(arrived, "r+b") as file:
            # There may be far more here than this run needs, so it checks only the contents that it'll use.
            with suppress(Failure):
                while (header := skim_header(file)) and file.tell() + header.size <= length:
                    sha256, size, offset = header.path.decode("latin-1"), header.size, file.tell()
                    if sha256 in lacking and read_content(file, size) == sha256:
                        self.places[sha256] = arrived, offset
                    end = file.seek(offset + size)
            file.truncate(end)
        if not end:
            arrived.unlink()

    def receive(self, top_up, contents, max_size):
        """Keeps a top-up in new files of up to `max_size`. It has to have just these hashes and sizes."""
        with ExitStack() as open_file:
            file = None
            for sha256, size in contents:
                expected = header_for(sha256.encode(), size)
                if read_exactly(top_up, len(expected)) != expected:
                    raise Failure(f"it lacks the content {sha256}")
                if not file or file.tell() + len(expected) + size > max_size:
                    open_file.close()
                    arrived = next(self.new_arrivals)
                    file = open_file.enter_context(writing(arrived, "xb"))
                file.write(expected)
                offset = file.tell()
                if read_content(top_up, size, file.write) != sha256:
                    raise Failure(f"the content {sha256} arrived damaged")
                file.flush()  # So that it outlasts a kill.
                self.places[sha256] = arrived, offset
                expect(top_up, padding(size))
        if extra := skim_header(top_up):
            check_header(extra)
            raise Failure("it has a content that wasn't asked for")

    @contextmanager
    def saving(self, target):
        """Gives a file to write, which gets the target's name only once all of it is on the disk."""
        partial = self.path / PARTIAL
        try:
            with writing(partial, "wb", shown_as=target) as file:
                yield file
                file.flush()
                os.fsync(file.fileno())
            partial.replace(target)
        finally:
            partial.unlink(missing_ok=True)

    def rebuild(self, layer, files, length):
        with self.saving(self.archive(layer)) as archive:
            for file in files:
                archive.write(header_for(file.path, file.size, file.executable))
                source, offset = self.places[file.sha256]
                with source.open("rb") as stream:
                    stream.seek(offset)
                    if read_content(stream, file.size, archive.write) != file.sha256:
                        raise Failure(f"{source} changed while it was in use")
                archive.write(padding(file.size))
            archive.write(END_MARKER)
            if archive.tell() != length:
                raise Failure(f"layer {layer} isn't the size that the store gave")

    def make_room(self, sizes):
        """Removes the working files and some layers' damaged archives, if layers of these sizes will then fit."""
        waste = self.working_files() + [file for file in map(self.archive, sizes) if file.is_file()]
        if shutil.disk_usage(self.path).free + sum(file.stat().st_size for file in waste) < sum(sizes.values()):
            return False
        for file in waste:
            file.unlink()
        return True


def is_setup(entry):
    name, version, layers = entry["name"], entry["version"], entry["layers"]
    return isinstance(name, str) and isinstance(layers, list) and all(map(HASH.fullmatch, [version, *layers]))


def needed_by(visit):
    return {layer for setup in visit["setups"] for layer in setup["layers"]}


def plan_visit(store, folder, setups):
    """Returns a visit that relies only on archives that have been checked, and the layers found damaged."""
    present = folder.layers()
    held, sound = set(present), set()
    while True:
        visit, damaged = store.visit(setups, held), set()
        for layer in sorted((needed_by(visit) | set(visit["sources"])) & (held - sound)):
            try:
                folder.places.update(folder.check(layer, folder.archive(layer)))
                sound.add(layer)
            except (Failure, OSError) as reason:
                print(f"{folder.archive(layer)} is damaged, so it counts as not held: {reason}", file=sys.stderr)
                damaged.add(layer)
        if not damaged:
            return visit, present - held

        # Without those there may be more to fetch, and so other sources to check.
        held -= damaged


def requests_for(lacking, arrived):
    """Yields the fields of each request for what's lacking and hasn't arrived, and the hashes that it'll get.

    There's at most one, unless more than MAX_SKIPPED arrived contents lie past a missing one.
    """
    fields, missing = {}, []
    for sha256 in sorted(lacking):
        if sha256 not in arrived:
            missing.append(sha256)
        elif not missing:
            fields = {"after": sha256}
        elif len(fields.setdefault("skip", [])) < MAX_SKIPPED:
            fields["skip"].append(sha256)
        else:
            yield {**fields, "through": missing[-1]}, missing
            fields, missing = {"after": sha256}, []
    if missing:
        yield fields, missing


def download(store, folder, files, visit):
    """Gets the contents that the folder lacks for these layers' files."""
    needed = itertools.chain.from_iterable(files.values())
    lacking = {file.sha256: file.size for file in needed if file.sha256 not in folder.places}
    for arrived in folder.arrivals():
        folder.recover(arrived, lacking)

    # The disk may limit a file's size. Each archive has to fit, and is larger than any of its contents.
    max_size = max((layer["bytes"] for layer in visit["fetch"]), default=0)
    for fields, missing in requests_for(lacking, folder.places):
        with store.open("/top-ups", {"layers": list(files), "held": visit["sources"], **fields}) as reply:
            try:
                folder.receive(TopUp(store, reply), ((sha256, lacking[sha256]) for sha256 in missing), max_size)
            except Failure as reason:
                raise Failure(f"the top-up stopped after {store.top_up_bytes} bytes: {reason}")


def download_whole(store, folder, layer, length):
    with store.open(f"/layers/{layer}/tar") as reply, folder.saving(folder.archive(layer)) as file:
        try:
            read_content(reply, length, file.write)
            file.flush()
            folder.check(layer, folder.path / PARTIAL)
        except Failure as reason:
            raise Failure(f"the download of layer {layer} went wrong: {reason}")


def fetch(store, folder, visit):
    """Gives the folder each archive in the visit's `fetch`, and leaves no working file."""
    left = {layer["id"]: layer["bytes"] for layer in visit["fetch"]}
    files = {layer: store.files_of(layer) for layer in left}
    (folder.path / PARTIAL).unlink(missing_ok=True)  # One that a killed run left would only take up room.
    try:
        download(store, folder, files, visit)
        for layer in files:
            folder.rebuild(layer, files[layer], left[layer])
            del left[layer]
    except OSError as reason:
        if reason.errno != errno.ENOSPC or not folder.make_room(left):
            raise
        print(f"The disk is full, so {sum(left.values())} bytes come as whole layers instead.", file=sys.stderr)
        for layer, length in left.items():
            download_whole(store, folder, layer, length)
    for file in folder.working_files():
        file.unlink()


def earlier_setups(folder, visit, damaged):
    """Returns the other setups in visit.json that can still be unpacked, as far as this run knows."""
    names = {setup["name"] for setup in visit["setups"]}
    usable = folder.layers() - (damaged - needed_by(visit))
    listed = folder.listed_setups().values()
    return [setup for setup in listed if setup["name"] not in names and usable.issuperset(setup["layers"])]


def main(url, path, *setups, prune):
    store, folder = Store(url, os.environ["TOKEN"]), Folder(Path(path))
    folder.path.mkdir(parents=True, exist_ok=True)
    folder.lock()
    visit, damaged = plan_visit(store, folder, setups)
    fetch(store, folder, visit)
    listed = visit["setups"] + ([] if prune else earlier_setups(folder, visit, damaged))
    with folder.saving(folder.path / VISIT) as file:
        file.write(json.dumps({**visit, "setups": listed}, separators=(",", ":")).encode())
    if prune:
        for layer in folder.layers() - needed_by(visit):
            folder.archive(layer).unlink()
    print(f"Downloaded {store.top_up_bytes} bytes of top-up.")


def run():
    words = [word for word in sys.argv[1:] if word != "--prune"]
    if len(words) < 3 or "TOKEN" not in os.environ:
        sys.exit(__doc__)
    try:
        main(*words, prune="--prune" in sys.argv)
    except urllib.error.HTTPError as refusal:
        sys.exit(f"{refusal.code} {refusal.read().decode(errors='replace')}")
    except (Failure, OSError, ValueError, http.client.HTTPException) as reason:
        sys.exit(f"Failed: {reason}")


if __name__ == "__main__":
    run()
