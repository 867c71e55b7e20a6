#!/usr/bin/env python3
"""Fills a folder with some setups' layers, downloading only the contents that it lacks.

    TOKEN=... scripts/top_up.py URL FOLDER SETUP... [--prune]

--prune then removes the archives that those setups don't need. Without it, visit.json goes on
listing the setups of earlier runs too.
"""
import errno
import hashlib
import http.client
import itertools
import json
import os
import re
import shutil
import sys
import urllib.error
import urllib.request
from contextlib import ExitStack, contextmanager, suppress
from pathlib import Path
from typing import NamedTuple

HASH = re.compile("[0-9a-f]{64}")
ARCHIVE_NAME = re.compile(HASH.pattern + r"\.tar")
VISIT = "visit.json"
MAX_SKIPPED = 100_000  # A top-up's request has room for this many, however many layers it lists.

# The working files.
ARRIVED = ".top-up.arrived"  # Each downloaded content after its header, with no padding.
ARRIVED_NAME = re.compile(re.escape(ARRIVED) + r"(\.[0-9]+)?")  # Any further ones are numbered.
BEGUN = ".top-up.begun"  # Only left by older copies of this command, and never read.
PARTIAL = ".top-up.partial"  # The file that's being saved.
LOCK = ".top-up.lock"  # Only on Windows, which can't lock a folder.


class Failure(Exception):
    pass


class File(NamedTuple):
    """One of a layer's files."""

    path: bytes
    sha256: str
    size: int
    executable: bool

    def listing_line(self):
        """A layer's id is the hash of these lines."""
        return b"%s %s%s\n" % (self.sha256.encode(), b"*" if self.executable else b" ", self.path)


class Place(NamedTuple):
    """Where the folder has a content whose hash has been checked."""

    path: Path
    offset: int


# Writing in the folder.


def lock(folder):
    """Keeps other runs out of the working files until this process ends, however it does."""
    try:
        if os.name == "nt":
            import msvcrt

            handle = os.open(folder / LOCK, os.O_RDWR | os.O_CREAT | os.O_TEMPORARY)
            msvcrt.locking(handle, msvcrt.LK_NBLCK, 1)
        else:
            import fcntl

            fcntl.flock(os.open(folder, os.O_RDONLY), fcntl.LOCK_EX | fcntl.LOCK_NB)
    except OSError as reason:
        raise Failure(f"can't lock {folder}, so another run may be using it: {reason}")


@contextmanager
def writing(path, mode, shown_as=None):
    """Opens a file, and adds its name to an error that has none, such as a failed write's."""
    try:
        with path.open(mode) as stream:
            yield stream
    except OSError as reason:
        reason.filename = reason.filename or str(shown_as or path)
        raise


@contextmanager
def saving(target):
    """Gives a file to write, which gets the target's name only once all of it is on the disk."""
    partial = target.with_name(PARTIAL)
    try:
        with writing(partial, "wb", shown_as=target) as stream:
            yield stream
            stream.flush()
            os.fsync(stream.fileno())
        partial.replace(target)
    finally:
        partial.unlink(missing_ok=True)


# The archive format. These have to be the very bytes that src/archive.stet writes.

BLOCK = 512
END_MARKER = bytes(2 * BLOCK)
MAX_PLAIN_PATH, MAX_PLAIN_SIZE = 100, (1 << 33) - 1
PLAIN_MODE, EXECUTABLE_MODE = b"0000644", b"0000755"
ROOT, EPOCH = b"0" * 7, b"0" * 11  # Every file's owner and time.
MAGIC = b"ustar\0" + b"00"
SIZE_FIELD = re.compile(rb"[0-7]{11}")


def padding(size):
    return bytes(-size % BLOCK)


def header_for(path, size, executable=False):
    mode = EXECUTABLE_MODE if executable else PLAIN_MODE
    if len(path) <= MAX_PLAIN_PATH and path.isascii() and size <= MAX_PLAIN_SIZE:
        return plain_header(path, mode, size, b"0")
    records = pax_record(b"path", path) + pax_record(b"size", b"%d" % size)
    short_path = path[:MAX_PLAIN_PATH].decode(errors="ignore").encode()  # Only whole characters.
    return (
        plain_header(b"PaxHeader", PLAIN_MODE, len(records), b"x")
        + records
        + padding(len(records))
        + plain_header(short_path, mode, min(size, MAX_PLAIN_SIZE), b"0")
    )


def pax_record(key, value):
    rest = b" %s=%s\n" % (key, value)
    length = len(rest)
    while len(str(length)) + len(rest) > length:
        length += 1
    return b"%d%s" % (length, rest)


def plain_header(name, mode, size, kind):
    numbers = b"%s\0%s\0%s\0%011o\0%s\0" % (mode, ROOT, ROOT, size, EPOCH)
    checksum = sum(name + numbers + b" " * 8 + kind + MAGIC)  # It's taken with spaces in its own place.
    return (name.ljust(100, b"\0") + numbers + b"%06o\0 " % checksum + kind + bytes(100) + MAGIC).ljust(BLOCK, b"\0")


def read_exactly(stream, size):
    try:
        data = stream.read(size)
    except OSError as reason:
        raise Failure(f"it can't be read: {reason}")  # So that `writing` doesn't blame its own file.
    if len(data) < size:
        raise Failure("it's cut short")
    return data


def expect(stream, data):
    if read_exactly(stream, len(data)) != data:
        raise Failure("its padding is wrong")


class Header(NamedTuple):
    raw: bytes  # All of it, as it was read.
    path: bytes
    size: int


def skim_header(stream):
    """Returns the next Header, or None at the end marker. It's fast, but misses most damage."""
    raw = read_exactly(stream, BLOCK)
    if raw == END_MARKER[:BLOCK]:
        expect(stream, END_MARKER[BLOCK:])
        return None
    if not SIZE_FIELD.fullmatch(raw[124:135]):
        raise Failure("a header is wrong")
    path, size = raw[:100].rstrip(b"\0"), int(raw[124:135], 8)

    # Damage could give any size here, and real records are shorter than 16 blocks.
    if raw[156:157] == b"x" and size < 16 * BLOCK:
        raw += read_exactly(stream, size + len(padding(size)) + BLOCK)
        if records := re.match(rb"\d+ path=(.*)\n\d+ size=(\d{1,13})\n", raw[BLOCK:]):
            path, size = records[1], int(records[2])
    return Header(raw, path, size)


def check_header(header):
    """Fails unless every byte of it is right. Returns whether its file is executable."""
    raw, path, size = header
    executable = raw[-BLOCK:][100:107] == EXECUTABLE_MODE  # The file's own block is the last.

    # With a line break in its path, one file could pass for two in a layer's listing.
    if raw != header_for(path, size, executable) or b"\n" in path:
        raise Failure("a header is wrong")
    return executable


def read_content(stream, size, write=None):
    """Returns the hash of the next `size` bytes, and passes them to `write` in chunks."""
    digest = hashlib.sha256()
    while size:
        chunk = read_exactly(stream, min(size, 1 << 20))
        digest.update(chunk)
        if write:
            write(chunk)
        size -= len(chunk)
    return digest.hexdigest()


def check_archive(path, layer):
    """Fails unless every byte of it is right, which the layer's id is enough to tell. Returns its contents' places."""
    listing, places = hashlib.sha256(), {}
    with path.open("rb") as stream:
        while header := skim_header(stream):
            executable, offset = check_header(header), stream.tell()
            file = File(header.path, read_content(stream, header.size), header.size, executable)
            expect(stream, padding(file.size))
            listing.update(file.listing_line())
            places[file.sha256] = Place(path, offset)
        if stream.read(1):
            raise Failure("it goes on past its end")
    if listing.hexdigest() != layer:
        raise Failure("its files don't match its id")
    return places


def write_archive(archive, files, places):
    """Copies each file's content from its place, and checks its hash again on the way."""
    for file in files:
        archive.write(header_for(file.path, file.size, file.executable))
        source, offset = places[file.sha256]
        with source.open("rb") as stream:
            stream.seek(offset)
            if read_content(stream, file.size, archive.write) != file.sha256:
                raise Failure(f"{source} changed while it was in use")
        archive.write(padding(file.size))
    archive.write(END_MARKER)


# The store, and the two kinds of file that the folder keeps contents in.


class Store:
    def __init__(self, url, token):
        self.url, self.token = url.rstrip("/"), token
        self.known_files = {}
        self.top_up_bytes = 0  # How many have been downloaded.

    def open(self, route, body=None):
        headers = {"Authorization": "Bearer " + self.token}
        if body is not None:
            body = json.dumps(body, separators=(",", ":")).encode()
            headers["Content-Type"] = "application/json"
        return urllib.request.urlopen(urllib.request.Request(self.url + route, body, headers), timeout=300)

    def visit(self, setups, held):
        with self.open("/visits", {"setups": setups, "held": sorted(held), "top_up": True}) as reply:
            return json.load(reply)

    def files_of(self, layer):
        with self.open(f"/layers/{layer}") as reply:
            files = [
                File(file["path"].encode(), file["sha256"], file["size"], file.get("executable", False))
                for file in json.load(reply)["files"]
            ]
        if hashlib.sha256(b"".join(map(File.listing_line, files))).hexdigest() != layer:
            raise Failure(f"the store's list of files for layer {layer} doesn't match that id")

        # Layers can have most of their files in common, so memory keeps one copy of each.
        return [self.known_files.setdefault(file, file) for file in files]


class TopUp:
    """A reply that counts the bytes that are read from it."""

    def __init__(self, store, reply):
        self.store, self.reply = store, reply

    def read(self, size):
        data = self.reply.read(size)
        self.store.top_up_bytes += len(data)
        return data


class Archives:
    """The layers in the folder, and what this run knows of them."""

    def __init__(self, folder):
        self.folder = folder
        self.sound, self.damaged = set(), set()  # A layer that hasn't been checked is in neither.
        self.places = {}  # For the contents of the archives that passed a check.

    def path_of(self, layer):
        return self.folder / f"{layer}.tar"

    def layers(self):
        return {path.stem for path in self.folder.iterdir() if ARCHIVE_NAME.fullmatch(path.name) and path.is_file()}

    def check(self, layer):
        try:
            self.places.update(check_archive(self.path_of(layer), layer))
            self.sound.add(layer)
        except (Failure, OSError) as reason:
            print(f"{self.path_of(layer)} is damaged, so it counts as not held: {reason}", file=sys.stderr)
            self.damaged.add(layer)

    @contextmanager
    def saving(self, layer):
        """Gives a file to write the layer's archive in. The caller has to fail unless what it wrote is right."""
        with saving(self.path_of(layer)) as stream:
            yield stream
        self.sound.add(layer)
        self.damaged.discard(layer)

    def prune(self, needed):
        for layer in self.layers() - needed:
            self.path_of(layer).unlink()


class WorkingFiles:
    """The contents that have arrived in top-ups, which are kept until a run has all of its archives."""

    def __init__(self, folder):
        self.folder = folder
        self.places = {}  # For the contents here that this run needs.
        names = itertools.chain([ARRIVED], (f"{ARRIVED}.{number}" for number in itertools.count(1)))
        self.unused_paths = (folder / name for name in names if not (folder / name).exists())

    def paths(self):
        """These include BEGUN if an older copy of this command left one, so that it's removed with the rest."""
        return [path for path in self.folder.iterdir() if ARRIVED_NAME.fullmatch(path.name) or path.name == BEGUN]

    def recover(self, needed):
        """Finds those of these contents that earlier runs got whole."""
        for path in self.paths():
            if path.name != BEGUN:
                self.recover_from(path, needed)

    def recover_from(self, path, needed):
        """Also drops a last content that's cut short, and removes the file if that leaves nothing."""
        length, end = path.stat().st_size, 0
        with writing(path, "r+b") as stream:
            # There may be far more here than this run needs, so it checks only the contents that it'll use.
            with suppress(Failure):
                while (header := skim_header(stream)) and (offset := stream.tell()) + header.size <= length:
                    sha256 = header.path.decode("latin-1")
                    if sha256 in needed and read_content(stream, header.size) == sha256:
                        self.places[sha256] = Place(path, offset)
                    end = stream.seek(offset + header.size)
            stream.truncate(end)
        if not end:
            path.unlink()

    def receive(self, top_up, contents, max_size):
        """Keeps a top-up in new files of up to `max_size`. It has to have just these hashes and sizes."""
        with ExitStack() as open_file:
            stream = None
            for sha256, size in contents:
                expected = header_for(sha256.encode(), size)
                if read_exactly(top_up, len(expected)) != expected:
                    raise Failure(f"it lacks the content {sha256}")
                if not stream or stream.tell() + len(expected) + size > max_size:
                    open_file.close()
                    path = next(self.unused_paths)
                    stream = open_file.enter_context(writing(path, "xb"))
                stream.write(expected)
                offset = stream.tell()
                if read_content(top_up, size, stream.write) != sha256:
                    raise Failure(f"the content {sha256} arrived damaged")
                stream.flush()  # So that it outlasts a kill.
                self.places[sha256] = Place(path, offset)
                expect(top_up, padding(size))
        if extra := skim_header(top_up):
            check_header(extra)
            raise Failure("it has a content that wasn't asked for")


# The steps of a run: plan the visit, fetch its layers in one of two ways, and save visit.json.


def needed_by(visit):
    return {layer for setup in visit["setups"] for layer in setup["layers"]}


def plan_visit(store, archives, setups):
    """Returns a visit that relies only on archives that have been checked."""
    held = archives.layers()
    while True:
        visit = store.visit(setups, held)
        for layer in sorted((needed_by(visit) | set(visit["sources"])) & (held - archives.sound)):
            archives.check(layer)
        if held.isdisjoint(archives.damaged):
            return visit

        # Without those there may be more to fetch, and so other sources to check.
        held -= archives.damaged


def requests_for(needed, arrived):
    """Yields the fields of each request for the needed contents that haven't arrived, and the hashes that it'll get.

    There's at most one, unless more than MAX_SKIPPED arrived contents lie past a missing one.
    """
    fields, missing = {}, []
    for sha256 in sorted(needed):
        if sha256 not in arrived:
            missing.append(sha256)
        elif not missing:
            fields = {"after": sha256}
        elif len(fields.setdefault("skip", [])) < MAX_SKIPPED:
            fields["skip"].append(sha256)
        else:
            yield {**fields, "through": missing[-1]}, missing
            fields, missing = {"after": sha256}, []
    if missing:
        yield fields, missing


def download_contents(store, working, visit, needed):
    """Sees that the working files have each needed content. `needed` gives each one's size by its hash."""
    working.recover(needed)

    # The disk may limit a file's size. Each archive has to fit, and is larger than any of its contents.
    max_size = max((layer["bytes"] for layer in visit["fetch"]), default=0)
    layers = [layer["id"] for layer in visit["fetch"]]
    for fields, missing in requests_for(needed, working.places):
        with store.open("/top-ups", {"layers": layers, "held": visit["sources"], **fields}) as reply:
            try:
                working.receive(TopUp(store, reply), ((sha256, needed[sha256]) for sha256 in missing), max_size)
            except Failure as reason:
                raise Failure(f"the top-up stopped after {store.top_up_bytes} bytes: {reason}")


def layers_to_fetch(archives, visit):
    """Returns the length of each layer in the visit's `fetch` that this run hasn't saved yet."""
    return {layer["id"]: layer["bytes"] for layer in visit["fetch"] if layer["id"] not in archives.sound}


def fetch_by_top_up(store, archives, working, visit):
    """Rebuilds the layers from old archives and a top-up. It downloads least, but needs room for the top-up too."""
    lengths = layers_to_fetch(archives, visit)
    files = {layer: store.files_of(layer) for layer in lengths}
    (archives.folder / PARTIAL).unlink(missing_ok=True)  # One that a killed run left would only take up room.

    all_files = itertools.chain.from_iterable(files.values())
    needed = {file.sha256: file.size for file in all_files if file.sha256 not in archives.places}
    download_contents(store, working, visit, needed)

    places = {**archives.places, **working.places}
    for layer, length in lengths.items():
        with archives.saving(layer) as archive:
            write_archive(archive, files[layer], places)
            if archive.tell() != length:
                raise Failure(f"layer {layer} isn't the size that the store gave")


def waste_in(archives, working, visit):
    """Returns the files that whole layers make useless: the working files, and those layers' damaged archives."""
    to_replace = map(archives.path_of, layers_to_fetch(archives, visit))
    return working.paths() + [path for path in to_replace if path.is_file()]


def whole_layers_fit(archives, working, visit):
    room = shutil.disk_usage(archives.folder).free
    room += sum(path.stat().st_size for path in waste_in(archives, working, visit))
    return room >= sum(layers_to_fetch(archives, visit).values())


def fetch_whole_layers(store, archives, working, visit):
    """Downloads the layers as they are, which needs no more room than their archives."""
    for path in waste_in(archives, working, visit):
        path.unlink()

    lengths = layers_to_fetch(archives, visit)
    print(f"The disk is full, so {sum(lengths.values())} bytes come as whole layers instead.", file=sys.stderr)
    for layer, length in lengths.items():
        with store.open(f"/layers/{layer}/tar") as reply, archives.saving(layer) as archive:
            try:
                read_content(reply, length, archive.write)
                archive.flush()
                check_archive(archives.folder / PARTIAL, layer)
            except Failure as reason:
                raise Failure(f"the download of layer {layer} went wrong: {reason}")


def fetch(store, archives, working, visit):
    """Gives the folder each archive in the visit's `fetch`, and leaves no working file."""
    try:
        fetch_by_top_up(store, archives, working, visit)
    except OSError as reason:
        # If whole layers won't fit either, it fails, and so keeps what has arrived for the next run.
        if reason.errno != errno.ENOSPC or not whole_layers_fit(archives, working, visit):
            raise
        fetch_whole_layers(store, archives, working, visit)
    for path in working.paths():
        path.unlink()


def is_setup(entry):
    name, version, layers = entry["name"], entry["version"], entry["layers"]
    return isinstance(name, str) and isinstance(layers, list) and all(map(HASH.fullmatch, [version, *layers]))


def listed_setups(folder):
    """Returns the setups in visit.json, once for each name, or none if it can't be understood."""
    with suppress(OSError, ValueError, KeyError, TypeError, RecursionError):
        setups = json.loads((folder / VISIT).read_bytes())["setups"]
        if all(map(is_setup, setups)):
            return list({setup["name"]: setup for setup in setups}.values())
    return []


def earlier_setups(archives, visit):
    """Returns the other setups in visit.json that can still be unpacked, as far as this run knows."""
    names = {setup["name"] for setup in visit["setups"]}
    usable = archives.layers() - archives.damaged
    listed = listed_setups(archives.folder)
    return [setup for setup in listed if setup["name"] not in names and usable.issuperset(setup["layers"])]


def save_visit(folder, visit, earlier):
    with saving(folder / VISIT) as stream:
        stream.write(json.dumps({**visit, "setups": visit["setups"] + earlier}, separators=(",", ":")).encode())


def main(url, path, *setups, prune):
    store, folder = Store(url, os.environ["TOKEN"]), Path(path)
    folder.mkdir(parents=True, exist_ok=True)
    lock(folder)
    archives = Archives(folder)
    visit = plan_visit(store, archives, setups)
    fetch(store, archives, WorkingFiles(folder), visit)
    save_visit(folder, visit, [] if prune else earlier_setups(archives, visit))
    if prune:
        archives.prune(needed_by(visit))
    print(f"Downloaded {store.top_up_bytes} bytes of top-up.")


def run():
    words = [word for word in sys.argv[1:] if word != "--prune"]
    if len(words) < 3 or "TOKEN" not in os.environ:
        sys.exit(__doc__)
    try:
        main(*words, prune="--prune" in sys.argv)
    except urllib.error.HTTPError as refusal:
        sys.exit(f"{refusal.code} {refusal.read().decode(errors='replace')}")
    except (Failure, OSError, ValueError, http.client.HTTPException) as reason:
        sys.exit(f"Failed: {reason}")


if __name__ == "__main__":
    run()
