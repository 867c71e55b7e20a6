#!/usr/bin/env python3
"""Takes a technician's folder through random updates, broken runs and damage, and checks every run.

Give it a number to try that many histories.
"""
import random
import re
import sys
import tarfile
from pathlib import Path

sys.dont_write_bytecode = True
from support.command import small_disk, start
from support.folders import flip, is_sound, setups_in, unpacked_files
from support.proxy import Proxy
from support.server import fresh_server

NAMES = ["art", "math", "music"]
MAX_VISIT_SIZE = 6_000


def contents_in(archive):
    with tarfile.open(archive) as opened:
        return [opened.extractfile(file).read() for file in opened]


class History:
    def __init__(self, server, seed):
        self.server, self.rng, self.folder = server, random.Random(seed), Path("bag")
        self.contents = [self.rng.randbytes(self.rng.randint(16, 1_500)) for _ in range(300)]
        self.published = {}  # Each setup's files.
        self.arrived = set()  # The contents that have arrived whole since a run last succeeded.
        self.listed = {}  # For each setup that visit.json should list, its entry and its files.
        self.update(NAMES)

    def some_names(self):
        return self.rng.sample(NAMES, self.rng.randint(1, len(NAMES)))

    def some_files(self, folder):
        return {f"{folder}/{i}": self.rng.choice(self.contents) for i in range(self.rng.randint(5, 25))}

    def archives(self):
        return sorted(self.folder.glob("*.tar"))

    def sound_layers(self):
        return {archive.stem for archive in self.archives() if is_sound(self.server, archive)}

    def update(self, names=None):
        system = self.some_files("os")
        setups = {name: system | self.some_files(name) for name in names or self.some_names()}
        self.server.put_and_publish(**setups)
        self.published |= setups

    def delete_archive(self):
        if archives := self.archives():
            self.rng.choice(archives).unlink()

    def damage_archive(self):
        if archives := self.archives():
            archive = self.rng.choice(archives)
            flip(archive, self.rng.randrange(archive.stat().st_size))

    def damage_arrived_content(self):
        for content in self.rng.sample(sorted(self.arrived), min(3, len(self.arrived))):
            self.arrived.remove(content)
            for file in self.folder.glob(".top-up.*"):
                file.write_bytes(file.read_bytes().replace(content, bytes(len(content))))

    def cut_run(self):
        self.run(cut_at=self.rng.randrange(30_000))

    def cramped_run(self):
        self.run(max_file=self.rng.randint(MAX_VISIT_SIZE, 20_000))

    def tight_run(self):
        self.run(is_tight=True)

    def run(self, cut_at=1 << 60, max_file=None, is_tight=False):
        """Unless `max_file` is given, a file can be only as large as the largest that the run has to leave."""
        names, is_pruning = self.some_names(), self.rng.random() < 0.2
        needed = {content for name in names for content in self.published[name].values()}
        sound = self.sound_layers()
        lacking = needed.difference(self.arrived, *(contents_in(self.folder / f"{layer}.tar") for layer in sound))
        fetch = self.server.visit(names, sound)["fetch"]
        largest = max([MAX_VISIT_SIZE] + [layer["bytes"] for layer in fetch])
        max_file = max_file or largest

        # A tight disk has room for just the archives, and for an old and a new visit.json.
        sizes = {archive.stem: archive.stat().st_size for archive in self.archives()}
        sizes |= {layer["id"]: layer["bytes"] for layer in fetch}
        prelude = small_disk(self.folder, sum(sizes.values()) + 2 * MAX_VISIT_SIZE) if is_tight else None
        with Proxy(cut_at) as proxy:
            words = names + ["--prune"] * is_pruning
            process = start(self.folder, *words, url=proxy.url, max_file=max_file, prelude=prelude)
            _, errors = process.communicate()

        # The store is asked for one top-up at most, which has just the contents that are lacking.
        assert len(proxy.top_ups) == bool(lacking), f"{len(proxy.top_ups)} top-ups"
        sent = [content for top_up in proxy.top_ups for content in top_up]
        assert sorted(sent) == sorted(lacking), f"{len(sent)} contents were sent for {len(lacking)}"

        # A run fails only if it's cut, or if an archive can't fit in a file.
        if proxy.sent > cut_at:
            assert process.returncode == 1 and "cut short" in errors, errors
            self.arrived |= set(whole_within(sent, cut_at))
        elif largest > max_file:
            assert process.returncode == 1 and re.search(r"too large: 'bag/.+'", errors), errors
            kept = b"".join(file.read_bytes() for file in self.folder.glob(".top-up.*"))
            self.arrived |= {content for content in sent if content in kept}
        else:
            assert process.returncode == 0, errors
            self.arrived = set()
            self.finish(names, is_pruning, errors)
        self.check_listed()

    def finish(self, names, is_pruning, errors):
        visit, sound = self.server.visit(names), self.sound_layers()
        assert not list(self.folder.glob(".*")) and all(layer["id"] in sound for layer in visit["fetch"])

        # An earlier setup stays, unless it lacks an archive or has one that's still as damaged as this run said.
        usable = sound | {archive.stem for archive in self.archives() if archive.stem not in errors}
        earlier = {} if is_pruning else self.listed
        self.listed = {setup["name"]: (setup, self.published[setup["name"]]) for setup in visit["setups"]}
        for name, (setup, files) in earlier.items():
            if name not in names and usable.issuperset(setup["layers"]):
                self.listed[name] = setup, files

    def check_listed(self):
        """However a run ended, each listed setup with sound archives unpacks to the version that's listed."""
        setups, sound = setups_in(self.folder) if self.listed else [], self.sound_layers()
        assert setups == [setup for setup, _ in self.listed.values()], f"{len(setups)} listed of {len(self.listed)}"
        for name, (setup, files) in self.listed.items():
            assert not sound.issuperset(setup["layers"]) or unpacked_files(self.folder, name) == files

    def take_step(self):
        mishaps = [self.delete_archive, self.damage_archive, self.damage_arrived_content]
        runs = [self.run, self.cramped_run] * 2 + [self.cut_run] * 4 + [self.tight_run]
        self.rng.choice([self.update] * 2 + runs + mishaps)()


def whole_within(top_up, size):
    at = 0
    for content in top_up:
        if at + 512 + len(content) <= size:
            yield content
        at += 512 + len(content) + -len(content) % 512


for seed in range(int(sys.argv[1]) if sys.argv[1:] else 5):
    with fresh_server(f"seed{seed}") as server:
        print("seed", seed)
        history = History(server, seed)
        for _ in range(40):
            history.take_step()
        history.run()
