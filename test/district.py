#!/usr/bin/env python3
"""Publishes a district of 312 setups, and checks that its layers are exact and save what they should."""
import itertools
import random
import sys

sys.dont_write_bytecode = True
from support.server import Server

GRADES, SUBJECTS, MODELS = range(13), range(6), range(4)
rng = random.Random(1)

with Server() as server:
    sizes = {server.put_content(rng.randbytes(size)): size for size in (100, 5_000, 60_000, 900_000)}
    contents = list(sizes)

    def package(name, file_count):
        return [(f"{name}/file-{i}", rng.choice(contents)) for i in range(file_count)]

    # Besides the system and a model's drivers, each app is for some grades, and most for one subject.
    system = package("os", 2_000)
    drivers = [package(f"drivers/{model}", 200) for model in MODELS]
    apps = []
    for number in range(80):
        lowest = rng.choice(GRADES)
        grades = range(lowest - rng.randrange(4), lowest + rng.randrange(1, 5))
        subjects = SUBJECTS if number % 4 == 0 else [rng.choice(SUBJECTS)]
        apps.append((grades, subjects, package(f"apps/{number}", rng.randrange(5, 80))))

    setups = {}
    for grade, subject, model in itertools.product(GRADES, SUBJECTS, MODELS):
        name = f"grade{grade}-subject{subject}-model{model}"
        setups[name] = system + drivers[model] + [(f"etc/{name}", contents[0])]
        for grades, subjects, files in apps:
            if grade in grades and subject in subjects:
                setups[name] += files
        server.put_setup(name, setups[name])

    def check_layers(limit):
        visit = server.visit(setups)
        files = {layer["id"]: server.files_of(layer["id"]) for layer in visit["fetch"]}
        for setup in visit["setups"]:
            assert len(setup["layers"]) <= limit
            combined = [file for layer in setup["layers"] for file in files[layer]]
            assert sorted(combined) == sorted(setups[setup["name"]])
        return list(files)

    def bytes_by_hand(layout):
        """What the layers take if each has these top folders of a setup."""
        layers = {
            frozenset(file for file in files if file[0].split("/")[0] in folders.split())
            for files in setups.values()
            for folders in layout
        }
        return sum(sizes[sha256] for layer in layers for _, sha256 in layer)

    # The planner has to match the layouts that a person would choose, and beat them given room.
    for limit, layout, share in [
        (2, ["os drivers", "apps etc"], 1.05),
        (3, ["os drivers", "apps", "etc"], 1.05),
        (4, ["os", "drivers", "apps", "etc"], 0.75),
        (8, ["os", "drivers", "apps", "etc"], 0.3),
    ]:
        summary = server.publish(setups, layer_limit=limit, regroup=True)
        assert summary["bytes"] <= share * bytes_by_hand(layout)
        held = check_layers(limit)

    # Adding a few files to one setup is a small download, and leaves the other setups' alone.
    updated, *others = setups
    before = server.visit(others)
    setups[updated] += package("apps/new", 3)
    server.put_setup(updated, setups[updated])
    server.publish([updated])
    assert server.visit(others) == before
    assert server.visit(setups, held)["fetch_bytes"] < 3_000_000
    held = check_layers(8)

    # Changing one shared file replaces the layer that had it, and no other. Only its top-up is small.
    old_file = system[0]
    new_file = (old_file[0], server.put_content(rng.randbytes(2_000)))
    [replaced] = [layer for layer in held if old_file in server.files_of(layer)]
    for name, files in setups.items():
        setups[name] = [new_file if file == old_file else file for file in files]
        server.put_setup(name, setups[name])
    server.publish(setups)
    visit = server.visit(setups, held)
    assert visit["spare"] == [replaced]
    fetched = [file for layer in visit["fetch"] for file in server.files_of(layer["id"])]
    assert sorted(fetched) == sorted([new_file] + system[1:])
    assert server.visit(setups, held, top_up=True)["top_up_bytes"] == 512 + 2_048 + 1_024
    check_layers(8)
