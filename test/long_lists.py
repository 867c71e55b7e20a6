#!/usr/bin/env python3
"""Checks that the lists that the store's own answers call for aren't too long for it to accept."""
import sys

sys.dont_write_bytecode = True
from support.server import Server

MAX_LIMIT, MAX_VISITED, MAX_PUBLISHED = 100, 1_000, 10_000


def longest_names(prefix, count):
    return [f"{prefix}{i}".ljust(100, "_") for i in range(count)]


with Server() as server:
    tea = server.put_content(b"tea")

    # A visited setup shares each file with a different unvisited one, so each file is a layer.
    visited, unvisited = longest_names("visited", MAX_VISITED), longest_names("unvisited", MAX_LIMIT)
    for i, name in enumerate(visited):
        server.put_setup(name, [(f"{i}/{j}", tea) for j in range(MAX_LIMIT)])
    for j, name in enumerate(unvisited):
        server.put_setup(name, [(f"{i}/{j}", tea) for i in range(MAX_VISITED)])
    server.publish(visited + unvisited, layer_limit=MAX_LIMIT)

    # A technician can list all that the largest visit needs, and as much again from an earlier one.
    needed = [layer["id"] for layer in server.visit(visited)["fetch"]]
    assert len(needed) == MAX_VISITED * MAX_LIMIT
    earlier = [f"{i:064}" for i in range(len(needed))]
    visit = server.visit(visited, earlier + needed)
    assert visit["fetch"] == [] and visit["spare"] == earlier

    # A top-up takes the longest list to fetch, with as many held layers as fit in a visit's 16 MiB.
    most_held = [f"{i:064}" for i in range(245_000)]
    visit = server.visit(visited, most_held, top_up=True)
    assert len(server.top_up(needed, most_held).read()) == visit["top_up_bytes"] == 2_048

    # With those, it still has room for as many contents as the command skips in one request.
    assert len(server.top_up(needed, most_held, skip=earlier, after="0" * 64, through=tea).read()) == 2_048

    # Lowering the limit takes one publication that names every setup that's over it.
    others = longest_names("other", MAX_PUBLISHED - len(visited + unvisited))
    for name in others:
        server.put_setup(name, [("os", tea), (name, tea)])
    server.publish(others)
    server.publish(visited + unvisited + others, layer_limit=1)
    assert all(len(server.layers_of(names[-1])) == 1 for names in (visited, unvisited, others))
