#!/usr/bin/env python3
"""Checks that the lists that the store's own answers call for aren't too long for it to accept."""
import sys

sys.dont_write_bytecode = True
from support.server import Server

with Server() as server:
    tea = server.put_content(b"tea")

    # A technician who has fetched 20,000 layers comes back, and lists them.
    names = [f"ring{i}" for i in range(400)]
    for i, name in enumerate(names):
        server.put_setup(name, [(f"{(i + j) % 400}-{k}", tea) for k in range(1, 51) for j in (0, k)])
    server.publish(names, layer_limit=100)
    held = [layer["id"] for layer in server.visit(names)["fetch"]]
    assert len(held) == 20_000
    assert server.visit(names, held)["fetch"] == []

    # Lowering the limit takes a publication that names every setup that's over it.
    others = [f"other{i}" for i in range(601)]
    for name in others:
        server.put_setup(name, [("os", tea), (name, tea)])
    server.publish(others)
    server.publish(names + others, layer_limit=1)
