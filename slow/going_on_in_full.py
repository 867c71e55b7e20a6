#!/usr/bin/env python3
"""Runs test/going_on.py with up to 60,000 files, and times going on against the same run in an empty folder.

Run it in an empty folder, with the built program's path in PROGRAM, a free port in PORT and its address in URL.
"""
import shutil
import sys
import time
from pathlib import Path

sys.dont_write_bytecode = True
sys.path.insert(0, str(Path(__file__).resolve().parent.parent / "test"))
import going_on
from support.command import finish, succeeds
from support.server import run_scenes


def seconds_for(folder, names, damaged=()):
    started = time.time()
    succeeds(folder, *names, damaged=damaged)
    return time.time() - started


def time_and_finish(server, folder, names, length, damaged=()):
    again = seconds_for(shutil.copytree(folder, f"{folder}-timed"), names, damaged)
    afresh = seconds_for(f"{folder}-empty", names)
    print(f"{folder}: {again:.1f} s to go on, and {afresh:.1f} s in an empty folder", flush=True)
    assert again <= 2 * afresh
    finish(server, folder, names, length, damaged)


run_scenes(*going_on.SCENES, scale=100, finish=time_and_finish)
