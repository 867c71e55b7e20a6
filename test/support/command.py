"""Runs the two commands in scripts/, against the store at URL unless it's given another."""
import os
import re
import resource
import subprocess
import sys
from pathlib import Path

from .folders import check_folder
from .proxy import Proxy
from .server import STAFF, TECHNICIAN

TOP_UP = Path(__file__).resolve().parents[2] / "scripts" / "top_up.py"
UPLOAD = TOP_UP.with_name("upload.py")


def run_upload(name, folder, url=None, **options):
    command = [sys.executable, UPLOAD, url or os.environ["URL"], name, folder]
    return subprocess.run(command, env=os.environ | {"TOKEN": STAFF}, **options)


def upload(name, folder, url=None):
    return run_upload(name, folder, url).returncode


def upload_errors(name, folder):
    """Returns what it says is wrong, which is nothing just if it succeeds."""
    process = run_upload(name, folder, capture_output=True)
    assert process.returncode == (1 if process.stderr else 0)
    return process.stderr.decode()


def start(folder, *words, url=None, token=TECHNICIAN, max_file=None, prelude=None, **options):
    """`max_file` is the size of the largest file that it may write. `prelude` is Python that runs first."""
    if max_file is not None:
        options["preexec_fn"] = lambda: resource.setrlimit(resource.RLIMIT_FSIZE, (max_file, max_file))
    script = [TOP_UP]
    if prelude:
        folders = [str(TOP_UP.parent), str(Path(__file__).parent)]
        script = ["-Bc", f"import sys; sys.path[:0] = {folders}; import top_up; {prelude}; top_up.run()"]
    command = [sys.executable, *script, url or os.environ["URL"], folder, *words]
    pipes = {"stdout": subprocess.PIPE, "stderr": subprocess.PIPE, "text": True}
    return subprocess.Popen(command, env=os.environ | {"TOKEN": token}, **pipes, **options)


def succeeds(folder, *words, damaged=(), **options):
    """Returns how many bytes it says it downloaded. It has to report just the `damaged` layers."""
    process = start(folder, *words, **options)
    printed, errors = process.communicate()
    assert process.returncode == 0, errors
    assert sorted(Path(line.split()[0]).stem for line in errors.splitlines()) == sorted(damaged), errors
    return int(re.fullmatch(r"Downloaded (\d+) bytes of top-up.\n", printed)[1])


def fails(folder, *words, **options):
    """Returns the reason that it gave."""
    process = start(folder, *words, **options)
    printed, errors = process.communicate()
    assert process.returncode == 1 and not printed and "Traceback" not in errors, errors
    return errors


def small_disk(folder, capacity):
    """Returns a prelude that gives the folder room for this many bytes in all."""
    return f"import small_disk; small_disk.mount({str(folder)!r}, {capacity})"


def cut(folder, names, limit):
    """Makes a run fail, by hanging up after `limit` bytes of top-up."""
    with Proxy(limit) as proxy:
        assert "cut short" in fails(folder, *names, url=proxy.url)


def finish(server, folder, names, length, damaged=()):
    """Goes on after a failed run, which has to take one top-up of this length. Returns that top-up's contents."""
    with Proxy() as proxy:
        downloaded = succeeds(folder, *names, url=proxy.url, damaged=damaged)
    assert (len(proxy.top_ups), proxy.sent) == (1, length), (len(proxy.top_ups), proxy.sent, length)
    assert downloaded == length <= server.visit(names, top_up=True)["top_up_bytes"]
    check_folder(server, folder, names, [f"{layer}.tar" for layer in damaged])
    return proxy.top_ups[0]
