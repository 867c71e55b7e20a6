"""Runs the commands in scripts/, and looks at the folders that top_up.py fills."""
import hashlib
import json
import os
import re
import resource
import subprocess
import sys
import tempfile
from concurrent.futures import ThreadPoolExecutor
from pathlib import Path

from .proxy import Proxy
from .server import STAFF, TECHNICIAN

SCRIPT = Path(__file__).resolve().parents[2] / "scripts" / "top_up.py"
UPLOAD = SCRIPT.with_name("upload.py")

# Their hashes are in the order C, D, E, A, B.
A, B, C, D, E = b"a" * 1_000_000, b"b" * 1_000, b"c" * 2_000, b"d" * 600, b"e" * 100


def publish(server, marked=(), **setups):
    """Each setup is a dict of paths and their bytes. `marked` is the paths that are executable."""
    for name, files in setups.items():
        contents = set(files.values())
        with ThreadPoolExecutor(8) as pool:
            hashes = dict(zip(contents, pool.map(server.put_content, contents)))
        server.put_setup(name, [(path, hashes[content]) for path, content in files.items()], marked=marked)
    server.publish(setups)


def run_upload(name, folder, url=None, **options):
    command = [sys.executable, UPLOAD, url or os.environ["URL"], name, folder]
    return subprocess.run(command, env=os.environ | {"TOKEN": STAFF}, **options)


def upload(name, folder, url=None):
    return run_upload(name, folder, url).returncode


def upload_errors(name, folder):
    """Returns what it says is wrong, which is nothing just if it succeeds."""
    process = run_upload(name, folder, capture_output=True)
    assert process.returncode == (1 if process.stderr else 0)
    return process.stderr.decode()


def samples(conf, paint="paint"):
    system = {"os/big": A, "os/conf": conf}
    return {"art": system | {paint: D}, "math": system | {"graph": E, "demo": D}}


def start(folder, *words, url=None, token=TECHNICIAN, max_file=None, prelude=None, **options):
    """`max_file` is the size of the largest file that it may write. `prelude` is Python that runs first."""
    if max_file is not None:
        options["preexec_fn"] = lambda: resource.setrlimit(resource.RLIMIT_FSIZE, (max_file, max_file))
    script = [SCRIPT]
    if prelude:
        folders = [str(SCRIPT.parent), str(Path(__file__).parent)]
        script = ["-Bc", f"import sys; sys.path[:0] = {folders}; import top_up; {prelude}; top_up.run()"]
    command = [sys.executable, *script, url or os.environ["URL"], folder, *words]
    pipes = {"stdout": subprocess.PIPE, "stderr": subprocess.PIPE, "text": True}
    return subprocess.Popen(command, env=os.environ | {"TOKEN": token}, **pipes, **options)


def succeeds(folder, *words, damaged=(), **options):
    """Returns how many bytes it says it downloaded. It has to report just the `damaged` layers."""
    process = start(folder, *words, **options)
    printed, errors = process.communicate()
    assert process.returncode == 0, errors
    assert sorted(Path(line.split()[0]).stem for line in errors.splitlines()) == sorted(damaged), errors
    return int(re.fullmatch(r"Downloaded (\d+) bytes of top-up.\n", printed)[1])


def fails(folder, *words, **options):
    """Returns the reason that it gave."""
    process = start(folder, *words, **options)
    printed, errors = process.communicate()
    assert process.returncode == 1 and not printed and "Traceback" not in errors, errors
    return errors


def small_disk(folder, capacity):
    """Returns a prelude that gives the folder room for this many bytes in all."""
    return f"import small_disk; small_disk.mount({str(folder)!r}, {capacity})"


def cut(folder, names, limit):
    with Proxy(limit) as proxy:
        assert "cut short" in fails(folder, *names, url=proxy.url)


def snapshot(folder, pattern="*"):
    """This differs if a file has been written again, even with the same bytes."""
    files = Path(folder).glob(pattern)
    return {file.name: (file.read_bytes(), file.stat().st_ino, file.stat().st_mtime_ns) for file in files}


def is_sound(server, archive):
    with archive.open("rb") as file:
        ours, theirs = (hashlib.file_digest(stream, "sha256") for stream in (file, server.download(archive.stem)))
    return ours.digest() == theirs.digest()


def check_folder(server, folder, names, others=(), earlier=()):
    """The folder has these setups' visit and archives, the `others`, and nothing else.

    `earlier` is the setups that visit.json lists after them.
    """
    visit = server.visit(names)
    archives = [f"{layer['id']}.tar" for layer in visit["fetch"]]
    assert sorted(os.listdir(folder)) == sorted([*archives, "visit.json", *others]), os.listdir(folder)
    assert setups_in(folder) == visit["setups"] + server.visit(earlier)["setups"]
    assert all(is_sound(server, Path(folder, archive)) for archive in archives)


def setups_in(folder):
    return json.loads(Path(folder, "visit.json").read_bytes())["setups"]


def unpack(folder, name):
    """Unpacks a setup from a technician's folder into a new one, as README.md shows."""
    laptop = Path(tempfile.mkdtemp(dir="."))
    for layer in {setup["name"]: setup["layers"] for setup in setups_in(folder)}[name]:
        subprocess.run(["tar", "-xf", Path(folder, f"{layer}.tar"), "-C", laptop], umask=0o022, check=True)
    return laptop


def unpacked_files(folder, name):
    laptop = unpack(folder, name)
    return {file.relative_to(laptop).as_posix(): file.read_bytes() for file in laptop.rglob("*") if file.is_file()}


def layer_with(folder, content):
    [archive] = [archive for archive in Path(folder).glob("*.tar") if content in archive.read_bytes()]
    return archive.stem


def flip(path, at):
    data = bytearray(path.read_bytes())
    data[at] ^= 1
    path.write_bytes(data)
