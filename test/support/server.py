"""Runs the built program, which PROGRAM names, on PORT and in the current folder."""
import hashlib
import http.client
import json
import os
import subprocess
import time
from concurrent.futures import ThreadPoolExecutor
from contextlib import chdir, contextmanager

STAFF = "staff-token-for-tests"
TECHNICIAN = "technician-token-for-tests"


class Server:
    def __enter__(self):
        tokens = {"STAFF_TOKENS": f"ann:{STAFF}", "TECHNICIAN_TOKENS": f"bo:{TECHNICIAN}"}
        with open("server.log", "a") as log:
            self.process = subprocess.Popen(
                [os.environ["PROGRAM"]], env=os.environ | tokens, stdout=subprocess.PIPE, stderr=log
            )
        assert self.process.stdout.readline(), open("server.log").read()
        return self

    def __exit__(self, failure, *_):
        # A kill, so that whatever a later start finds was really saved.
        self.process.kill()
        self.process.wait()
        if failure:
            print(open("server.log").read()[-2000:])

    def open(self, method, path, body=None, token=STAFF, status=200):
        """With no `status`, it's for the caller to look at."""
        connection = http.client.HTTPConnection("127.0.0.1", int(os.environ["PORT"]), timeout=600)
        headers = {"Authorization": f"Bearer {token}"}
        if isinstance(body, dict):
            body, headers["Content-Type"] = json.dumps(body), "application/json"
        connection.request(method, path, body, headers)
        reply = connection.getresponse()
        assert status in [None, reply.status], (method, path, reply.status, reply.read(500))
        return reply

    def put_content(self, content):
        sha256 = hashlib.sha256(content).hexdigest()
        self.open("PUT", f"/contents/{sha256}", content, status=204)
        return sha256

    def put_setup(self, name, files, status=200, marked=()):
        """`marked` is the paths that are executable."""
        manifest = {"files": [{"path": path, "sha256": sha256} for path, sha256 in files]}
        for file in manifest["files"]:
            if file["path"] in marked:
                file["executable"] = True
        return json.load(self.open("PUT", f"/setups/{name}", manifest, status=status))

    def publish(self, names, **options):
        started = time.time()
        summary = json.load(self.open("POST", "/publications", {"setups": list(names), **options}))
        print(f"published {len(names)} with {options} in {time.time() - started:.1f} s: {summary}")
        return summary

    def put_and_publish(self, marked=(), **setups):
        """Each setup is a dict of paths and their bytes. `marked` is the paths that are executable."""
        for name, files in setups.items():
            contents = set(files.values())
            with ThreadPoolExecutor(8) as pool:
                hashes = dict(zip(contents, pool.map(self.put_content, contents)))
            self.put_setup(name, [(path, hashes[content]) for path, content in files.items()], marked=marked)
        self.publish(setups)

    def visit(self, names, held=(), **options):
        body = {"setups": list(names), "held": list(held), **options}
        return json.load(self.open("POST", "/visits", body, TECHNICIAN))

    def top_up(self, layers, held=(), **options):
        return self.open("POST", "/top-ups", {"layers": list(layers), "held": list(held), **options}, TECHNICIAN)

    def layers_of(self, name):
        return self.visit([name])["setups"][0]["layers"]

    def files_of(self, layer):
        listed = json.load(self.open("GET", f"/layers/{layer}", token=TECHNICIAN))
        return [(file["path"], file["sha256"]) for file in listed["files"]]

    def download(self, layer):
        return self.open("GET", f"/layers/{layer}/tar", token=TECHNICIAN)


@contextmanager
def fresh_server(folder):
    """Moves into a new folder, and gives a server there whose store is empty."""
    os.mkdir(folder)
    with chdir(folder), Server() as server:
        yield server


def run_scenes(*scenes, **arguments):
    """Calls each scene with a fresh server, so that none relies on what another has left."""
    for scene in scenes:
        with fresh_server(scene.__name__) as server:
            scene(server, **arguments)
