"""Stands between the command and the store, to break top-ups and to see what's asked for."""
import io
import os
import tarfile
import threading
import urllib.error
import urllib.request
from contextlib import suppress
from http.server import BaseHTTPRequestHandler, ThreadingHTTPServer


class Proxy(ThreadingHTTPServer):
    """Passes on only `limit` bytes of top-ups in all. It then hangs up, or if it `stalls`, goes silent."""

    def __init__(self, limit=1 << 60, stalls=False, damages_layers=False):
        super().__init__(("127.0.0.1", 0), Handler)
        self.url, self.limit, self.stalls = f"http://127.0.0.1:{self.server_port}", limit, stalls
        self.damages_layers = damages_layers
        self.top_ups = []  # The contents in each whole top-up, however much of it was passed on.
        self.sent = 0  # The bytes in those, which is what the store sent.
        self.has_stalled, self.is_done = threading.Event(), threading.Event()

    def __enter__(self):
        threading.Thread(target=self.serve_forever, args=[0.01]).start()
        return self

    def __exit__(self, *_):
        self.is_done.set()
        self.shutdown()
        self.server_close()


class Handler(BaseHTTPRequestHandler):
    def do_POST(self):
        proxy, sent = self.server, self.rfile.read(int(self.headers.get("Content-Length", 0)))
        request = urllib.request.Request(os.environ["URL"] + self.path, sent or None, self.headers)
        try:
            reply = urllib.request.urlopen(request)
        except urllib.error.HTTPError as refusal:
            reply = refusal
        body = passed = reply.read()
        if self.path == "/top-ups":
            with tarfile.open(fileobj=io.BytesIO(body)) as archive:
                proxy.top_ups.append([archive.extractfile(file).read() for file in archive])
            proxy.sent += len(body)
            passed = body[: proxy.limit]
            proxy.limit -= len(passed)
        elif self.path.endswith("/tar") and proxy.damages_layers:
            body = passed = body[:512] + bytes([body[512] ^ 1]) + body[513:]

        self.send_response(reply.status)
        self.send_header("Content-Length", len(body))
        with suppress(ConnectionError):
            self.end_headers()
            self.wfile.write(passed)
        if passed != body and proxy.stalls:
            proxy.has_stalled.set()
            proxy.is_done.wait()

    do_GET = do_POST

    def log_message(self, *_):
        pass
