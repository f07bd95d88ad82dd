"""Runs a script for `stet test --scripts`, which builds the site and names its folder in SITE."""

import functools
import http.server
import os
import signal
import sys
import threading
from pathlib import Path

import chromium

TIME_LIMIT_SECONDS = 300


class QuietHandler(http.server.SimpleHTTPRequestHandler):
    def log_message(self, *_):
        pass


def serve(site):
    handler = functools.partial(QuietHandler, directory=site)
    server = http.server.ThreadingHTTPServer(("127.0.0.1", 0), handler)
    threading.Thread(target=server.serve_forever, daemon=True).start()
    return f"http://127.0.0.1:{server.server_port}/"


def run(test):
    """Calls `test` with the site's address, or skips it if there's no Chromium."""
    if not chromium.locate():
        Path(os.environ["SKIP_FILE"]).write_text("Chromium wasn't found.")
        return

    signal.signal(signal.SIGALRM, lambda *_: sys.exit("This took too long."))
    signal.alarm(TIME_LIMIT_SECONDS)
    test(serve(os.environ["SITE"]))
