"""Starts the built server and calls it, for the scripts here and in slow/. It isn't a script itself."""
import contextlib
import http.cookiejar
import json
import os
import subprocess
import time
import urllib.request
import uuid

ADMIN = {"email": "admin@example.com", "password": "a-password"}


class Browser:
    """Calls the server's exports as the page would, and keeps its own session."""

    def __init__(self, url):
        self.url = url
        self.opener = urllib.request.build_opener(urllib.request.HTTPCookieProcessor(http.cookiejar.CookieJar()))

    def call(self, export, **arguments):
        headers = {"content-type": "application/json", "origin": self.url, "idempotency-key": str(uuid.uuid4())}
        request = urllib.request.Request(f"{self.url}/_calls/{export}", json.dumps(arguments).encode(), headers)
        return json.loads(self.opener.open(request).read() or "null")


@contextlib.contextmanager
def running(program, url, settings):
    """Runs the server for the length of a `with` block, which begins once it answers at `url`."""
    env = os.environ | {"ADMIN_EMAIL": ADMIN["email"], "ADMIN_PASSWORD": ADMIN["password"]} | settings
    server = subprocess.Popen([program], env=env, stdout=subprocess.DEVNULL, stderr=subprocess.DEVNULL)
    try:
        wait_until_up(url)
        yield
    finally:
        server.terminate()
        server.wait()


def wait_until_up(url):
    for _ in range(600):
        try:
            urllib.request.urlopen(f"{url}/healthz")
            return
        except OSError:
            time.sleep(0.1)
    raise SystemExit("the server didn't start")
