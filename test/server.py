"""What the scripts share: running the built server, and calling it.

This has no #! line, so `stet test --scripts` doesn't run it by itself.
"""
import contextlib
import json
import os
import subprocess
import time
import urllib.error
import urllib.request

ADMIN = "a-long-enough-administrator-token"

# The longest that each route has taken, in seconds.
slowest = {}


class Server:
    def start(self):
        self.process = subprocess.Popen(
            [os.environ["PROGRAM"]], env={**os.environ, "ADMIN_TOKEN": ADMIN}, stdout=subprocess.PIPE
        )
        assert self.process.stdout.readline().startswith(b"ready")

    def kill(self):
        self.process.kill()
        self.process.wait()

    def kill_and_restart(self):
        self.kill()
        self.start()

    def stop(self):
        self.process.terminate()
        assert self.process.wait(20) == 0


@contextlib.contextmanager
def serving():
    """Runs the server on the data in this folder, and kills it afterward if it's still running."""
    server = Server()
    server.start()
    try:
        yield server
    finally:
        server.kill()


def call(token, method, path, status, body=None):
    """Sends the body as JSON, expects this status, and returns the reply's JSON."""
    request = urllib.request.Request(
        os.environ["URL"] + path,
        method=method,
        data=None if body is None else json.dumps(body).encode(),
        headers={"authorization": f"Bearer {token}", "content-type": "application/json"},
    )
    began = time.monotonic()
    try:
        response = urllib.request.urlopen(request, timeout=60)
    except urllib.error.HTTPError as refusal:
        response = refusal
    text = response.read()
    route = f"{method} {'/'.join(path.split('?')[0].split('/')[3:4])}"
    slowest[route] = max(slowest.get(route, 0), time.monotonic() - began)
    assert response.status == status, (method, path, response.status, text[:300])
    return json.loads(text) if text else None
