"""Starts the built program and calls it, for the scripts here and in slow/.

It reads PROGRAM, DATABASE_URL and PORT, which `stet test --scripts` sets.
"""
import contextlib
import json
import os
import subprocess
import time
import urllib.error
import urllib.request

CURATOR = "a curator's token for this script"
URL = f"http://127.0.0.1:{os.environ['PORT']}"


def send(method, path, body=None, token=CURATOR):
    """Returns the reply's status and its JSON."""
    request = urllib.request.Request(
        URL + path,
        method=method,
        data=None if body is None else json.dumps(body).encode(),
        headers={"authorization": f"Bearer {token}", "content-type": "application/json"},
    )
    try:
        reply = urllib.request.urlopen(request, timeout=60)
    except urllib.error.HTTPError as refusal:
        reply = refusal
    with reply:
        return reply.status, json.load(reply)


def call(method, path, body=None, token=CURATOR):
    """Like `send`, for a request that has to be accepted."""
    status, reply = send(method, path, body, token)
    assert status < 300, f"{method} {path}: {status} {reply}"
    return reply


def timed(method, path, body=None):
    start = time.monotonic()
    reply = call(method, path, body)
    print(f"{method} {path}: {time.monotonic() - start:.2f} s")
    return reply


def list_all(path):
    page = call("GET", path)
    items = page["items"]
    while page.get("next"):
        page = call("GET", f"{path}&after={page['next']}")
        items += page["items"]
    return items


def wait_until_up():
    for _ in range(600):
        try:
            return urllib.request.urlopen(URL + "/healthz").close()
        except OSError:
            time.sleep(0.1)
    raise AssertionError("the server didn't start")


@contextlib.contextmanager
def running_server():
    environment = {**os.environ, "ADMIN_TOKEN": CURATOR}
    with open("server.log", "w") as log:
        server = subprocess.Popen([os.environ["PROGRAM"]], env=environment, stdout=log, stderr=log)
        try:
            wait_until_up()
            yield
        finally:
            server.terminate()
            server.wait()
