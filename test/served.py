"""Starts the built server and calls it, for the scripts in this folder."""
import json, os, subprocess, urllib.request
from contextlib import contextmanager
from pathlib import Path

PASSWORD = "a long password"
README = (Path(__file__).resolve().parent.parent / "README.md").read_text()


def launch(**more):
    settings = dict(os.environ, ADMIN_NAME="chief", ADMIN_PASSWORD=PASSWORD, **more)
    return subprocess.Popen([os.environ["PROGRAM"]], env=settings, stdout=subprocess.PIPE)


def start(**more):
    server = launch(**more)
    assert server.stdout.readline(), "the server didn't start"
    return server


@contextmanager
def running(**settings):
    server = start(**settings)
    try:
        yield server
    finally:
        server.terminate()
        server.wait(10)


def call(method, path, token=None, body=None, key=None):
    headers = {"Content-Type": "application/json"}
    if key:
        headers["Idempotency-Key"] = key
    if token:
        headers["Authorization"] = "Bearer " + token
    data = None if body is None else json.dumps(body).encode()
    request = urllib.request.Request(os.environ["URL"] + path, data, headers, method=method)
    with urllib.request.urlopen(request, timeout=60) as reply:
        return json.loads(reply.read() or "null")


def log_in(name):
    return call("POST", "/login", body={"name": name, "password": PASSWORD})["token"]


def hire(chief, name):
    """Adds an analyst, and returns their token."""
    call("POST", "/members", chief, {"name": name, "password": PASSWORD})
    return log_in(name)
