#!/usr/bin/env python3
"""Backs the built server's data up and restores it, by running the commands in README.md."""
import os, re, shutil, subprocess
from contextlib import contextmanager
from pathlib import Path

from served import PASSWORD, call, launch, log_in, start

README = (Path(__file__).resolve().parent.parent / "README.md").read_text()
BACKUP = Path("backup.tar.gz")

THE_FOUR = {"N": (46.4, -75), "E": (46, -74), "S": (45.4, -75), "W": (46, -75.8)}
SECONDS = {"N": "08.33", "E": "11.84", "S": "10.64", "W": "11.61"}
EXAMPLE = {
    "rough_latitude": 46, "rough_longitude": -75, "wave_speed_km_s": 6,
    "stations": [{"code": code, "latitude": at[0], "longitude": at[1]} for code, at in THE_FOUR.items()],
}


def follow(heading):
    """Runs the first block of commands under a heading of README.md, and says whether it succeeded."""
    block = re.search(rf"^### {heading}\n.*?\n\n((?:    [^\n]*\n)+)", README, re.M | re.S)
    assert block, f"README.md has no commands under '{heading}'"
    return subprocess.run(["sh", "-c", block[1]], env=dict(os.environ, backup=BACKUP)).returncode == 0


@contextmanager
def running(**settings):
    server = start(**settings)
    try:
        yield server
    finally:
        server.terminate()
        server.wait(10)


def refuses_to_start():
    server = launch(DATA_THERE="1")
    try:
        return server.wait(10) == 2
    finally:
        server.kill()


with running():
    chief = log_in("chief")
    call("POST", "/members", chief, {"name": "ann", "password": PASSWORD})
    ann = log_in("ann")
    event = "/events/" + call("POST", "/events", chief, EXAMPLE)["id"]
    while offer := call("POST", f"{event}/claim", ann):
        arrival = f"2026-03-01T08:00:{SECONDS[offer['station']]}Z"
        call("POST", f"{event}/stations/{offer['station']}/arrival", ann, {"arrival": arrival})
    report = call("GET", event, ann)
    assert report["location"]["station_count"] == 4

assert follow("Backing up")
shutil.rmtree("data")
assert refuses_to_start()
assert follow("Restoring")
with running(DATA_THERE="1"):
    assert call("GET", event, ann) == report
