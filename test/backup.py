#!/usr/bin/env python3
"""Backs the built server's data up and restores it, by running the commands in README.md. Then
checks what README.md says about data that goes missing."""
import os, re, shutil, subprocess
from pathlib import Path
from urllib.error import HTTPError
from urllib.request import urlopen

from served import README, call, hire, launch, log_in, running

BACKUP = Path("backup.tar.gz")

THE_FOUR = {"N": (46.4, -75), "E": (46, -74), "S": (45.4, -75), "W": (46, -75.8)}
SECONDS = {"N": "08.33", "E": "11.84", "S": "10.64", "W": "11.61"}
EXAMPLE = {
    "rough_latitude": 46, "rough_longitude": -75, "wave_speed_km_s": 6,
    "stations": [{"code": code, "latitude": at[0], "longitude": at[1]} for code, at in THE_FOUR.items()],
}


def follow(heading):
    """Runs the first block of commands under a heading of README.md, and says whether it succeeded."""
    block = re.search(rf"^### {heading}\n.*?\n\n((?:    [^\n]*\n)+)", README, re.M | re.S)
    assert block, f"README.md has no commands under '{heading}'"
    return subprocess.run(["sh", "-c", block[1]], env=dict(os.environ, backup=BACKUP)).returncode == 0


def count_events():
    return len(call("GET", "/events", log_in("chief"))["events"])


def files_in(folder):
    return {file.name: file.read_bytes() for file in Path(folder).iterdir()}


def refuses_to_start():
    server = launch(DATA_THERE="1")
    try:
        return server.wait(10) == 2
    finally:
        server.kill()


with running():
    chief = log_in("chief")
    ann = hire(chief, "ann")
    event = "/events/" + call("POST", "/events", chief, EXAMPLE)["id"]
    while offer := call("POST", f"{event}/claim", ann):
        arrival = f"2026-03-01T08:00:{SECONDS[offer['station']]}Z"
        call("POST", f"{event}/stations/{offer['station']}/arrival", ann, {"arrival": arrival})
    report = call("GET", event, ann)
    assert report["location"]["station_count"] == 4

assert follow("Backing up")
shutil.rmtree("data")
assert refuses_to_start()
assert follow("Restoring")
with running(DATA_THERE="1"):
    assert call("GET", event, ann) == report
    call("POST", "/events", chief, EXAMPLE)

whole, newer = BACKUP.read_bytes(), files_in("data")
assert not follow("Backing up") and BACKUP.read_bytes() == whole, "a backup was overwritten"

# A backup that's cut short anywhere, or doesn't match its checksum, is refused and the data is kept.
cut_short = [whole[:size] for size in [*range(0, len(whole), len(whole) // 100), len(whole) - 1]]
mismatched = whole[:-8] + bytes([whole[-8] ^ 1]) + whole[-7:]
for damaged in cut_short + [mismatched]:
    BACKUP.write_bytes(damaged)
    assert not follow("Restoring") and files_in("data") == newer, len(damaged)

# A whole one replaces newer data and isn't mixed with it, and what it replaces is kept.
BACKUP.write_bytes(whole)
assert follow("Restoring")
with running(DATA_THERE="1"):
    assert count_events() == 1 and call("GET", event, ann) == report
assert [files_in(folder) for folder in Path().glob("data.old.*")] == [newer]

# The data has passwords' hashes in it, so other users of the machine can read neither copy.
assert all(path.stat().st_mode & 0o077 == 0 for path in [BACKUP, Path("data")])

# The health check doesn't notice that the folder has gone, and a plain restart begins afresh.
with running():
    os.rename("data", "moved")
    try:
        call("POST", "/events", chief, EXAMPLE)
        assert False, "a write was acknowledged with no folder to keep it in"
    except HTTPError as refusal:
        assert refusal.code == 503
    assert urlopen(os.environ["URL"] + "/healthz", timeout=60).read() == b"ok"

BACKUP.unlink()
assert not follow("Backing up"), "nothing was there to back up"
with running() as server:
    assert count_events() == 0
    chief = log_in("chief")
    for _ in range(40):
        call("POST", "/events", chief, EXAMPLE)
    server.kill()

# After a crash, DATA_THERE doesn't notice a journal that's cut short.
journal = max(Path("data").glob("state.[01]"), key=lambda file: file.stat().st_size)
os.truncate(journal, len(journal.read_bytes().rstrip(b"\0")) // 2)
with running(DATA_THERE="1"):
    assert 0 < count_events() < 40
