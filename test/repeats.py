#!/usr/bin/env python3
"""Revises an event until its report is over 1 MiB. A repeated write gets its first reply up to that
size, and 409 already_done beyond it. Either way it's done just once."""
import json
from urllib.error import HTTPError

from served import call, log_in, start

MIB = 1 << 20


def size_of(report):
    return len(json.dumps(report, separators=(",", ":")))


def twice(*request, key):
    """Returns the first reply, having checked the second."""
    report = call(*request, key=key)
    try:
        assert call(*request, key=key) == report and size_of(report) <= MIB
    except HTTPError as refusal:
        assert (refusal.code, json.load(refusal)["error"]) == (409, "already_done")
        assert size_of(report) > MIB
    assert call("GET", event, chief) == report
    return report


def renaming(number):
    """Each of these characters takes six bytes in JSON, so under a thousand revisions are enough."""
    return {"name": str(number).ljust(200, "\x01")}


server = start()
try:
    chief = log_in("chief")
    stations = [{"code": f"S{i}", "latitude": 45 + i, "longitude": -75} for i in range(5)]
    settings = {"rough_latitude": 46, "rough_longitude": -75, "wave_speed_km_s": 6}
    report = call("POST", "/events", chief, {**settings, "stations": stations[:4]})
    event = "/events/" + report["id"]
    code = call("POST", f"{event}/claim", chief)["station"]
    call("POST", f"{event}/stations/{code}/unreadable", chief)

    while size_of(report) < MIB - 5000:
        report = call("PATCH", event, chief, renaming(len(report["revisions"])))
    while size_of(report) < MIB + 5000:
        number = len(report["revisions"])
        report = twice("PATCH", event, chief, renaming(number), key=f"revision-{number}")

    twice("POST", f"{event}/stations", chief, stations[4], key="addition")
    twice("POST", f"{event}/stations/{code}/reopen", chief, key="reopening")
finally:
    server.kill()
