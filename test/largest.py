#!/usr/bin/env python3
"""Works the largest allowed event through the built server: 200 stations on the widest grid, read
by four analysts at once, with some wrong readings. Then revises it to have the costliest layers,
reopens every station, adds the 200th station to another such event, kills the server, and reads both
back."""
import math, random, time
from concurrent.futures import ThreadPoolExecutor
from datetime import datetime, timedelta, timezone

from served import PASSWORD, call, log_in, start

QUAKE, DEPTH_KM, SPEED = (47.53, -70.21), 18, 6.2
ORIGIN = datetime(2020, 5, 4, 3, 2, 1, tzinfo=timezone.utc)


def angle_from_quake(place):
    a, b = math.radians(QUAKE[0]), math.radians(place["latitude"])
    across = math.radians(place["longitude"] - QUAKE[1])
    half = math.sin((b - a) / 2) ** 2 + math.cos(a) * math.cos(b) * math.sin(across / 2) ** 2
    return 2 * math.asin(math.sqrt(half))


def true_arrival(station):
    outer, inner = 6371, 6371 - DEPTH_KM
    km = math.sqrt(outer**2 + inner**2 - 2 * outer * inner * math.cos(angle_from_quake(station)))
    return ORIGIN + timedelta(seconds=km / SPEED)


rng = random.Random(1)
stations = [
    {"code": f"{i:032}", "latitude": rng.uniform(45, 50), "longitude": rng.uniform(-74, -66)}
    for i in range(200)
]
arrivals = {s["code"]: true_arrival(s) + timedelta(seconds=rng.gauss(0, 0.05)) for s in stations}
misread = set(rng.sample(sorted(arrivals), 20))


def work(event, token):
    """Reads stations until none is left for this analyst, and returns each answer's time."""
    waits = []
    while offer := call("POST", f"{event}/claim", token):
        code = offer["station"]
        error = 5 if code in misread and not offer["is_second_look"] else 0
        body = {"arrival": (arrivals[code] + timedelta(seconds=error)).isoformat()}
        began = time.monotonic()
        call("POST", f"{event}/stations/{code}/arrival", token, body)
        waits.append(time.monotonic() - began)
    return waits


def timed(*request):
    began = time.monotonic()
    return call(*request), time.monotonic() - began


def revise_and_answer(event, chief, token, changes):
    """The tolerance is so tight that there's always a second look to give."""
    report, revising = timed("PATCH", event, chief, {**changes, "tolerance_s": 0.001})
    code = call("POST", f"{event}/claim", token)["station"]
    body = {"arrival": arrivals[code].isoformat()}
    _, answering = timed("POST", f"{event}/stations/{code}/arrival", token, body)
    print(f"at {report['depth_km']} km, revising took {revising:.2f} s and answering {answering:.2f} s")
    assert max(revising, answering) < 1 and report["location"]["station_count"] == 200


def reopen_all(event, chief):
    """Returns the report once every station is waiting."""
    reopenings = [timed("POST", f"{event}/stations/{code}/reopen", chief) for code in arrivals]
    slowest = max(seconds for _, seconds in reopenings)
    print(f"the slowest of {len(reopenings)} reopenings took {slowest:.3f} s")
    report, _ = reopenings[-1]
    assert slowest < 1 and report["looks_wanted"] == 200
    return report


def add_last_station(chief, settings):
    """Returns the report of an event that's entered one station short, and then given it."""
    event = call("POST", "/events", chief, {**settings, "stations": stations[:-1]})["id"]
    report, adding = timed("POST", f"/events/{event}/stations", chief, stations[-1])
    print(f"adding the 200th station took {adding:.3f} s")
    whole = call("POST", "/events", chief, {**settings, "stations": stations})
    assert adding < 1 and report == {**whole, "id": event}
    return report


server = start()
try:
    chief = log_in("chief")
    names = ["ann", "bo", "cy", "di"]
    for name in names:
        call("POST", "/members", chief, {"name": name, "password": PASSWORD})
    tokens = [log_in(name) for name in names]
    entered = {
        "rough_latitude": 47.1, "rough_longitude": -70.9, "depth_km": DEPTH_KM,
        "wave_speed_km_s": SPEED, "grid_steps": 100, "stations": stations,
    }
    event = "/events/" + call("POST", "/events", chief, entered)["id"]

    with ThreadPoolExecutor(len(tokens)) as pool:
        waits = sum(pool.map(lambda token: work(event, token), tokens), [])
    waits += work(event, chief)  # The last second looks may be due to the last analyst's readings.
    print(f"{len(waits)} answers, and the slowest took {max(waits):.2f} s")

    report = call("GET", event, chief)
    location = report["location"]
    assert report["looks_wanted"] == 0 and location["station_count"] == 200, location
    assert angle_from_quake(location) * 6371 < 1, location
    origin = datetime.fromisoformat(location["origin_time"].replace("Z", "+00:00"))
    assert abs((origin - ORIGIN).total_seconds()) < 0.1 and location["misfit_s"] < 0.1, location
    for station in report["stations"]:
        analysts = [look["analyst"] for look in station["looks"]]
        assert station["status"] == "read" and len(set(analysts)) == len(analysts), station
        assert len(analysts) == 2 or station["code"] not in misread, station

    # A shallow source has the most head waves, and a deep one the most bends. From the far side of
    # the Earth, the most rays are traced.
    layers = [{"top_km": 5 * i, "speed_km_s": SPEED + i / 4} for i in range(1, 9)]
    far_side = {"rough_latitude": -47, "rough_longitude": 110, "grid_spacing_km": 10}
    for changes in [{"layers": layers, "depth_km": 0}, {"depth_km": 22}, {"depth_km": 800, **far_side}]:
        revise_and_answer(event, chief, tokens[0], changes)

    del entered["stations"]
    report = call("PATCH", event, chief, {**entered, "layers": [], "grid_spacing_km": 1})
    assert report["location"] == location == report["revisions"][0]["location"], report["location"]

    report = reopen_all(event, chief)
    assert report["location"] == location, report["location"]

    extended = add_last_station(chief, {**entered, "layers": layers, "depth_km": 800, **far_side})

    server.kill()
    server.wait()
    server = start()
    assert call("GET", event, chief) == report, "the event changed across a restart"
    assert call("GET", "/events/" + extended["id"], chief) == extended, "the addition was lost"

    server.terminate()
    assert server.wait(10) == 0, "the server didn't stop cleanly"
finally:
    server.kill()
