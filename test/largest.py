#!/usr/bin/env python3
"""Works the largest allowed event through the built server: 200 stations on the widest grid, read
by four analysts at once, with some wrong readings. Then revises it to have the costliest layers,
reopens every station, adds the 200th station to another such event, kills the server, and reads both
back."""
import math, random, time
from concurrent.futures import ThreadPoolExecutor
from datetime import datetime, timedelta, timezone

from served import call, hire, log_in, running

QUAKE, DEPTH_KM, SPEED = (47.53, -70.21), 18, 6.2
ORIGIN = datetime(2020, 5, 4, 3, 2, 1, tzinfo=timezone.utc)
SETTINGS = {
    "rough_latitude": 47.1, "rough_longitude": -70.9, "depth_km": DEPTH_KM,
    "wave_speed_km_s": SPEED, "grid_steps": 100,
}

# Each of these revisions builds on the last. A shallow source has the most head waves, and a deep one
# the most bends. From the far side of the Earth, the most rays are traced.
LAYERS = [{"top_km": 5 * i, "speed_km_s": SPEED + i / 4} for i in range(1, 9)]
DEEP_AND_FAR = {"depth_km": 800, "rough_latitude": -47, "rough_longitude": 110, "grid_spacing_km": 10}
COSTLIEST = [{"layers": LAYERS, "depth_km": 0}, {"depth_km": 22}, DEEP_AND_FAR]


def angle_from_quake(place):
    a, b = math.radians(QUAKE[0]), math.radians(place["latitude"])
    across = math.radians(place["longitude"] - QUAKE[1])
    half = math.sin((b - a) / 2) ** 2 + math.cos(a) * math.cos(b) * math.sin(across / 2) ** 2
    return 2 * math.asin(math.sqrt(half))


def true_arrival(station):
    outer, inner = 6371, 6371 - DEPTH_KM
    km = math.sqrt(outer**2 + inner**2 - 2 * outer * inner * math.cos(angle_from_quake(station)))
    return ORIGIN + timedelta(seconds=km / SPEED)


rng = random.Random(1)
stations = [
    {"code": f"{i:032}", "latitude": rng.uniform(45, 50), "longitude": rng.uniform(-74, -66)}
    for i in range(200)
]
arrivals = {s["code"]: true_arrival(s) + timedelta(seconds=rng.gauss(0, 0.05)) for s in stations}
misread = set(rng.sample(sorted(arrivals), 20))


def work(event, token):
    """Reads stations until none is left for this analyst, and returns each answer's time."""
    waits = []
    while offer := call("POST", f"{event}/claim", token):
        code = offer["station"]
        error = 5 if code in misread and not offer["is_second_look"] else 0
        waits.append(timed_answer(event, token, code, error))
    return waits


def timed(*request):
    began = time.monotonic()
    return call(*request), time.monotonic() - began


def timed_answer(event, token, code, error=0):
    body = {"arrival": (arrivals[code] + timedelta(seconds=error)).isoformat()}
    return timed("POST", f"{event}/stations/{code}/arrival", token, body)[1]


def read_together(event, chief, analysts):
    with ThreadPoolExecutor(len(analysts)) as pool:
        waits = sum(pool.map(lambda token: work(event, token), analysts), [])
    waits += work(event, chief)  # The last second looks may be due to the last analyst's readings.
    print(f"{len(waits)} answers, and the slowest took {max(waits):.2f} s")


def check_located(report):
    """The location is the quake's, and another analyst has put each wrong reading right."""
    location = report["location"]
    assert report["looks_wanted"] == 0 and location["station_count"] == 200, location
    assert angle_from_quake(location) * 6371 < 1, location
    origin = datetime.fromisoformat(location["origin_time"].replace("Z", "+00:00"))
    assert abs((origin - ORIGIN).total_seconds()) < 0.1 and location["misfit_s"] < 0.1, location
    for station in report["stations"]:
        analysts = [look["analyst"] for look in station["looks"]]
        assert station["status"] == "read" and len(set(analysts)) == len(analysts), station
        assert len(analysts) == 2 or station["code"] not in misread, station


def check_costliest_revisions(event, chief, analyst):
    """Times each revision, and an answer after it. The tolerance is so tight that there's always a
    second look to give."""
    for changes in COSTLIEST:
        report, revising = timed("PATCH", event, chief, {**changes, "tolerance_s": 0.001})
        code = call("POST", f"{event}/claim", analyst)["station"]
        answering = timed_answer(event, analyst, code)
        print(f"at {report['depth_km']} km, revising took {revising:.2f} s and answering {answering:.2f} s")
        assert max(revising, answering) < 1 and report["location"]["station_count"] == 200


def check_revising_back(event, chief, location):
    """The first settings give the first location again."""
    report = call("PATCH", event, chief, {**SETTINGS, "layers": [], "grid_spacing_km": 1})
    assert report["location"] == location == report["revisions"][0]["location"], report["location"]


def check_reopening_all(event, chief, location):
    """Returns the report once every station is waiting."""
    reopenings = [timed("POST", f"{event}/stations/{code}/reopen", chief) for code in arrivals]
    slowest = max(seconds for _, seconds in reopenings)
    print(f"the slowest of {len(reopenings)} reopenings took {slowest:.3f} s")
    report, _ = reopenings[-1]
    assert slowest < 1 and report["looks_wanted"] == 200
    assert report["location"] == location, report["location"]
    return report


def check_largest_event(chief):
    """Takes one event through each step in turn, and returns its last report."""
    analysts = [hire(chief, name) for name in ["ann", "bo", "cy", "di"]]
    event = "/events/" + call("POST", "/events", chief, {**SETTINGS, "stations": stations})["id"]
    read_together(event, chief, analysts)
    located = call("GET", event, chief)
    check_located(located)
    check_costliest_revisions(event, chief, analysts[0])
    check_revising_back(event, chief, located["location"])
    return check_reopening_all(event, chief, located["location"])


def check_last_station(chief):
    """Returns the report of an event of its own, which is entered one station short and then given it."""
    settings = {**SETTINGS, "layers": LAYERS, **DEEP_AND_FAR}
    event = call("POST", "/events", chief, {**settings, "stations": stations[:-1]})["id"]
    report, adding = timed("POST", f"/events/{event}/stations", chief, stations[-1])
    print(f"adding the 200th station took {adding:.3f} s")
    whole = call("POST", "/events", chief, {**settings, "stations": stations})
    assert adding < 1 and report == {**whole, "id": event}
    return report


def main():
    with running() as server:
        chief = log_in("chief")
        reports = [check_largest_event(chief), check_last_station(chief)]
        server.kill()

    with running() as server:
        for report in reports:
            assert call("GET", "/events/" + report["id"], chief) == report, "a kill changed an event"
        server.terminate()
        assert server.wait(10) == 0, "the server didn't stop cleanly"


main()
