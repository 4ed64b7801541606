#!/usr/bin/env python3
"""Runs the built server with the largest fleet that it allows, through an evacuation and a crash.

Edges report and confirm from several threads, so their calls overlap the steps.
"""
import json
import os
import random
import subprocess
import time
import urllib.error
import urllib.request
from collections import Counter
from concurrent.futures import ThreadPoolExecutor

TOKEN = "a-token-that-is-only-for-this-test"
CAPACITY = 1_000_000_000
WARMING_LIMIT = 300_000_000
REGIONS = {f"center-{i}".ljust(40, "x"): f"region-{i % 8}" for i in range(32)}
CLASSES = [f"class-{i}".ljust(40, "x") for i in range(8)]
EDGES = [f"edge-{i}".ljust(40, "x") for i in range(256)]
RESTRICTED = {CLASSES[0]: ["region-0", "region-1"]}
BUSY = list(REGIONS)[2]

# Every edge ranks the centers in much the same order, so they compete for the same ones.
rng = random.Random(1)
DELAYS = {
    edge: {center: 1500 * i + rng.randrange(13_500) for i, center in enumerate(REGIONS)}
    for edge in EDGES
}
DEMAND = {edge: {name: rng.randrange(23_000_000) for name in CLASSES} for edge in EDGES}


def start():
    settings = {**os.environ, "ENGINEER_TOKENS": f"test:{TOKEN}", "STEP_SECONDS": "1"}
    with open("server.log", "a") as log:
        server = subprocess.Popen(
            [os.environ["PROGRAM"]], env=settings, stdout=subprocess.PIPE, stderr=log
        )
    assert server.stdout.readline(), "the server didn't start"
    return server


def call(method, path, body=None, expected=200):
    request = urllib.request.Request(
        os.environ["URL"].rstrip("/") + path,
        method=method,
        data=None if body is None else json.dumps(body).encode(),
        headers={"authorization": f"Bearer {TOKEN}", "content-type": "application/json"},
    )
    try:
        reply = urllib.request.urlopen(request, timeout=60)
    except urllib.error.HTTPError as refusal:
        reply = refusal
    text = reply.read()
    assert reply.status == expected, (method, path, reply.status, text)
    return json.loads(text) if text else None


def report(edge, expected=200):
    body = {"demand": DEMAND.get(edge, {}), "delays_ms": DELAYS.get(edge, {})}
    return call("PUT", f"/edges/{edge}/report", body, expected)


def report_and_confirm(edge):
    issued = report(edge)
    for name, demand in DEMAND[edge].items():
        split = issued["splits"][name]
        assert sum(split["assigned"].values()) + split["unserved"] == demand
        assert split["unserved"] == 0 or not split["headroom"]
        if name in RESTRICTED:
            used = [*split["assigned"], *split["headroom"]]
            assert all(REGIONS[center] in RESTRICTED[name] for center in used)
    call("POST", f"/edges/{edge}/confirm", {"version": issued["version"]}, 204)


def unserved(status):
    return sum(edge["unserved"] for edge in status["edges"].values())


def run_until(goal, is_reached):
    began = time.monotonic()
    while time.monotonic() - began < 120:
        with ThreadPoolExecutor(8) as pool:
            list(pool.map(report_and_confirm, EDGES))
        status = call("GET", "/status")
        for center in status["centers"].values():
            assert center["planned"] + center["leaving"] <= CAPACITY
            assert center["arriving"] <= WARMING_LIMIT
        if is_reached(status):
            print(f"{goal} by step {status['steps_taken']}, in {time.monotonic() - began:.1f} s")
            return
    raise AssertionError(f"never {goal}")


def is_emptied(status):
    assert unserved(status) == 0, "the evacuation dropped visitors"
    evacuated = [center for center in status["centers"].values() if center["region"] == "region-0"]
    return all(center["planned"] + center["leaving"] == 0 for center in evacuated)


def is_emptied_as_demand_grows(status):
    for demand in DEMAND.values():
        for name in CLASSES:
            demand[name] += rng.randrange(1000)
    return status["centers"][BUSY]["planned"] == 0


def has_most_headroom(status):
    def is_full(center):
        return center["planned"] == CAPACITY or center["headroom"] == WARMING_LIMIT

    return unserved(status) == 0 and all(map(is_full, status["centers"].values()))


def fail_center_as_demand_wavers():
    """Half of the edges waver by more than the warming limits, and the rest have to be served."""
    steady, wavering = EDGES[::2], {edge: dict(DEMAND[edge]) for edge in EDGES[1::2]}

    def set_limits(limit):
        for center, region in REGIONS.items():
            call("PUT", f"/centers/{center}", {"region": region, "warming_limit": limit}, 204)

    def are_steady_served(status):
        for edge, most in wavering.items():
            DEMAND[edge] = {name: rng.randint(rate // 2, rate) for name, rate in most.items()}
        is_shed = status["centers"][failed]["planned"] == 0
        return is_shed and all(status["edges"][edge]["unserved"] == 0 for edge in steady)

    failed = list(REGIONS)[3]
    set_limits(WARMING_LIMIT // 12)
    call("PUT", f"/centers/{failed}/report", {"capacity": 0}, 204)
    run_until("served a failed center's visitors as demand wavered", are_steady_served)

    DEMAND.update(wavering)
    set_limits(WARMING_LIMIT)
    call("PUT", f"/centers/{failed}/report", {"capacity": CAPACITY}, 204)


def correct(center, region, expected=204):
    began = time.monotonic()
    call("PUT", f"/centers/{center}", {"region": region, "warming_limit": WARMING_LIMIT}, expected)
    print(f"a correction to {region} got {expected} in {time.monotonic() - began:.3f} s")
    return call("GET", "/status")["centers"][center]


def serve_with_headroom():
    """Every edge wants more headroom than there's room for, so each asks every center."""
    RESTRICTED.clear()
    for name in CLASSES:
        call("PUT", f"/classes/{name}", {"regions": None, "headroom_percent": 100}, 204)
    call("DELETE", "/regions/region-0/evacuation", expected=204)
    call("DELETE", f"/centers/{BUSY}/evacuation", expected=204)
    run_until("granted all the headroom that fits", has_most_headroom)

    began = time.monotonic()
    assert call("GET", "/regions/region-0/preview")["settled"]["unserved"] == 0
    print(f"previewed with headroom in {time.monotonic() - began:.1f} s")

    began = time.monotonic()
    call("PUT", "/regions/region-0/evacuation", expected=204)
    print(f"began an evacuation with headroom in {time.monotonic() - began:.2f} s")
    centers = call("GET", "/status")["centers"].values()
    assert all(center["headroom"] == 0 for center in centers if center["is_evacuated"])
    run_until("emptied the region into what was headroom", is_emptied)

    centers = call("GET", "/status")["centers"]
    roomiest = max(centers, key=lambda name: centers[name]["headroom"])
    assert correct(roomiest, "region-8")["headroom"] > 0
    joined = correct(roomiest, "region-0")
    assert joined["is_evacuated"] and joined["headroom"] == 0


server = start()
try:
    for center, region in REGIONS.items():
        call("PUT", f"/centers/{center}", {"region": region, "warming_limit": WARMING_LIMIT}, 204)
        call("PUT", f"/centers/{center}/report", {"capacity": CAPACITY}, 204)
    for name in CLASSES:
        call("PUT", f"/classes/{name}", {"regions": RESTRICTED.get(name)}, 204)

    run_until("served everyone", lambda status: unserved(status) == 0)
    report("one-too-many", 409)
    call("PUT", "/classes/one-too-many", {"regions": None}, 409)

    began = time.monotonic()
    assert call("GET", "/regions/region-0/preview")["settled"]["unserved"] == 0
    print(f"previewed in {time.monotonic() - began:.1f} s")

    call("PUT", "/regions/region-0/evacuation", expected=204)
    server.kill()
    server.wait()
    server = start()
    run_until("emptied the region", is_emptied)

    restricted = Counter()
    for edge in EDGES:
        restricted.update(call("GET", f"/edges/{edge}/splits")["splits"][CLASSES[0]]["assigned"])
    assert correct(max(restricted, key=restricted.get), "region-7", 409)["region"] == "region-1"

    # Every edge has unserved visitors, who want the same warming limits as the evacuation.
    assert not is_emptied_as_demand_grows(call("GET", "/status"))
    for edge in EDGES:
        report_and_confirm(edge)
    call("PUT", f"/centers/{BUSY}/evacuation", expected=204)
    began = time.monotonic()
    assert call("GET", "/regions/region-7/preview")["now"]["served"] > 0
    print(f"previewed during an evacuation in {time.monotonic() - began:.1f} s")
    run_until("emptied a center as demand grew", is_emptied_as_demand_grows)

    fail_center_as_demand_wavers()

    # This one change rewrites every edge.
    RESTRICTED[CLASSES[1]] = ["region-7"]
    call("PUT", f"/classes/{CLASSES[1]}", {"regions": ["region-7"]}, 204)
    run_until("restricted a class", lambda _: True)

    serve_with_headroom()

    server.terminate()
    assert server.wait(30) == 0, "the server didn't stop cleanly"
finally:
    server.kill()
