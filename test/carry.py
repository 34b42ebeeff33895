#!/usr/bin/env python3
"""Starts builds from the largest that there can be, and once while testers are recording it."""
import time
from concurrent.futures import ThreadPoolExecutor

from support.limits import ABILITIES, OPTIONS, PROFILES, SCENES, densest_layout
from support.service import PORT, add_game, call, put, running, timed


def demands(level):
    return dict.fromkeys(ABILITIES[:30], level)


def design(name, only_in):
    return {
        "replaces": ABILITIES,
        "introduces": dict.fromkeys(ABILITIES, 1),
        "excludes": [other for other in OPTIONS if other != name],
        "only_in": only_in,
    }


def start(build, body):
    began = time.monotonic()
    put(f"{builds}/{build}", body)
    print(f"PUT builds/{build}: {time.monotonic() - began:.2f} s", flush=True)


def carried_in(build):
    listed = timed("GET", f"{builds}/{build}/scenes")
    assert {scene["status"] for scene in listed} == {"unknown"}
    return [scene["carried"] for scene in listed]


def record(names):
    """Records these scenes of 1.1 in order, through the second copy of the server."""
    for name in names:
        call("PUT", f"{builds}/1.1/scenes/{name}/test", {"demands": demands(2)}, 204, PORT + 1)
        time.sleep(0.05)


with running(), running(PORT + 1):
    game = add_game(ABILITIES)
    builds = f"{game}/builds"
    put(f"{builds}/1.0", densest_layout(SCENES))
    for name in SCENES:
        put(f"{builds}/1.0/scenes/{name}/test", {"demands": demands(1)})
    for name in OPTIONS:
        put(f"{builds}/1.0/options/{name}", {"replaces": [], "introduces": {}})
    for name in OPTIONS:
        put(f"{builds}/1.0/options/{name}", design(name, SCENES))

    old, fresh = {"from": "1.0", "demands": demands(1)}, {"from": "1.1", "demands": demands(2)}
    start("1.1", {"from": "1.0"})
    assert carried_in("1.1") == [old] * 1000
    assert timed("GET", f"{builds}/1.1/options") == {name: design(name, SCENES) for name in OPTIONS}

    kept = SCENES[:-1]
    with ThreadPoolExecutor(2) as pool:
        testers = [pool.submit(record, kept[number:80:2]) for number in range(2)]
        start("1.2", {"from": "1.1", **densest_layout(kept)})
    for tester in testers:
        tester.result()

    # It has each tester's records up to some moment, and no scene is left without demands.
    carried = carried_in("1.2")
    for share in [carried[0::2], carried[1::2]]:
        count = share.count(fresh)
        assert share == [fresh] * count + [old] * (len(share) - count)
    assert timed("GET", f"{builds}/1.2/options") == {name: design(name, kept) for name in OPTIONS}

    # Neither a refused edit nor a withdrawn test loses anything.
    partial = {"replaces": ABILITIES, "introduces": {}, "excludes": []}
    refusal = call("PUT", f"{builds}/1.1/options/{OPTIONS[0]}", partial, 400)[1]
    assert refusal["field"] == "only_in"
    assert timed("GET", f"{builds}/1.1/options")[OPTIONS[0]] == design(OPTIONS[0], SCENES)
    for name in kept[:80]:
        call("DELETE", f"{builds}/1.1/scenes/{name}/test", status=204)
    assert carried_in("1.1") == [old] * 1000

    for name in PROFILES:
        put(f"{game}/profiles/{name}", {"abilities": {}})
    roadmap = timed("GET", f"{builds}/1.1/roadmap")
    assert roadmap == {"steps": [], "still_blocked": [], "still_unknown": PROFILES}
