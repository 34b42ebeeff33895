#!/usr/bin/env python3
"""Starts builds from the largest that there can be, and once while testers are recording it."""
import time
from concurrent.futures import ThreadPoolExecutor

from support.service import PORT, add_game, call, put, running, timed

abilities, scenes, options = (
    [f"{kind}{number:03}".ljust(64, "x") for number in range(count)]
    for kind, count in [("ability", 200), ("scene", 1000), ("option", 200)]
)


def layout(names):
    outlines = [{"name": name, "next": names[at + 1 : at + 51]} for at, name in enumerate(names)]
    return {"chapters": [{"name": "all", "scenes": outlines}]}


def demands(level):
    return dict.fromkeys(abilities[:30], level)


def design(name, only_in):
    return {
        "replaces": abilities,
        "introduces": dict.fromkeys(abilities, 1),
        "excludes": [other for other in options if other != name],
        "only_in": only_in,
    }


def start(build, body):
    began = time.monotonic()
    put(f"{builds}/{build}", body)
    print(f"PUT builds/{build}: {time.monotonic() - began:.2f} s", flush=True)


def carried_in(build):
    listed = timed("GET", f"{builds}/{build}/scenes")
    assert {scene["status"] for scene in listed} == {"unknown"}
    return [scene["carried"] for scene in listed]


def record(names):
    """Records these scenes of 1.1 in order, through the second copy of the server."""
    for name in names:
        call("PUT", f"{builds}/1.1/scenes/{name}/test", {"demands": demands(2)}, 204, PORT + 1)
        time.sleep(0.05)


with running(), running(PORT + 1):
    game = add_game(abilities)
    builds = f"{game}/builds"
    put(f"{builds}/1.0", layout(scenes))
    for name in scenes:
        put(f"{builds}/1.0/scenes/{name}/test", {"demands": demands(1)})
    for name in options:
        put(f"{builds}/1.0/options/{name}", {"replaces": [], "introduces": {}})
    for name in options:
        put(f"{builds}/1.0/options/{name}", design(name, scenes))

    old, fresh = {"from": "1.0", "demands": demands(1)}, {"from": "1.1", "demands": demands(2)}
    start("1.1", {"from": "1.0"})
    assert carried_in("1.1") == [old] * 1000
    assert timed("GET", f"{builds}/1.1/options") == {name: design(name, scenes) for name in options}

    kept = scenes[:-1]
    with ThreadPoolExecutor(2) as pool:
        testers = [pool.submit(record, kept[number:80:2]) for number in range(2)]
        start("1.2", {"from": "1.1", **layout(kept)})
    for tester in testers:
        tester.result()

    # It has each tester's records up to some moment, and no scene is left without demands.
    carried = carried_in("1.2")
    for share in [carried[0::2], carried[1::2]]:
        count = share.count(fresh)
        assert share == [fresh] * count + [old] * (len(share) - count)
    assert timed("GET", f"{builds}/1.2/options") == {name: design(name, kept) for name in options}

    # Neither a refused edit nor a withdrawn test loses anything.
    partial = {"replaces": abilities, "introduces": {}, "excludes": []}
    refusal = call("PUT", f"{builds}/1.1/options/{options[0]}", partial, 400)[1]
    assert refusal["field"] == "only_in"
    assert timed("GET", f"{builds}/1.1/options")[options[0]] == design(options[0], scenes)
    for name in kept[:80]:
        call("DELETE", f"{builds}/1.1/scenes/{name}/test", status=204)
    assert carried_in("1.1") == [old] * 1000

    profiles = [f"profile{number:03}".ljust(64, "x") for number in range(500)]
    for name in profiles:
        put(f"{game}/profiles/{name}", {"abilities": {}})
    roadmap = timed("GET", f"{builds}/1.1/roadmap")
    assert roadmap == {"steps": [], "still_blocked": [], "still_unknown": profiles}
