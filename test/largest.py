#!/usr/bin/env python3
"""Fills a game up to every limit, checks that one more is refused, and asks about it."""
import random
from concurrent.futures import ThreadPoolExecutor

from support.limits import ABILITIES, OPTIONS, PROFILES, SCENES, densest_layout
from support.service import PORT, add_game, call, put, running, timed

rng = random.Random(1)
abilities = list(ABILITIES)  # Its last name is replaced by the one that wins a race.


def race_for_last_place(path, body):
    """Two copies of the server are each asked for two more, when there's room for one."""
    def add(number):
        return call("PUT", f"{path}/last{number}", body, port=PORT + number % 2)[0]

    with ThreadPoolExecutor(4) as pool:
        statuses = list(pool.map(add, range(4)))
    assert sorted(statuses) == [204, 409, 409, 409], statuses
    return f"{path}/last{statuses.index(204)}"


def fill(path, bodies):
    *first, last = bodies
    for name in first:
        put(f"{path}/{name}", bodies[name])
    call("DELETE", race_for_last_place(path, bodies[last]), status=204)
    put(f"{path}/{last}", bodies[last])
    put(f"{path}/{last}", bodies[last])  # One that's there can still be changed.


def design(number):
    return {
        "replaces": rng.sample(abilities, 2),
        "introduces": {name: 2 for name in rng.sample(abilities, 2)},
        "excludes": OPTIONS[number - number % 4 : number],  # They come in groups of four rivals.
        "only_in": rng.sample(SCENES, 900),
    }


def player():
    lacking = set(rng.sample(abilities, rng.randrange(60)))
    return {"abilities": {name: 0 if name in lacking else 3 for name in abilities}}


with running(), running(PORT + 1):
    game = add_game(abilities[:-1])
    abilities[-1] = race_for_last_place(f"{game}/abilities", {"description": "x"}).split("/")[-1]

    build = f"{game}/builds/1.0"
    put(build, densest_layout(SCENES, chapter_size=100))
    too_many = {"demands": dict.fromkeys(abilities[:31], 1)}
    call("PUT", f"{build}/scenes/{SCENES[0]}/test", too_many, 400)
    for scene in SCENES:
        demands = {name: rng.randint(1, 3) for name in rng.sample(abilities, 30)}
        put(f"{build}/scenes/{scene}/test", {"demands": demands})

    fill(f"{build}/options", {name: design(number) for number, name in enumerate(OPTIONS)})
    fill(f"{game}/profiles", {name: player() for name in PROFILES})

    assert len(timed("GET", f"{game}/abilities")) == 200
    assert len(timed("GET", f"{build}/scenes")) == 1000
    assert len(timed("GET", f"{build}/options")) == 200
    assert len(timed("GET", f"{game}/profiles")) == 500
    able = timed("POST", f"{build}/check", {"abilities": dict.fromkeys(abilities, 3)})
    assert (able["verdict"], able["settings"]) == ("can_finish", [])

    report = timed("GET", f"{build}/report?fixes=100000")
    assert {each["verdict"] for each in report["profiles"]} == {"can_finish", "blocked"}
    assert report["fixes"][0]["would_finish"]
    for standing in report["profiles"][:3]:
        finding = timed("GET", f"{build}/check/{standing['profile']}")
        assert finding["verdict"] == standing["verdict"]
        blocking = finding.get("first_blocking_scene", {}).get("scene")
        assert blocking == standing.get("first_blocking_scene")
        listed = timed("GET", f"{build}/work/{standing['profile']}")
        assert bool(listed["work"]) == (blocking is not None)

    assert timed("POST", f"{build}/work", {"abilities": {}})["after"]["verdict"] == "can_finish"

    call("DELETE", game, status=204)
