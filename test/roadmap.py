#!/usr/bin/env python3
"""Asks for a roadmap on the largest game with no rival options, and then carries it out."""
import random

from support.limits import ABILITIES, PROFILES, SCENES, densest_layout
from support.service import add_game, call, put, running, timed

rng = random.Random(1)


def places(entries):
    return [(entry["scene"], entry["ability"]) for entry in entries]


def add_rival_pairs():
    """40 scenes in a row, each with two demands of its own whose options exclude each other."""
    pairs = {f"s{at}": [f"left{at}", f"right{at}"] for at in range(40)}
    build = add_game(sum(pairs.values(), [])) + "/builds/1.0"
    put(build, {"chapters": [{"name": "one", "scenes": [{"name": name} for name in pairs]}]})
    for scene, (left, right) in pairs.items():
        put(f"{build}/scenes/{scene}/test", {"demands": {left: 1, right: 1}})
        put(f"{build}/options/{left}", {"replaces": [left], "introduces": {}})
        put(f"{build}/options/{right}", {"replaces": [right], "introduces": {}, "excludes": [left]})
    return build


with running():
    listed = timed("POST", f"{add_rival_pairs()}/work", {"abilities": {}})
    assert [entry["scene"] for entry in listed["work"]] == [f"s{at}" for at in range(40)]
    assert (listed["after"]["verdict"], listed["cut_short"]) == ("can_finish", True)

    game = add_game(ABILITIES)
    build = f"{game}/builds/1.0"
    put(build, densest_layout(SCENES, chapter_size=100))
    demands = {}
    for scene in SCENES:
        demands[scene] = {name: rng.randint(1, 3) for name in rng.sample(ABILITIES, 30)}
        put(f"{build}/scenes/{scene}/test", {"demands": demands[scene]})
    for number in range(200):
        design = {"replaces": [ABILITIES[number // 2]], "introduces": {rng.choice(ABILITIES): 2}}
        put(f"{build}/options/o{number}", design | {"only_in": rng.sample(SCENES, 900)})
    for name in PROFILES:
        levels = {each: rng.randint(0, 3) for each in ABILITIES}
        put(f"{game}/profiles/{name}", {"abilities": levels})

    roadmap = timed("GET", f"{build}/roadmap")
    assert len(roadmap["steps"]) == 10 and "cut_short" not in roadmap
    helped = [name for step in roadmap["steps"] for name in step["would_finish"]]
    assert sorted(helped + roadmap["still_blocked"]) == PROFILES
    assert roadmap["still_unknown"] == []

    for step in roadmap["steps"]:
        listed = call("GET", f"{build}/work/{step['for']}", status=200)[1]
        assert places(listed["work"]) == places(step["drop"])
        assert step["for"] in step["would_finish"]
        for scene, ability in places(step["drop"]):
            del demands[scene][ability]
        for scene in {entry["scene"] for entry in step["drop"]}:
            put(f"{build}/scenes/{scene}/test", {"demands": demands[scene]})
        assert call("GET", f"{build}/check/{step['for']}")[1] == listed["after"]
