#!/usr/bin/env python3
"""Asks for a report on a long game with no rival options, which ends with 50 hard ways to win."""
import random

from support.service import add_game, put, running, timed

rng = random.Random(1)
eased, hard = ([f"{kind}{number}" for number in range(60)] for kind in ["eased", "hard"])
lead, endings = [f"lead{at}" for at in range(900)], [f"ending{at}" for at in range(50)]

with running():
    game = add_game(eased + hard)
    build = f"{game}/builds/1.0"
    scenes = [{"name": name} for name in lead] + [{"name": "hub", "next": endings}]
    scenes += [{"name": name, "next": []} for name in endings]
    put(build, {"chapters": [{"name": "one", "scenes": scenes}]})
    put(f"{build}/scenes/hub/test", {"demands": {}})
    for names, abilities in [(lead, eased), (endings, hard)]:
        for name in names:
            demands = dict.fromkeys(rng.sample(abilities, 30), 1)
            put(f"{build}/scenes/{name}/test", {"demands": demands})

    for ability in eased:
        put(f"{build}/options/{ability}", {"replaces": [ability], "introduces": {}})
    for number in range(500):
        able = {ability: 1 for ability in eased + hard if rng.random() < 0.5}
        put(f"{game}/profiles/p{number}", {"abilities": able})

    # Each ending has too many barriers for any fix but a skip to help.
    fixes = timed("GET", f"{build}/report?fixes=100")["fixes"]
    assert [(fix["kind"], fix["scene"]) for fix in fixes] == [("skip_scene", e) for e in endings]
    assert all(len(fix["would_finish"]) == 500 for fix in fixes)
