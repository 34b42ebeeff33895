#!/usr/bin/env python3
"""Asks about builds that are hard to search."""
import random
import time
from concurrent.futures import ThreadPoolExecutor

from support.service import add_game, call, put, running, timed

rng = random.Random(1)


def add_forks(game):
    """250 forks with a barred side each, rival options, and two late scenes that bar most."""
    build, scenes, demands = f"{game}/builds/forks", [], {}
    for fork in range(250):
        start, side, aside, way = (f"{kind}{fork}" for kind in ["start", "side", "aside", "way"])
        onward = [f"start{fork + 1}"] if fork < 249 else []
        scenes += [
            {"name": start, "next": [side, way]},
            {"name": side},
            {"name": aside, "next": onward},
            {"name": way, "next": onward},
        ]
        demands[start] = {f"a{number}": 1 for number in rng.sample(range(40), 5)}
        demands[side] = {f"a{number}": 1 for number in rng.sample(range(40, 60), 3)}
        demands[aside] = {}
        demands[way] = {f"a{number}": 1 for number in rng.sample(range(40), 5)}
    demands["start249"] = {"a40": 1, "a41": 1}
    demands["start240"] = {"a60": 1, "a61": 1}

    put(build, {"chapters": [{"name": "one", "scenes": scenes}]})
    for scene, levels in demands.items():
        put(f"{build}/scenes/{scene}/test", {"demands": levels})
    for number in [*range(40), 60, 61]:
        ability = f"a{number}"
        rivals = [f"a{number - 1}-full"] if number % 2 and not 20 < number < 60 else []
        path, design = f"{build}/options/{ability}", {"replaces": [ability], "introduces": {}}
        put(f"{path}-full", design | {"excludes": rivals})
        if number < 20:
            put(f"{path}-light", design | {"introduces": {"a62": 1}})
    return build


def add_boss(game):
    """999 scenes, and then one with 30 demands. Each of 200 options has about 16 rivals."""
    build, draw = f"{game}/builds/boss", random.Random(5)
    abilities, names = [f"a{number}" for number in range(60)], [f"s{at}" for at in range(1000)]
    scenes = [{"name": name, "next": names[at + 1 : at + 3]} for at, name in enumerate(names)]
    put(build, {"chapters": [{"name": "one", "scenes": scenes}]})
    demands = [draw.sample(abilities[:30], 3) for _ in range(999)]
    demands.append(draw.sample(abilities[15:], 29) + ["a62"])
    for name, demanded in zip(names, demands):
        put(f"{build}/scenes/{name}/test", {"demands": dict.fromkeys(demanded, 1)})
    for number in range(200):
        design = {"replaces": draw.sample(abilities, 2), "introduces": {}}
        rivals = [f"o{earlier:03}" for earlier in range(number) if draw.random() < 0.08]
        put(f"{build}/options/o{number:03}", design | {"excludes": rivals})
    return build


def add_half_tested(game):
    """300 chapters with a tested way and an untested one, and 30 pairs of rival options."""
    build, draw = f"{game}/builds/half-tested", random.Random(2)
    abilities, chapters, demands = [f"a{number}" for number in range(60)], [], {}
    for number in range(300):
        gate, known, other = (f"{kind}{number}" for kind in ["gate", "known", "other"])
        scenes = [{"name": gate, "next": [known, other]}, {"name": known, "next": []}]
        chapters.append({"name": gate, "scenes": scenes + [{"name": other}]})
        demands |= {gate: [], known: draw.sample(abilities, draw.randint(1, 2))}

    put(build, {"chapters": chapters})
    for scene, demanded in demands.items():
        put(f"{build}/scenes/{scene}/test", {"demands": dict.fromkeys(demanded, 1)})
    for number, ability in enumerate(abilities):
        rivals = [abilities[number - 1]] if number % 2 else []
        design = {"replaces": [ability], "introduces": {}, "excludes": rivals}
        put(f"{build}/options/{ability}", design)
    return build


def add_pigeonholes(game):
    """14 scenes that each need one of 13 spare buttons, and no two can share one."""
    build = f"{game}/builds/pigeonholes"
    put(build, {"chapters": [{"name": "one", "scenes": [{"name": f"s{at}"} for at in range(14)]}]})
    for at in range(14):
        put(f"{build}/scenes/s{at}/test", {"demands": {f"a{at}": 1}})
        for button in range(13):
            rivals = [f"a{earlier}-on-{button}" for earlier in range(at)]
            design = {"replaces": [f"a{at}"], "introduces": {}, "excludes": rivals}
            put(f"{build}/options/a{at}-on-{button}", design)
    return build


with running():
    game = add_game([f"a{number}" for number in range(63)])
    for number in range(500):
        able = {f"a{each}": 1 for each in range(62) if rng.random() < 0.5}
        put(f"{game}/profiles/p{number}", {"abilities": able | {"a62": int(number % 10 > 0)}})

    build = add_forks(game)
    report = timed("GET", f"{build}/report")
    stops = {each["profile"]: each.get("first_blocking_scene") for each in report["profiles"]}
    assert {None, "start240", "start249"} <= set(stops.values())
    best = report["fixes"][0]
    assert (best["kind"], best["scene"]) == ("skip_scene", "start249")
    assert best["would_finish"] == [name for name, stop in stops.items() if stop == "start249"]
    roadmap = timed("GET", f"{build}/roadmap")
    helped = [name for step in roadmap["steps"] for name in step["would_finish"]]
    assert sorted(helped + roadmap["still_blocked"]) == [name for name in stops if stops[name]]

    # Finding the barriers takes a search for each demand, and they all have to fit the time limit.
    build = add_boss(game)
    block = timed("POST", f"{build}/check", {"abilities": {}})["first_blocking_scene"]
    barriers = {each["ability"]: each["options"] for each in block["barriers"]}
    assert block["scene"] == "s999" and barriers["a62"] == []
    assert all(option["clashes_with"] for options in barriers.values() for option in options)
    listed = timed("POST", f"{build}/work", {"abilities": {}})
    assert ("s999", "a62") in [(entry["scene"], entry["ability"]) for entry in listed["work"]]

    # Nobody can be blocked here, and it's only hard to say which route has fewest untested scenes.
    build = add_half_tested(game)
    finding = timed("POST", f"{build}/check", {"abilities": {}})
    assert (finding["verdict"], finding["cut_short"]) == ("unknown", True)
    report = timed("GET", f"{build}/report")
    assert [each["verdict"] for each in report["profiles"]].count("unknown") > 490
    assert report["cut_short"] is True
    unknown = [each["profile"] for each in report["profiles"] if each["verdict"] == "unknown"]
    roadmap = timed("GET", f"{build}/roadmap")
    assert roadmap == {"steps": [], "still_blocked": [], "still_unknown": unknown}

    build = add_pigeonholes(game)
    with ThreadPoolExecutor() as pool:
        hopeless = pool.submit(call, "POST", f"{build}/check", {"abilities": {}})
        time.sleep(1)
        timed("GET", f"{game}/builds/forks/check/p1")
        assert not hopeless.done()  # Others are served meanwhile.
        assert hopeless.result() == (504, {"error": "the request took too long"})
