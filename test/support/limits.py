"""The parts of a game that's as large as the service allows."""


def longest_names(kind, count):
    """Names of 64 characters, in sorted order."""
    return [f"{kind}{number:03}".ljust(64, "x") for number in range(count)]


ABILITIES = longest_names("ability", 200)
SCENES = longest_names("scene", 1000)
OPTIONS = longest_names("option", 200)
PROFILES = longest_names("profile", 500)


def densest_layout(scenes, chapter_size=len(SCENES)):
    """A build's body, in which each scene links to the next 50 of its chapter."""
    starts = range(0, len(scenes), chapter_size)
    return {"chapters": [densest_chapter(scenes[at : at + chapter_size]) for at in starts]}


def densest_chapter(scenes):
    outlines = [{"name": name, "next": scenes[at + 1 : at + 51]} for at, name in enumerate(scenes)]
    return {"name": scenes[0], "scenes": outlines}
