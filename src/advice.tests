import ./game { Scene }
import ./samples { build, option, player, scene, untested }

test "captions are given to a player who needs them and can read them" {
  noisy =
    build([scene("bell", [("hearing", 1)])], [option("captions", "hearing", [("reading", 2)])])
  expect advise(noisy, player([("reading", 2)]))
    == Advice { verdict: :can_finish, settings: BitSet.of([0]), route: [0, 1] }
  expect advise(noisy, player([("reading", 2), ("hearing", 1)])).settings.is_empty()
  expect advise(noisy, player([("reading", 1)]))
    == Advice { verdict: :blocked, settings: BitSet(), route: [0] }
}

test "two options can't make up for each other's demands" {
  options = [
    option("captions", "hearing", [("reading", 1)]),
    option("narrator", "reading", [("hearing", 1)]),
  ]
  expect advise(build([scene("bell", [("hearing", 1)])], options), player([])).verdict == :blocked
}

test "an untested scene makes the answer unknown, even for a player who can do anything" {
  expect advise(build([scene("dock", []), untested("cave")]), player([("hearing", 99)])).verdict
    == :unknown
}

test "a player is blocked by a scene that lies beyond an untested one" {
  advice = advise(build([untested("cave"), scene("bell", [("hearing", 1)])]), player([]))
  expect advice.verdict == :blocked and advice.route == [0, 1]
}

test "an option is used sooner than an untested way around" {
  scenes = [
    Scene { ..scene("dock", []), next: [1, 2] },
    Scene { ..untested("cave"), next: [3] },
    scene("bell", [("hearing", 1)]),
  ]
  expect advise(build(scenes, [option("captions", "hearing")]), player([]))
    == Advice { verdict: :can_finish, settings: BitSet.of([0]), route: [0, 2, 3] }
}
