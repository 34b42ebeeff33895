import ./samples { player }

fn captions() -> Option {
  Option {
    name: "captions",
    replaces: Set.of(["hearing"]),
    introduces: Map.of_pairs([("reading", 2)]),
  }
}

fn noisy(name: Str, next: Size) -> Scene {
  Scene { chapter: "one", name, demands: Map.of_pairs([("hearing", 2)]), next: [next] }
}

test "an option suits only a player who meets all that it introduces" {
  expect captions().suits(player([("reading", 2)]))
  expect not captions().suits(player([("reading", 1)]))
  expect not captions().suits(player([("hearing", 9)]))
}

test "a demand is a hurdle only to a player who is below its level" {
  build = Build([noisy("bell", 1)], [])
  expect build.course_for(player([("hearing", 2)])).is_open(0, BitSet())
  expect not build.course_for(player([("hearing", 1)])).is_open(0, BitSet())
}

test "an option only removes a hurdle in the scenes where it works" {
  build = Build(
    [noisy("bell", 1), noisy("horn", 2)],
    [Option { ..captions(), only_in: Set.of(["bell"]) }],
  )
  seen = build.course_for(player([]))
  expect seen.is_open(0, BitSet.of([0])) and not seen.is_open(1, BitSet.of([0]))
}

test "an exclusion counts both ways" {
  clean = Option { name: "clean-screen", replaces: Set(), excludes: Set.of(["captions"]) }
  menu = Build([noisy("bell", 1)], [captions(), clean]).menu_for(player([]))
  expect menu.clashes(0, BitSet.of([1])) and menu.clashes(1, BitSet.of([0]))
}

test "a demand is dropped from its own scene alone, and an untested scene stays untested" {
  build =
    Build([noisy("bell", 1), noisy("horn", 2), Scene { ..noisy("cave", 3), demands: none }], [])
  eased =
    build.without([Demand { at: 1, ability: "hearing" }, Demand { at: 2, ability: "hearing" }])
  expect eased.scenes.map(scene => scene.demands?.size) == [some(1), some(0), none]
}
