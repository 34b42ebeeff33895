import ./game { Scene }
import ./samples { build, option, player, scene, untested }

// From the dock, either of these scenes ends the game.
fn fork(left: Scene, right: Scene) -> Build {
  scenes = [Scene { ..scene("dock", []), next: [1, 2] }, Scene { ..left, next: [3] }, right]
  build(scenes, [option("captions", "hearing")])
}

test "the cheapest route has the fewest demands left, given the player and the settings" {
  shore = fork(scene("cave", [("hearing", 1), ("sight", 1)]), scene("cliff", [("grip", 1)]))
  expect cheapest(shore, player([]), BitSet())
    == Crossing { route: [0, 2, 3], cost: Cost { drops: 1, unknowns: 0 } }
  expect cheapest(shore, player([("sight", 1)]), BitSet.of([0]))
    == Crossing { route: [0, 1, 3], cost: Cost { drops: 0, unknowns: 0 } }
}

test "an untested scene costs less than a demand, and more than nothing" {
  shore = fork(untested("cave"), scene("cliff", [("grip", 1)]))
  expect cheapest(shore, player([]), BitSet())
    == Crossing { route: [0, 1, 3], cost: Cost { drops: 0, unknowns: 1 } }
  expect cheapest(shore, player([("grip", 1)]), BitSet()).route == [0, 2, 3]
}

test "the demands in the way go by scene, and then by ability" {
  storm = scene("storm", [("sight", 1), ("hearing", 1), ("grip", 2), ("aim", 1)])
  stormy = build([storm, scene("darts", [("aim", 2)])], [option("captions", "hearing")])
  demands = in_the_way([0, 1, 2], stormy, player([("aim", 1)]), BitSet.of([0]))
  expect demands.map(demand => "{demand.at} {demand.ability}") == ["0 grip", "0 sight", "1 aim"]
}
