import random
import ./game { Levels }
import ./model
import ./samples { build, option, player, scene }

test "of two rival options, the one that replaces more is kept" {
  scenes = [
    scene("bell", [("hearing", 1)]),
    scene("fog", [("sight", 1)]),
    scene("mist", [("sight", 1)]),
  ]
  options = [option("captions", "hearing"), option("zoom", "sight", excludes: ["captions"])]
  expect find(build(scenes, options), player([]))
    == Shortest { demands: [Demand { at: 0, ability: "hearing" }], is_cut_short: false }
}

test "forty pairs of rivals are cut short, with one demand from each" {
  found = find(samples.rival_pairs(40), player([]))
  expect found.is_cut_short
    and found.demands.map(demand => demand.at) == List.filled_by(40, at => at)
}

test "the list is as short as trying everything finds, and leaves as few untested" (seed: u64) {
  var rng = random.new(seed)
  for world in [model.some_world(edit rng), model.some_tangle(edit rng)] {
    (joined, abilities) = (world.joined(), model.some_levels(edit rng, 4))
    found = find(joined, Player { abilities })
    eased = world.without(found.demands.map(each => (joined.scenes[each.at].name, each.ability)))
    (length, untested) = world.least_work(abilities)
    expect not found.is_cut_short and found.demands.size == length
    expect eased.least_work(abilities) == (0, untested)
    expect needs_at_least(length, joined, Player { abilities })
    expect not needs_at_least(length + 1, joined, Player { abilities })
  }
}

test "a tie doesn't depend on the order in which demands were recorded" (seed: u64) {
  var rng = random.new(seed), world = model.some_tangle(edit rng)
  before = find(world.joined(), player([]))
  for _, edit demands in world.tested {
    demands = Levels.of(demands.entry_list().reversed(), entry => (entry.key, entry.value))
  }

  expect find(world.joined(), player([])) == before
}

test "a search that's cut short rules out no length" {
  pairs = samples.rival_pairs(40)
  expect needs_at_least(5, pairs, player([])) and not needs_at_least(41, pairs, player([]))
  expect not needs_at_least(40, pairs, player([]))
}
