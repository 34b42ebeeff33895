import random
import ./model { World }
import ./samples { player }

fn verdicts_in(world: World, players: Map<Text, Player>) -> Map<Text, Text> {
  Map.of(players.keys(), name => (name, world.outcome(players[name].abilities).verdict))
}

test "a roadmap agrees with taking each step and trying everything again" (seed: u64) {
  set_time_limit(120s)
  var rng = random.new(seed)
  var world = if rng.below(2) == 0 {
    model.some_world(edit rng)
  } else {
    model.some_tangle(edit rng)
  }

  count = rng.below(6)
  (players, max_steps) = (model.some_players(edit rng, count), 1 + rng.below(4))
  (roadmap, names) = (plan(world.joined(), players, max_steps), players.keys())
  var before = verdicts_in(world, players)
  for step in roadmap.steps {
    blocked = names.filter(name => before[name] == "blocked")
    by_work = blocked.sorted_by(name => (world.least_work(players[name].abilities).0, name))
    expect by_work.first() == some(step.profile)
    expect step.drop == work.list_for(world.joined(), players[step.profile]).work.map(entry => {
      Dropped { chapter: entry.chapter, scene: entry.scene, ability: entry.ability }
    })

    world = world.without(step.drop.map(each => (each.scene, each.ability)))
    after = verdicts_in(world, players)
    changed = names.filter(name => after[name] != before[name])
    expect step.would_finish == changed.filter(name => after[name] == "can_finish")
    expect step.would_be_unknown == changed.filter(name => after[name] != "can_finish")
    expect changed.has(step.profile)
    before = after
  }

  expect roadmap.still_blocked == names.filter(name => before[name] == "blocked")
  expect roadmap.still_unknown == names.filter(name => before[name] == "unknown")
  expect roadmap.steps.size <= max_steps and roadmap.cut_short is none
  expect roadmap.steps.size == max_steps or roadmap.still_blocked.is_empty()
}

test "a step is credited with a profile that goes from unknown to finishing" {
  scenes = [
    game.Scene { ..samples.scene("dock", []), next: [1, 2] },
    game.Scene { ..samples.scene("cliff", [("grip", 1)]), next: [4] },
    samples.scene("cave", [("hearing", 1)]),
    samples.untested("tunnel"),
  ]
  players: Map<Text, Player> = Map.of_pairs([("ann", player([("hearing", 1)])), ("bo", player([]))])
  steps = plan(samples.build(scenes), players, 10).steps
  expect steps.map(step => (step.profile, step.would_finish)) == [("bo", ["ann", "bo"])]
}

test "a roadmap that's cut short says so, and its credits are still exact" {
  pairs = samples.rival_pairs(40)
  lefts = Player { abilities: Map.of(List.filled_by(39, n => "left{n}"), name => (name, 1)) }
  alone = plan(pairs, Map.of_pairs([("ann", player([])), ("bo", player([]))]), 10)
  expect alone.cut_short == some(true) and alone.steps.size == 1
  expect alone.steps[0].drop.size == 40 and alone.steps[0].would_finish == ["ann", "bo"]

  both = plan(pairs, Map.of_pairs([("ann", player([])), ("bo", lefts)]), 10)
  expect both.steps.map(step => (step.profile, step.drop.size, step.would_finish))
    == [("bo", 1, ["bo"]), ("ann", 39, ["ann"])]
  expect both.cut_short == some(true) and both.still_blocked.is_empty()
}
