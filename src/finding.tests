import random
import ./game { Levels }
import ./model { Attempt, Outcome, World }
import ./samples { build, option, player, scene, untested }

fn barriers(finding: Finding) -> List<Barrier> {
  (finding.first_blocking_scene else panic("nothing blocks the player")).barriers
}

test "a route shows which of its scenes are passable, unknown and blocked" {
  scenes = [scene("dock", []), untested("cave"), scene("bell", [("hearing", 2)]), untested("lamp")]
  finding = find(build(scenes), player([("hearing", 1)]))
  expect finding.route.map(visit => visit.status) == [:passable, :unknown, :blocked]
  expect finding.unknown_scenes == ["cave", "lamp"]
  expect barriers(finding)
    == [Barrier { ability: "hearing", demanded: 2, player_has: 1, options: [] }]
}

test "a barrier says what its option would demand" {
  noisy =
    build([scene("bell", [("hearing", 1)])], [option("captions", "hearing", [("reading", 2)])])
  expect barriers(find(noisy, player([])))[0].options
    == [RuledOut { option: "captions", demands_too_much: ["reading"], clashes_with: [] }]
}

test "a barrier says which setting its option clashes with" {
  scenes = [scene("bell", [("hearing", 1)]), scene("fog", [("sight", 1)])]
  options = [option("captions", "hearing"), option("zoom", "sight", excludes: ["captions"])]
  finding = find(build(scenes, options), player([]))
  expect finding.settings == ["captions"]
  expect barriers(finding)[0].options
    == [RuledOut { option: "zoom", demands_too_much: [], clashes_with: ["captions"] }]
}

// Each barrier's ability and options, for a player with no abilities who's blocked at the end.
fn last_barriers(scenes: [Scene], options: [Option]) -> List<(Text, List<RuledOut>)> {
  finding = find(build(copy scenes, options), player([]))
  expect finding.verdict == :blocked
  expect finding.first_blocking_scene?.scene == scenes.last()?.name
  barriers(finding).map(barrier => (barrier.ability, barrier.options))
}

fn clashing(name: Str, rival: Str) -> RuledOut {
  RuledOut { option: name, demands_too_much: [], clashes_with: [rival] }
}

fn modes(easy_replaces: [Text]) -> List<Option> {
  [
    Option { name: "easy-mode", replaces: Set.of(easy_replaces) },
    Option {
      name: "story-mode",
      replaces: Set.of(["reaction", "mashing"]),
      excludes: Set.of(["easy-mode"]),
    },
  ]
}

test "an option isn't ruled out by a rival that it makes needless" {
  boss = scene("boss", [("hearing", 1), ("mashing", 1), ("reaction", 1)])
  expect last_barriers([boss], modes(["reaction"])) == [("hearing", [])]
}

test "an option isn't ruled out by a setting that it can stand in for on the way" {
  scenes = [scene("chase", [("reaction", 1)]), scene("boss", [("hearing", 1), ("mashing", 1)])]
  expect last_barriers(scenes, modes(["reaction"])) == [("hearing", [])]
}

test "an option is ruled out by a setting that the way there can't do without" {
  scenes = [
    scene("chase", [("reaction", 1), ("sight", 1)]),
    scene("boss", [("hearing", 1), ("mashing", 1)]),
  ]
  expect last_barriers(scenes, modes(["reaction", "sight"]))
    == [("hearing", []), ("mashing", [clashing("story-mode", "easy-mode")])]
}

test "of two demands whose options are rivals, the later name is the barrier" {
  options = [option("captions", "hearing"), option("zoom", "sight", excludes: ["captions"])]
  expect last_barriers([scene("storm", [("sight", 1), ("hearing", 1)])], options)
    == [("sight", [clashing("zoom", "captions")])]
}

test "an option that demands too much also names its rival for a later demand" {
  options = [
    option("captions", "hearing", [("reading", 1)]),
    option("zoom", "sight", excludes: ["captions"]),
  ]
  captions = RuledOut { ..clashing("captions", "zoom"), demands_too_much: ["reading"] }
  expect last_barriers([scene("storm", [("hearing", 1), ("sight", 1)])], options)
    == [("hearing", [captions])]
}

test "an option isn't ruled out by a setting that another route does without" {
  scenes = [
    Scene { ..scene("fork", []), next: [1, 2] },
    Scene { ..scene("cliff", [("sight", 1)]), next: [3] },
    scene("cave", [("hearing", 1)]),
    scene("boss", [("mashing", 1), ("reading", 1)]),
  ]
  options = [
    option("auto-mash", "mashing", excludes: ["zoom"]),
    option("captions", "hearing"),
    option("zoom", "sight"),
  ]
  expect last_barriers(scenes, options) == [("reading", [])]
}

test "a demand that a usable option replaces isn't listed as a barrier" {
  stormy = build([scene("storm", [("sight", 1), ("hearing", 1)])], [option("captions", "hearing")])
  expect barriers(find(stormy, player([]))).map(barrier => barrier.ability) == ["sight"]
}

test "a finding agrees with trying every choice of options on every route" (seed: u64) {
  var rng = random.new(seed)
  (world, abilities) = (model.some_world(edit rng), model.some_levels(edit rng, 2))
  found = find(world.joined(), Player { abilities })

  blocked_at = found.first_blocking_scene.map(block => block.scene)
  expect Outcome { verdict: found.verdict.name, blocked_at } == world.outcome(abilities)
  expect blocked_at is none or not barriers(found).is_empty()
  expect found.cut_short is none

  // The route can be played with the settings, and with none of them left out.
  settings = world.options.filter(each => found.settings.has(each.name))
  played = Attempt {
    scenes: found.route.map(visit => visit.scene),
    is_blocked: blocked_at is not none,
  }

  expect model.may_recommend(settings, abilities)
    and world.attempts(abilities, settings).has(played)
  for name in found.settings {
    expect not world.attempts(abilities, settings.filter(each => each.name != name)).has(played)
  }

  for chapter in world.chapters {
    for each in chapter.scenes {
      expect found.unknown_scenes.has(each.name) == not world.tested.has(each.name)
    }
  }
}

// Calls `check` with each of some random games that blocks its player.
fn with_blocked_players(seed: u64, check: fn(World, Levels, Block)) {
  var rng = random.new(seed)
  for round in 0..10 {
    world = if round < 2 { model.some_world(edit rng) } else { model.some_boss_fight(edit rng) }
    abilities = model.some_levels(edit rng, 4)
    found = find(world.joined(), Player { abilities })
    if found.first_blocking_scene is some(block) { check(world, abilities, block) }
  }
}

test "dropping all the barriers lets the player past, and keeping any one doesn't" (seed: u64) {
  with_blocked_players(seed, (world, abilities, block) => {
    listed = block.barriers.map(barrier => barrier.ability)
    expect world.passes_without(abilities, block.scene, listed)
    for kept in listed {
      expect not world.passes_without(abilities, block.scene, listed.filter(each => each != kept))
    }
  })
}

test "the barriers are the demands that the model doesn't leave out" (seed: u64) {
  with_blocked_players(seed, (world, abilities, block) => {
    (demands, left_out) = (world.tested[block.scene], world.left_out(abilities, block.scene))
    staying = model.unmet(demands, abilities).filter(ability => not left_out.has(ability))
    expect block.barriers.map(barrier => barrier.ability) == staying
    for barrier in block.barriers {
      expect barrier.demanded == demands[barrier.ability]
      expect barrier.player_has == (abilities.get(barrier.ability) else 0)
    }
  })
}

// What the barrier has to list, if its clashes are with these settings.
fn reasons(options: [Option], abilities: Levels, settings: [Option]) -> List<RuledOut> {
  options.map(one => {
    rivals = settings.filter(other => one.excludes.has(other.name) or other.excludes.has(one.name))
    RuledOut {
      option: one.name,
      demands_too_much: model.unmet(one.introduces, abilities),
      clashes_with: rivals.map(other => other.name),
    }
  })
}

test "every option has a reason, and the clashes are with one set of needed settings" (seed: u64) {
  with_blocked_players(seed, (world, abilities, block) => {
    for ruled_out in block.barriers.flat_map(barrier => barrier.options) {
      expect not (ruled_out.demands_too_much.is_empty() and ruled_out.clashes_with.is_empty())
    }

    left_out = world.left_out(abilities, block.scene)
    expect world.usable_settings(abilities).any(settings => {
      is_named = block.barriers.all(barrier => {
        options = model.replacing(world.options, block.scene, barrier.ability)
        barrier.options == reasons(options, abilities, settings)
      })

      is_named
        and world.serves(settings, abilities, block.scene, left_out)
        and settings.all(one => {
          fewer = settings.filter(other => other.name != one.name)
          not world.serves(fewer, abilities, block.scene, left_out)
        })
    })
  })
}

test "a player is answered when each of many chapters has rival options and an untested way" {
  var scenes = List<Scene>(), options = List<Option>()
  for number in 0..40 {
    (at, storm) = (scenes.size, "storm{number}")
    scenes.push(Scene { ..scene("gate{number}", []), next: [at + 1, at + 2] })
    scenes.push(Scene { ..scene(storm, [("hearing", 1), ("sight", 1)]), next: [at + 3] })
    scenes.push(untested("tunnel{number}"))

    zoom = option("zoom{number}", "sight", excludes: ["captions{number}"])
    options.push(Option { ..option("captions{number}", "hearing"), only_in: Set.of([storm]) })
    options.push(Option { ..zoom, only_in: Set.of([storm]) })
  }

  finding = find(build(scenes, options), player([]))
  expect finding.verdict == :unknown and finding.settings.is_empty()
  expect finding.route.count(visit => visit.status is :unknown) == 40
  expect finding.cut_short == some(true)
}
