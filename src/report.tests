import random
import ./finding
import ./game { Levels }
import ./model { Outcome, World }
import ./samples { build, option, player, scene, untested }

fn summary(fix: RankedFix) -> Text {
  "{fix.kind} {fix.scene else "*"} {fix.ability else "*"}: {fix.would_finish.join(",")}"
    + "/{fix.would_be_unknown.join(",")}/{fix.would_get_further.join(",")}"
}

test "the fix that changes the most verdicts comes first, and of equals the smallest" {
  scenes = [scene("bell", [("hearing", 1)]), scene("fog", [("sight", 1)])]
  players: Map<Text, Player> = Map.of_pairs([
    ("able", player([("hearing", 1), ("sight", 1)])),
    ("blind", player([("hearing", 1)])),
    ("deaf", player([("sight", 1)])),
    ("deafblind", player([])),
    ("low-vision", player([("hearing", 2)])),
  ])
  expect summarize(build(scenes), players, 4).fixes.map(summary) == [
    "drop_demand fog sight: blind,low-vision//",
    "skip_scene fog *: blind,low-vision//",
    "drop_everywhere * sight: blind,low-vision//",
    "drop_demand bell hearing: deaf//deafblind",
  ]
}

test "a fix can help by freeing a rival option for a later scene" {
  scenes = [scene("bell", [("hearing", 1)]), scene("fog", [("sight", 1)])]
  options = [option("captions", "hearing"), option("zoom", "sight", excludes: ["captions"])]
  fixes = summarize(build(scenes, options), Map.of_pairs([("pat", player([]))]), 2).fixes
  expect fixes.map(summary) == ["drop_demand bell hearing: pat//", "drop_demand fog sight: pat//"]
}

test "a fix isn't credited with a finish through an untested scene" {
  scenes = [untested("cave"), scene("bell", [("hearing", 1)]), untested("lamp")]
  players: Map<Text, Player> =
    Map.of_pairs([("able", player([("hearing", 1)])), ("deaf", player([]))])
  report = summarize(build(scenes), players, 1)
  expect report.fixes.map(summary) == ["drop_demand bell hearing: /deaf/"]
  expect report.unknown_scenes
    == [Untested { scene: "cave", on_routes: 2 }, Untested { scene: "lamp", on_routes: 1 }]
}

test "of fixes that change as many verdicts, the one that lets more profiles finish comes first" {
  scenes = [
    scene("fog", [("sight", 1)]),
    game.Scene { ..scene("bell", [("hearing", 1)]), next: [2, 3] },
    game.Scene { ..scene("cliff", [("grip", 1)]), next: [4] },
    untested("cave"),
  ]
  players: Map<Text, Player> = Map.of_pairs([
    ("blind", player([("hearing", 1)])),
    ("deaf", player([("sight", 1), ("grip", 1)])),
    ("deafblind", player([])),
  ])
  expect summarize(build(scenes), players, 4).fixes.map(summary) == [
    "drop_demand bell hearing: deaf//",
    "skip_scene bell *: deaf//",
    "drop_everywhere * hearing: deaf//",
    "drop_demand fog sight: /blind/deafblind",
  ]
}

// Without a scene it drops the ability everywhere, and without an ability all that a scene demands.
fn with_fix(world: World, at: Text?, ability: Text?) -> World {
  var fixed = copy world
  for name, edit demands in fixed.tested {
    if at is none or at == some(name) {
      demands.retain((each, _) => ability is some(dropped) and each != dropped)
    }
  }

  fixed
}

// Makes the fix in a copy of the world, and sees who does better.
fn tried(
  world: World,
  players: Map<Text, Player>,
  kind: FixKind,
  at: Text?,
  ability: Text?,
) -> RankedFix {
  fixed = with_fix(world, at, ability)
  var fix = RankedFix {
    kind,
    scene: at,
    ability,
    would_finish: [],
    would_be_unknown: [],
    would_get_further: [],
  }

  for name, one in players {
    (before, after) = (world.outcome(one.abilities), fixed.outcome(one.abilities))
    if after == before { continue }
    match after.verdict {
      "can_finish" => fix.would_finish.push(name)
      "unknown" => fix.would_be_unknown.push(name)
      else => fix.would_get_further.push(name)
    }
  }

  fix
}

// The order that NOTES.md gives. In the model's games, a later scene has a greater name.
fn place_of(fix: RankedFix) -> (Int, Int, Int, Int, Text, Text) {
  size = match fix.kind {
    :drop_demand => 1
    :skip_scene => 2
    :drop_everywhere => 3
  }

  (
    -(fix.would_finish + fix.would_be_unknown).size,
    -fix.would_finish.size,
    -fix.would_get_further.size,
    size,
    fix.scene else "",
    fix.ability else "",
  )
}

test "the report agrees with making every fix and trying everything again" (seed: u64) {
  var rng = random.new(seed)
  (world, players) = (model.some_world(edit rng), model.some_players(edit rng, 3))
  joined = world.joined()
  report = summarize(joined, players, 1_000)
  expect report.profiles.map(each => each.profile) == players.keys() and report.cut_short is none
  for standing in report.profiles {
    expect Outcome { verdict: standing.verdict.name, blocked_at: standing.first_blocking_scene }
      == world.outcome(players[standing.profile].abilities)
  }

  var all =
    model.ability_names.map(ability => tried(world, players, :drop_everywhere, none, ability))
  for name, demands in world.tested {
    all.push(tried(world, players, :skip_scene, name, none))
    for ability, _ in demands { all.push(tried(world, players, :drop_demand, name, ability)) }
  }

  helpful = all.filter(fix => not summary(fix).ends_with(": //")).sorted_by(place_of)
  expect report.fixes == helpful

  wanted = rng.below(helpful.size + 1)
  expect summarize(joined, players, wanted).fixes == helpful[..wanted]
}

test "however short the report, no fix that it leaves out would change more verdicts" (seed: u64) {
  set_time_limit(120s)
  var rng = random.new(seed), players = Map<Text, Player>()
  abilities = List.filled_by(8, number => "a{number}")
  world = model.some_forks(edit rng, abilities)
  for number in 0..12 {
    had = abilities.filter(_ => rng.below(3) > 0)
    players["p{number}"] = Player { abilities: Map.of(had, ability => (ability, 1)) }
  }

  var places: List<(Text?, Text?)> = abilities.map(ability => (none, some(ability)))
  for name, demands in world.tested {
    places.push((name, none))
    for ability, _ in demands { places.push((name, ability)) }
  }

  today = Map.of(players.keys(), name => (name, world.outcome(players[name].abilities).verdict))
  changes = Map.of(places, place => {
    fixed = with_fix(world, place.0, place.1)
    (place, players.count((name, one) => fixed.outcome(one.abilities).verdict != today[name]))
  })

  for wanted in 1..=5 {
    shown = summarize(world.joined(), players, wanted).fixes.map(fix => (fix.scene, fix.ability))
    least = shown.map(place => changes[place]).min() else 0
    expect changes.all((place, count) => shown.has(place) or count <= least)
  }
}

test "an untested scene is counted once for each profile whose best route has it" (seed: u64) {
  var rng = random.new(seed), world = model.some_world(edit rng)
  players = model.some_players(edit rng, 3)
  for name in world.tested.keys() {
    if rng.below(3) == 0 { _ = world.tested.swap_remove(name) }
  }

  // Several routes may be as good. The one that counts is the one that a check shows.
  joined = world.joined()
  routes = players.values().map(one => finding.find(joined, one).route.map(visit => visit.scene))
  for number, one in players.values() {
    expect world.best_routes(one.abilities).has(routes[number])
  }

  var expected = List<Untested>()
  for chapter in world.chapters.sorted_by(each => not each.required) {
    for each in chapter.scenes.filter(each => not world.tested.has(each.name)) {
      on_routes = routes.count(route => route.has(each.name))
      expected.push(Untested { scene: each.name, on_routes })
    }
  }

  expect summarize(joined, players, 0).unknown_scenes == expected.sorted_by(each => -each.on_routes)
}

test "no number of untested ways keeps a player or a producer from a plain answer" (seed: u64) {
  var rng = random.new(seed), world = model.some_half_tested_game(edit rng)
  is_blocked = rng.below(2) == 0
  if is_blocked { world.tested["boss"] = Map.of_pairs([("grip", 1)]) }

  joined = world.joined()
  found = finding.find(joined, player([]))
  settings = world.options.filter(each => found.settings.has(each.name))
  barred = found.route.filter(visit => world.is_barred(visit.scene, Levels(), settings))
  expect model.may_recommend(settings, Levels()) and found.route.last()?.scene == some("boss")
  expect barred.map(visit => visit.scene) == if is_blocked { ["boss"] } else { [] }
  expect found.verdict == if is_blocked { Verdict.blocked } else { Verdict.unknown }

  report = summarize(joined, Map.of_pairs([("pat", player([]))]), 1)
  expect report.profiles[0].verdict == found.verdict and report.cut_short == found.cut_short
  if is_blocked {
    expect report.fixes[0].scene == some("boss")
  } else {
    expect report.fixes.is_empty()
  }
}

test "a report is cut short if any one profile's check is" {
  var rng = random.new(1)
  world = model.some_half_tested_game(edit rng)
  joined = world.joined()
  able = Player { abilities: Map.of(world.options, each => (each.name, 1)) }
  expect summarize(joined, Map.of_pairs([("ann", able)]), 0).cut_short is none
  expect summarize(
    joined,
    Map.of_pairs([("ann", able), ("bo", player([])), ("cy", able)]),
    0,
  ).cut_short == some(true)
}
