import random
import ./game { Levels }
import ./layout
import ./model { Outcome, World }
import ./samples { build, option, player, scene, untested }

fn summary(fix: RankedFix) -> Text {
  "{fix.kind} {fix.scene else "*"} {fix.ability else "*"}: {fix.would_finish.join(",")}"
    + "/{fix.would_be_unknown.join(",")}/{fix.would_get_further.join(",")}"
}

test "the fix that lets the most profiles finish comes first, and of equals the smallest" {
  scenes = [scene("bell", [("hearing", 1)]), scene("fog", [("sight", 1)])]
  players: Map<Text, Player> = Map.of_pairs([
    ("able", player([("hearing", 1), ("sight", 1)])),
    ("blind", player([("hearing", 1)])),
    ("deaf", player([("sight", 1)])),
    ("deafblind", player([])),
    ("low-vision", player([("hearing", 2)])),
  ])
  expect overview(build(scenes), players, 4).fixes.map(summary) == [
    "drop_demand fog sight: blind,low-vision//",
    "skip_scene fog *: blind,low-vision//",
    "drop_everywhere * sight: blind,low-vision//",
    "drop_demand bell hearing: deaf//deafblind",
  ]
}

test "a fix can help by freeing a rival option for a later scene" {
  scenes = [scene("bell", [("hearing", 1)]), scene("fog", [("sight", 1)])]
  options = [option("captions", "hearing"), option("zoom", "sight", excludes: ["captions"])]
  fixes = overview(build(scenes, options), Map.of_pairs([("pat", player([]))]), 2).fixes
  expect fixes.map(summary) == ["drop_demand bell hearing: pat//", "drop_demand fog sight: pat//"]
}

test "a fix isn't credited with a finish through an untested scene" {
  scenes = [untested("cave"), scene("bell", [("hearing", 1)]), untested("lamp")]
  players: Map<Text, Player> =
    Map.of_pairs([("able", player([("hearing", 1)])), ("deaf", player([]))])
  report = overview(build(scenes), players, 1)
  expect report.fixes.map(summary) == ["drop_demand bell hearing: /deaf/"]
  expect report.unknown_scenes
    == [Untested { scene: "cave", on_routes: 2 }, Untested { scene: "lamp", on_routes: 1 }]
}

// Makes the fix in a copy of the world, and sees who does better.
fn tried(
  world: World,
  players: Map<Text, Player>,
  kind: FixKind,
  at: Text?,
  ability: Text?,
) -> RankedFix {
  var fixed = copy world
  for name, edit demands in fixed.tested {
    if at is none or at == some(name) {
      demands.retain((each, _) => ability is some(dropped) and each != dropped)
    }
  }

  var fix = RankedFix {
    kind,
    scene: at,
    ability,
    would_finish: [],
    would_be_unknown: [],
    would_get_further: [],
  }

  for name, one in players {
    (before, after) = (world.outcome(one.abilities), fixed.outcome(one.abilities))
    if after == before { continue }
    match after.verdict {
      "can_finish" => fix.would_finish.push(name)
      "unknown" => fix.would_be_unknown.push(name)
      else => fix.would_get_further.push(name)
    }
  }

  fix
}

test "the report agrees with making every fix and trying everything again" (seed: u64) {
  var rng = random.new(seed), players = Map<Text, Player>()
  world = model.some_world(edit rng)
  for name in ["ann", "bo", "cy"] {
    players[name] = Player { abilities: model.some_levels(edit rng, 2) }
  }

  scenes = layout.join(layout.place(world.chapters), world.tested)
  report = overview(Build(scenes, world.options), players, 1_000)
  expect report.profiles.map(each => each.profile) == players.keys()
  for standing in report.profiles {
    expect Outcome { verdict: standing.verdict.name, blocked_at: standing.first_blocking_scene }
      == world.outcome(players[standing.profile].abilities)
  }

  var all =
    model.ability_names.map(ability => tried(world, players, :drop_everywhere, none, ability))
  for name, demands in world.tested {
    all.push(tried(world, players, :skip_scene, name, none))
    for ability, _ in demands { all.push(tried(world, players, :drop_demand, name, ability)) }
  }

  helpful = all.map(summary).filter(text => not text.ends_with(": //"))
  expect report.fixes.map(summary).sorted() == helpful.sorted()

  counts = report.fixes.map(
    fix => (fix.would_finish.size, fix.would_be_unknown.size, fix.would_get_further.size)
  )
  expect counts.reversed().is_sorted()
}
