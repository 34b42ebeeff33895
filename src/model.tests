// A slow, plain version of the spec, which tries every choice of options on every route. It works
// on chapters as a designer sends them, and calls none of the code that it checks.
import random
import ./game { Build, Levels, Option, Player }
import ./layout { Chapter, SceneOutline }
import ./names { Name }

pub data World { chapters: List<Chapter>, tested: Map<Text, Levels>, options: List<Option> }

pub const ability_names: List<Text> = ["hearing", "reaction", "sight"]

fn can_do(abilities: Levels, ability: Str, level: Int) -> Bool {
  (abilities.get(ability) else 0) >= level
}

pub fn may_recommend(settings: [Option], abilities: Levels) -> Bool {
  settings.all(option => {
    option.introduces.all((ability, level) => can_do(abilities, ability, level))
      and not settings.any(other => option.excludes.has(other.name))
  })
}

pub fn replacing(options: [Option], scene: Str, ability: Str) -> List<Option> {
  working = options.filter(option => option.only_in.map(scenes => scenes.has(scene)) else true)
  working.filter(option => option.replaces.has(ability))
}

pub fn World.is_barred(self, scene: Str, abilities: Levels, settings: [Option]) -> Bool {
  demands = @tested.get(scene) else return false
  demands.any((ability, level) => {
    not can_do(abilities, ability, level) and replacing(settings, scene, ability).is_empty()
  })
}

// Every way through the required chapters, whatever it demands.
pub fn World.playthroughs(self) -> List<List<Text>> {
  var all: List<List<Text>> = [[]]
  for chapter in @chapters.filter(each => each.required) {
    ways = ways_from(chapter.scenes)
    all = all.flat_map(before => ways.map(way => before + way))
  }

  all
}

fn ways_from(scenes: [SceneOutline]) -> List<List<Text>> {
  var ways = List<List<Text>>()
  here: List<Text> = [scenes[0].name]
  for at in 1..scenes.size {
    is_linked = scenes[0].next.map(next => next.has(scenes[at].name)) else (at == 1)
    if is_linked {
      ways.append(ways_from(scenes[at..]).map(rest => here + rest))
    }
  }

  if ways.is_empty() { [here] } else { ways }
}

// The scenes played, including the one that blocked the player, if one did.
pub data Attempt { scenes: List<Text>, is_blocked: Bool }

pub fn World.attempts(self, abilities: Levels, settings: [Option]) -> List<Attempt> {
  @playthroughs().map(scenes => {
    match scenes.find_where(scene => @is_barred(scene, abilities, settings)) {
      some(at) => Attempt { scenes: copy scenes[..at + 1], is_blocked: true }
      none => Attempt { scenes: copy scenes, is_blocked: false }
    }
  })
}

// Scenes are named in the order that they're listed, so a later one has a greater name.
pub data Outcome { verdict: Text, blocked_at: Text? }

pub fn World.usable_settings(self, abilities: Levels) -> List<List<Option>> {
  var choices: List<List<Option>> = [[]]
  for option in @options { choices += choices.map(others => others + [option]) }

  choices.filter(settings => may_recommend(settings, abilities))
}

pub fn World.outcome(self, abilities: Levels) -> Outcome {
  attempts = @usable_settings(abilities).flat_map(settings => @attempts(abilities, settings))
  through = attempts.filter(attempt => not attempt.is_blocked)
  if through.any(attempt => attempt.scenes.all(scene => @tested.has(scene))) {
    return Outcome { verdict: "can_finish", blocked_at: none }
  }

  if not through.is_empty() { return Outcome { verdict: "unknown", blocked_at: none } }
  stops = attempts.map(attempt => attempt.scenes[attempt.scenes.size - 1])
  Outcome { verdict: "blocked", blocked_at: stops.sorted().last() }
}

// The scenes of each attempt that gets furthest, and of those, has the fewest untested scenes.
pub fn World.best_routes(self, abilities: Levels) -> List<List<Text>> {
  blocked_at = @outcome(abilities).blocked_at
  attempts = @usable_settings(abilities).flat_map(settings => @attempts(abilities, settings))
  furthest = attempts.filter(attempt => match blocked_at {
    some(scene) => attempt.is_blocked and attempt.scenes.last() == some(scene)
    none => not attempt.is_blocked
  })

  routes = furthest.map(attempt => attempt.scenes)
  fewest = routes.map(route => @untested_in(route)).min()
  routes.filter(route => some(@untested_in(route)) == fewest)
}

pub fn World.untested_in(self, route: [Text]) -> Size {
  route.count(scene => not @tested.has(scene))
}

// ## Barriers

// The abilities of these demands that the player doesn't meet, in order of name.
pub fn unmet(demands: Levels, abilities: Levels) -> List<Text> {
  demands.keys().filter(ability => not can_do(abilities, ability, demands[ability])).sorted()
}

// The settings get the player to the scene by some route, and there replace all of `demands`.
pub fn World.serves(
  self,
  settings: [Option],
  abilities: Levels,
  scene: Str,
  demands: [Text],
) -> Bool {
  demands.all(ability => not replacing(settings, scene, ability).is_empty())
    and @attempts(abilities, settings).any(attempt => attempt.scenes.has(scene))
}

// The scene's unmet demands that aren't barriers.
pub fn World.left_out(self, abilities: Levels, scene: Str) -> List<Text> {
  usable = @usable_settings(abilities)
  var left_out = List<Text>()
  for ability in unmet(@tested[scene], abilities) {
    if usable.any(settings => @serves(settings, abilities, scene, left_out + [ability])) {
      left_out.push(ability)
    }
  }

  left_out
}

// Some settings would get the player past the scene, if it no longer made these demands.
pub fn World.passes_without(self, abilities: Levels, scene: Str, dropped: [Text]) -> Bool {
  var eased = copy self
  eased.tested[scene].retain((ability, _) => not dropped.has(ability))
  eased.usable_settings(abilities).any(settings => {
    not eased.is_barred(scene, abilities, settings) and eased.serves(settings, abilities, scene, [])
  })
}

// ## Work lists

// Each of the demands is a scene's name and an ability. The others keep their order, which can
// settle a tie in a check.
pub fn World.without(self, dropped: [(Text, Text)]) -> World {
  var eased = copy self
  for (scene, ability) in dropped { eased.tested[scene].retain((each, _) => each != ability) }

  eased
}

// The demands of these scenes that would stop the player, in order.
pub fn World.in_the_way(
  self,
  scenes: [Text],
  abilities: Levels,
  settings: [Option],
) -> List<(Text, Text)> {
  scenes.flat_map(scene => {
    lacking = unmet(@tested.get(scene) else Levels(), abilities)
    left = lacking.filter(ability => replacing(settings, scene, ability).is_empty())
    left.map(ability => (scene, ability))
  })
}

// The length of a shortest work list, and the fewest untested scenes that such a list leaves.
pub fn World.least_work(self, abilities: Levels) -> (Size, Size) {
  routes = @playthroughs()
  all = @usable_settings(abilities).flat_map(settings => {
    routes.map(route => (@in_the_way(route, abilities, settings).size, @untested_in(route)))
  })

  all.sorted()[0]
}

// ## Random worlds

// The world as the code under test takes it.
pub fn World.joined(self) -> Build {
  Build(layout.join(layout.place(@chapters), @tested), @options)
}

// Names each ability with a chance of one in `odds`.
pub fn some_levels(edit rng: random.Rng, odds: Int) -> Levels {
  var levels = Levels()
  for ability in ability_names {
    if rng.below(odds) == 0 { levels[ability] = 1 + rng.below(2) }
  }

  levels
}

// Up to five profiles, in order of name.
pub fn some_players(edit rng: random.Rng, count: Size) -> Map<Text, Player> {
  var players = Map<Text, Player>()
  for name in ["ann", "bo", "cy", "di", "ed"][..count] {
    players[name] = Player { abilities: some_levels(edit rng, 2) }
  }

  players
}

fn some_of(edit rng: random.Rng, names: [Text]) -> Set<Text> {
  var chosen = Set<Text>()
  for name in names {
    if rng.below(2) == 0 { chosen.add(name) }
  }

  chosen
}

fn some_chapter(edit rng: random.Rng, number: Int, required: Bool) -> Chapter {
  size = 1 + rng.below(4)
  var scenes = List.filled_by(size, at => SceneOutline { name: "s{number}{at}", next: some([]) })
  for to in 1..size {
    parent = rng.below(to)
    for from in 0..to {
      if from != parent and rng.below(4) > 0 { continue }
      if edit scenes[from].next is some(next) { next.push("s{number}{to}") }
    }
  }

  if rng.below(4) == 0 {
    for edit scene in scenes { scene.next = none }
  }

  Chapter { name: "c{number}", required, scenes }
}

pub fn some_world(edit rng: random.Rng) -> World {
  var world = World { chapters: [], tested: Map(), options: [] }, scenes = List<Text>()
  surely_required = rng.below(3)
  for number in 0..3 {
    chapter = some_chapter(edit rng, number, number == surely_required or rng.below(3) > 0)
    for scene in chapter.scenes {
      scenes.push(scene.name)
      if rng.below(8) > 0 { world.tested[scene.name] = some_levels(edit rng, 3) }
    }

    world.chapters.push(chapter)
  }

  for number in 0..rng.below(6) {
    world.options.push(Option {
      name: "o{number}",
      replaces: some_of(edit rng, ability_names),
      introduces: some_levels(edit rng, 6),
      excludes: some_of(edit rng, world.options.map(option => option.name)),
      only_in: if rng.below(3) == 0 { some_of(edit rng, scenes) } else { none },
    })
  }

  world
}

// One chapter whose last scene demands everything, and many rival options that each do little.
pub fn some_boss_fight(edit rng: random.Rng) -> World {
  before = some_chapter(edit rng, 0, true)
  boss = Chapter { name: "c1", scenes: [SceneOutline { name: "s10" }] }
  scenes: List<Text> = (before.scenes + boss.scenes).map(scene => scene.name)
  var world = World { chapters: [before, boss], tested: Map(), options: [] }
  for scene in before.scenes {
    if rng.below(8) > 0 { world.tested[scene.name] = some_levels(edit rng, 3) }
  }

  world.tested["s10"] = Map.of(ability_names.reversed(), ability => (ability, 2))
  for number in 0..3 + rng.below(5) {
    var replaces = Set<Text>()
    for _ in 0..1 + rng.below(2) { replaces.add(ability_names[rng.below(ability_names.size)]) }

    world.options.push(Option {
      name: "o{number}",
      replaces,
      introduces: some_levels(edit rng, 12),
      excludes: some_of(edit rng, world.options.map(option => option.name)),
      only_in: if rng.below(2) == 0 { some_of(edit rng, scenes) } else { none },
    })
  }

  world
}

// Three demanding chapters, and up to nine rival options that each replace one ability.
pub fn some_tangle(edit rng: random.Rng) -> World {
  var world = World { chapters: [], tested: Map(), options: [] }, scenes = List<Text>()
  for number in 0..3 {
    chapter = some_chapter(edit rng, number, true)
    for scene in chapter.scenes {
      scenes.push(scene.name)
      if rng.below(5) > 0 {
        world.tested[scene.name] = some_levels(edit rng, 1 + rng.below(2))
      }
    }

    world.chapters.push(chapter)
  }

  for number in 0..2 + rng.below(8) {
    world.options.push(Option {
      name: "o{number}",
      replaces: Set.of([ability_names[rng.below(ability_names.size)]]),
      introduces: some_levels(edit rng, 12),
      excludes: some_of(edit rng, world.options.map(option => option.name)),
      only_in: if rng.below(4) > 0 { some_of(edit rng, scenes) } else { none },
    })
  }

  world
}

// Each chapter's gate leads to a tested way or an untested one, and each tested scene demands one
// of the abilities. So the same fix often lets some players finish, and leaves others unknown.
pub fn some_forks(edit rng: random.Rng, abilities: [Text]) -> World {
  var world = World { chapters: [], tested: Map(), options: [] }
  for number in 0..3 {
    ways: List<Name> = ["s{number}1", "s{number}2"]
    gate = SceneOutline { name: "s{number}0", next: ways }
    for name in [gate.name, ways[0]] {
      world.tested[name] = Map.of_pairs([(abilities[rng.below(abilities.size)], 1)])
    }

    ends = ways.map(way => SceneOutline { name: way, next: some([]) })
    world.chapters.push(Chapter { name: "c{number}", scenes: [gate] + ends })
  }

  world
}

// Far too large to try everything, but each chapter has an untested way, so no player is blocked.
// Each option has one rival, and the last scene, `boss`, is untested.
pub fn some_half_tested_game(edit rng: random.Rng) -> World {
  var world = World { chapters: [], tested: Map(), options: [] }
  abilities = List.filled_by(2 * (30 + rng.below(20)), number => "a{number}")
  for number, ability in abilities {
    excludes = if number % 2 == 1 { Set.of([abilities[number - 1]]) } else { Set<Text>() }
    world.options.push(Option { name: ability, replaces: Set.of([ability]), excludes })
  }

  for number in 0..60 + rng.below(40) {
    ways: List<Name> = List.filled_by(2 + rng.below(2), way => "way{number}-{way}")
    world.tested["gate{number}"] = Levels()
    for way in ways[1..] {
      var demands = Levels()
      for _ in 0..2 + rng.below(2) { demands[abilities[rng.below(abilities.size)]] = 1 }
      world.tested[way] = demands
    }

    ends = ways.map(way => SceneOutline { name: way, next: some([]) })
    gate = SceneOutline { name: "gate{number}", next: ways }
    world.chapters.push(Chapter { name: "c{number}", scenes: [gate] + ends })
  }

  world.chapters.push(Chapter { name: "end", scenes: [SceneOutline { name: "boss" }] })
  world
}

// Also too large to try everything. Each option replaces two abilities and has many rivals, and
// each scene leads to the next two.
pub fn some_web_of_rivals(edit rng: random.Rng) -> World {
  var world = World { chapters: [], tested: Map(), options: [] }
  abilities = List.filled_by(30, number => "a{number}")
  for number in 0..90 {
    var excludes = Set<Text>()
    for earlier in world.options {
      if rng.below(5) == 0 { excludes.add(earlier.name) }
    }

    replaces = Set.of(List.filled_by(2, _ => abilities[rng.below(abilities.size)]))
    world.options.push(Option { name: "o{number}", replaces, excludes })
  }

  names: List<Name> = List.filled_by(100, at => "s{at}")
  for name in names {
    demanded = List.filled_by(3, _ => abilities[rng.below(abilities.size)])
    world.tested[name] = Map.of(demanded, ability => (ability, 1))
  }

  scenes = List.filled_by(names.size, at => SceneOutline {
    name: names[at],
    next: copy names[at + 1..].first_items(2),
  })

  world.chapters.push(Chapter { name: "c0", scenes })
  world
}
