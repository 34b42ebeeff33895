// What a build of a game demands, what its options change, and what a player can do.

import bitset { BitSet }
import json { Json }
import ./course { Course, Hurdle, Stage }
import ./menu { Menu, is_within }

// How much of an ability is demanded, or is had. A higher level is always harder.
pub type Level = Int where it >= 0

// Levels by the name of their ability.
pub type Levels = Map<Text, Level>

pub data Player is Json { abilities: Levels }

// A player has none of an ability that their profile doesn't mention.
pub fn Player.level(self, ability: Str) -> Level { @abilities.get(ability) else 0 }

pub fn Player.meets(self, ability: Str, level: Level) -> Bool {
  claim result == (level == 0 or (@abilities.get(ability) is some(own) and own >= level))

  @level(ability) >= level
}

// `demands` is none until the scene has been tested in this build. `next` has the positions of the
// scenes that may follow it, where the number of scenes stands for the end of the game.
pub data Scene { chapter: Text, name: Text, demands: Levels?, next: List<Size> }

// `only_in` is none if the option works in every scene.
pub data Option {
  name: Text,
  replaces: Set<Text>,
  introduces: Levels = Map(),
  excludes: Set<Text> = Set(),
  only_in: Set<Text>? = none,
}

pub fn Option.suits(self, player: Player) -> Bool {
  claim result == every ability, level in @introduces { player.meets(ability, level) }

  @introduces.all((ability, level) => player.meets(ability, level))
}

pub fn Option.replaces_in(self, scene: Scene, ability: Str) -> Bool {
  claim result
    == (@replaces.has(ability) and not (@only_in is some(scenes) and not scenes.has(scene.name)))

  if not @replaces.has(ability) { return false }
  scenes = @only_in else return true
  scenes.has(scene.name)
}

// It's enough for either one to name the other.
pub fn Option.is_rival_of(self, other: Option) -> Bool {
  @excludes.has(other.name) or other.excludes.has(@name)
}

// A scene's demand, and the hurdle that it is to a player who doesn't meet it.
data Challenge { level: Level, hurdle: Hurdle }

// The scenes are those of the required chapters, in order. `challenges` and `rivals` are worked out
// once, since they're the same for every player.
pub type Build {
  pub readonly scenes: List<Scene>,
  pub readonly options: List<Option>,
  challenges: List<List<Challenge>>,
  rivals: List<BitSet>,
}
  claim are_linked(@scenes)
  claim @scenes.size < Size.max_items()  // So a list can hold every scene, and the end of the game.
  claim @challenges.size == @scenes.size
    and every at, scene in @scenes { are_challenges(@challenges[at], scene, @options) }
  claim @rivals.size == @options.size and every a, option in @options {
    every b: Int {
      @rivals[a].has(b) == (0 <= b < @options.size and option.is_rival_of(@options[b]))
    }
  }

fn are_linked(scenes: [Scene]) -> Bool {
  every at, scene in scenes {
    scene.next.size > 0 and scene.next.all(to => at < to <= scenes.size)
  }
}

pub fn Build.new(take scenes: List<Scene>, take options: List<Option>) -> Build {
  require are_linked(scenes) and scenes.size < Size.max_items()
  claim identical(result.scenes, old scenes) and identical(result.options, old options)

  challenges = scenes.map(scene => challenges_of(scene, options))
  rivals = options.map(option => options_where(options, other => option.is_rival_of(other)))
  Build { scenes, options, challenges, rivals }
}

fn options_where(options: [Option], is_wanted: pure fn(Option) -> Bool) -> BitSet {
  claim every at: Int {
    result.has(at) == (0 <= at < options.size and is_wanted(options[at]))
  }

  var wanted = BitSet()
  for at, option in options {
    invariant every i: Int { wanted.has(i) == (0 <= i < at and is_wanted(options[i])) }

    if is_wanted(option) { wanted.add(at) }
  }

  wanted
}

fn challenges_of(scene: Scene, options: [Option]) -> List<Challenge> {
  claim are_challenges(result, scene, options)

  demands = scene.demands else return []
  demands.entry_list().map(demand => {
    removed_by = options_where(options, option => option.replaces_in(scene, demand.key))
    Challenge { level: demand.value, hurdle: Hurdle { ability: demand.key, removed_by } }
  })
}

spec fn are_challenges(challenges: [Challenge], scene: Scene, options: [Option]) -> Bool {
  demands = scene.demands else return challenges.is_empty()
  challenges.size == demands.size and every k, demand in demands.entry_list() {
    challenges[k].level == demand.value
      and challenges[k].hurdle.ability == demand.key
      and every at: Int {
        challenges[k].hurdle.removed_by.has(at)
          == (0 <= at < options.size and options[at].replaces_in(scene, demand.key))
      }
  }
}

// ## Dropping demands

// One demand in one scene, which is known by its position.
pub data Demand { at: Size, ability: Text }

// Returns the build as it would be if its scenes no longer made these demands.
pub fn Build.without(self, dropped: [Demand]) -> Build {
  claim result.is_eased(self, dropped)

  var scenes = copy @scenes
  for k, demand in dropped {
    invariant are_eased(scenes, @scenes, dropped[..k])

    if edit scenes[demand.at].demands is some(demands) {
      demands.retain((ability, _) => ability != demand.ability)
    }
  }

  Build(scenes, copy @options)
}

fn Challenge.stops(self, player: Player, settings: BitSet) -> Bool {
  not @hurdle.removed_by.has_any(settings) and not player.meets(@hurdle.ability, @level)
}

// The scene's demands that the player doesn't meet, and the settings don't replace.
pub fn Build.hurdles_left(self, at: Size, player: Player, settings: BitSet) -> List<Hurdle> {
  require at < @scenes.size
  claim result.map(hurdle => hurdle.ability) == @left_in(at, player, settings)
  claim every hurdle in result {
    every other: BitSet {
      hurdle.removed_by.has_any(other) == @replaces(other, @scenes[at], hurdle.ability)
    }
  }

  @challenges[at].filter(each => each.stops(player, settings)).map(each => each.hurdle)
}

// Counts them without making the list, which would take most of a roadmap's time.
pub fn Build.count_left(self, at: Size, player: Player, settings: BitSet) -> Size {
  require at < @scenes.size
  claim result == @left_in(at, player, settings).size

  @challenges[at].count(each => each.stops(player, settings))
}

// The abilities that the scene demands too much of, and that the settings don't replace there.
pub spec fn Build.left_in(self, at: Size, player: Player, settings: BitSet) -> [Text] {
  opaque

  claim result.all_distinct(ability => ability)
  claim every ability: Text {
    result.has(ability)
      == (at < @scenes.size
        and is_unmet(@scenes[at], player, ability)
        and not @replaces(settings, @scenes[at], ability))
  }

  if at >= @scenes.size { return [] }
  left = @challenges[at].filter(each => each.stops(player, settings))
  abilities = left.map(each => each.hurdle.ability)
  prove @challenges[at].all_distinct(each => each.hurdle.ability)
  prove left.all_distinct(each => each.hurdle.ability)
  prove every each in @challenges[at] {
    each.stops(player, settings)
      == (is_unmet(@scenes[at], player, each.hurdle.ability)
        and not @replaces(settings, @scenes[at], each.hurdle.ability))
  }

  prove every ability: Text {
    if is_unmet(@scenes[at], player, ability) {
      any each in @challenges[at] { each.hurdle.ability == ability }
    }
  }

  prove every k, each in left { abilities[k] == each.hurdle.ability }
  abilities
}

pub spec fn has_demand(demands: [Demand], at: Size, ability: Str) -> Bool {
  any demand in demands { demand.at == at and demand.ability == ability }
}

// It differs from the original in nothing but the dropped demands.
pub spec fn Build.is_eased(self, original: Build, dropped: [Demand]) -> Bool {
  identical(@options, original.options) and are_eased(@scenes, original.scenes, dropped)
}

spec fn are_eased(scenes: [Scene], originals: [Scene], dropped: [Demand]) -> Bool {
  scenes.size == originals.size and every at, original in originals {
    scenes[at].chapter == original.chapter
      and scenes[at].name == original.name
      and scenes[at].next == original.next
      and (scenes[at].demands is none) == (original.demands is none)
      and every ability: Text {
        level_in(scenes[at], ability)
          == if has_demand(dropped, at, ability) { none } else { level_in(original, ability) }
      }
  }
}

pub spec fn level_in(scene: Scene, ability: Str) -> Level? {
  demands = scene.demands else return none
  demands.get(ability)
}

// ## The rules, in the game's own terms

// Every option is one of this build's and suits the player, and no two exclude each other.
pub spec fn Build.is_safe(self, settings: BitSet, player: Player) -> Bool {
  (every a: Int {
    if settings.has(a) { 0 <= a < @options.size and @options[a].suits(player) }
  })
    and every a, first in @options {
      every b, second in @options {
        if settings.has(a) and settings.has(b) { not first.excludes.has(second.name) }
      }
    }
}

// The route starts at the first scene, and goes on only by the scenes' links.
pub spec fn follows_links(route: [Size], scenes: [Scene]) -> Bool {
  route.size > 0 and route[0] == 0 and every k in 1..route.size {
    route[k - 1] < scenes.size and scenes[route[k - 1]].next.has(route[k])
  }
}

// The scene is known to demand something that the player can't do, and no setting replaces it.
pub spec fn Build.blocks(self, scene: Scene, player: Player, settings: BitSet) -> Bool {
  scene.demands is some(demands) and any demand in demands.entry_list() {
    not player.meets(demand.key, demand.value) and not any at, option in @options {
      settings.has(at) and option.replaces_in(scene, demand.key)
    }
  }
}

pub spec fn is_unmet(scene: Scene, player: Player, ability: Str) -> Bool {
  scene.demands is some(demands)
    and demands.get(ability) is some(level)
    and not player.meets(ability, level)
}

pub spec fn Build.replaces(self, settings: BitSet, scene: Scene, ability: Str) -> Bool {
  any at, option in @options { settings.has(at) and option.replaces_in(scene, ability) }
}

// ## The same, as the search sees them

// The menu allows just the settings that are safe for the player.
pub spec fn Build.has_menu(self, menu: Menu, player: Player) -> Bool {
  every settings: BitSet { @is_safe(settings, player) == menu.allows(settings) }
}

pub fn Build.menu_for(self, player: Player) -> Menu {
  claim @has_menu(result, player)

  Menu(options_where(@options, option => option.suits(player)), @rivals)
}

// The options that replace this demand in the scene, whether or not they suit a player.
pub fn Build.remedies(self, scene: Scene, ability: Str) -> BitSet {
  claim every settings: BitSet {
    result.has_any(settings) == @replaces(settings, scene, ability)
  }

  options_where(@options, option => option.replaces_in(scene, ability))
}

pub spec fn Build.is_seen_as(self, seen: Course, player: Player) -> Bool {
  seen.supposed is none
    and seen.stages.size == @scenes.size
    and every at, scene in @scenes { @is_stage(seen.stages[at], scene, player) }
}

pub spec fn Build.is_stage(self, stage: Stage, scene: Scene, player: Player) -> Bool {
  stage.next == scene.next
    and stage.is_tested == (scene.demands is not none)
    and every settings: BitSet {
      @blocks(scene, player, settings)
        == any hurdle in stage.hurdles { not hurdle.removed_by.has_any(settings) }
    }
}

// The stage's hurdles are the scene's unmet demands, each with the options that replace it.
pub spec fn Build.has_hurdles(self, stage: Stage, scene: Scene, player: Player) -> Bool {
  (every hurdle in stage.hurdles {
    is_unmet(scene, player, hurdle.ability) and every settings: BitSet {
      hurdle.removed_by.has_any(settings) == @replaces(settings, scene, hurdle.ability)
    }
  })
    and every ability: Text {
      if is_unmet(scene, player, ability) {
        any hurdle in stage.hurdles { hurdle.ability == ability }
      }
    }
}

pub fn Build.course_for(self, player: Player) -> Course {
  claim @is_seen_as(result, player)
  claim every at, scene in @scenes { @has_hurdles(result.stages[at], scene, player) }

  Course(List.filled_by(@scenes.size, at => @stage_for(at, player)))
}

fn Build.stage_for(self, at: Size, player: Player) -> Stage {
  require at < @scenes.size
  claim @is_stage(result, @scenes[at], player)
  claim @has_hurdles(result, @scenes[at], player)

  scene = @scenes[at]
  unmet = @challenges[at].filter(each => not player.meets(each.hurdle.ability, each.level))
  hurdles = unmet.map(each => each.hurdle)
  prove every ability: Text {
    if is_unmet(scene, player, ability) {
      any each in @challenges[at] {
        each.hurdle.ability == ability and not player.meets(ability, each.level)
      }
    }
  }

  prove every k, each in unmet { hurdles[k].ability == each.hurdle.ability }

  Stage { is_tested: scene.demands is not none, hurdles, next: scene.next }
}
