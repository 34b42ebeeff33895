// Advice as its reader gets it: by name, and with the reasons that a player is blocked.

import bitset { BitSet }
import json { Json }
import ./advice { Advice, Verdict }
import ./diagnosis
import ./game { Build, Level, Option, Player, Scene }

// `unknown_scenes` has every untested scene of the build, whether or not it's on the route.
pub data Finding is Json {
  verdict: Verdict,
  settings: List<Text>,
  route: List<Visit>,
  first_blocking_scene: Block?,
  unknown_scenes: List<Text>,
  cut_short: Bool?,
}

pub data Visit { chapter: Text, scene: Text, status: Status }
pub type Status = passable | unknown | blocked

pub data Block { chapter: Text, scene: Text, barriers: List<Barrier> }
pub data Barrier { ability: Text, demanded: Level, player_has: Level, options: List<RuledOut> }

// An option that would replace a barrier's demand, and why it can't be used: the abilities that it
// demands too much of, and its rivals among the diagnosis's settings.
pub data RuledOut { option: Text, demands_too_much: List<Text>, clashes_with: List<Text> }

pub fn find(build: Build, player: Player) -> Finding {
  claim reports(result, advice.advise(build, player), build)

  // What's wrong to call passable isn't called that.
  claim every k, visit in result.route {
    given = advice.advise(build, player)
    scene = build.scenes[given.route[k]]
    if visit.status is :passable {
      scene.demands is not none and not build.blocks(scene, player, given.settings)
    }
  }

  // playthrough.stet goes on from this, to the chapters as they were sent.
  claim if result.verdict is :can_finish {
    any taken: Advice { shows_finish(result, taken, build, player) }
  }

  // A player who's blocked is always told where and by what, and nobody else is.
  claim (result.first_blocking_scene is not none) == (result.verdict is :blocked)
  claim if result.first_blocking_scene is some(block) {
    explains(block, build, player, advice.stop_of(advice.advise(build, player).route))
  }

  describe(advice.advise(build, player), build, player)
}

// For a caller who already has the advice, which may have taken a long search.
pub fn describe(given: Advice, build: Build, player: Player) -> Finding {
  proved require advice.advise(build, player) returns _
  proved require identical(given, advice.advise(build, player))

  stop = given.route[given.route.size - 1]
  passed = given.route[..given.route.size - 1]
  var route = passed.map(at => passed_visit(build.scenes[at]))
  blocking = build.scenes.get(stop)
  if blocking is some(scene) {
    proof diagnosis.furthest_is_blocked(build, player, given.settings, given.route)
    route.push(Visit { chapter: scene.chapter, scene: scene.name, status: :blocked })
  }

  Finding {
    verdict: given.verdict,
    settings: given.settings.list().map(at => build.options[at].name),
    route,
    first_blocking_scene: blocking.map(_ => explain(stop, build, player, given.settings)),
    unknown_scenes: build.scenes.filter(scene => scene.demands is none).map(scene => scene.name),
    cut_short: advice.mark(given.is_cut_short),
  }
}

fn passed_visit(scene: Scene) -> Visit {
  status = if scene.demands is none { Status.unknown } else { Status.passable }
  Visit { chapter: scene.chapter, scene: scene.name, status }
}

// The finding names the advice's own options and scenes, and shows each untested one as unknown.
spec fn reports(finding: Finding, given: Advice, build: Build) -> Bool {
  finding.verdict == given.verdict
    and finding.cut_short == (if given.is_cut_short { some(true) } else { none })
    and finding.settings.size == given.settings.list().size
    and (every k, at in given.settings.list() {
      at < build.options.size and finding.settings[k] == build.options[at].name
    })
    and finding.route.size == given.route.size - if given.verdict is :blocked { 0 } else { 1 }
    and (every k, visit in finding.route {
      given.route[k] < build.scenes.size
        and visit.chapter == build.scenes[given.route[k]].chapter
        and visit.scene == build.scenes[given.route[k]].name
        and (visit.status is :blocked)
          == (given.verdict is :blocked and k == finding.route.size - 1)
        and (visit.status is :unknown) == (build.scenes[given.route[k]].demands is none)
    })
    and every scene in build.scenes {
      if scene.demands is none { finding.unknown_scenes.has(scene.name) }
    }
}

// The advice takes the player to the end, and the finding has all of its scenes and options.
pub spec fn shows_finish(finding: Finding, given: Advice, build: Build, player: Player) -> Bool {
  advice.finishes(build, player, given.settings, given.route)
    and are_visits(finding.route, given.route, build.scenes)
    and every at, option in build.options {
      not given.settings.has(at) or finding.settings.has(option.name)
    }
}

// There's a visit for each place on the route but its last, which is the end of the game.
pub spec fn are_visits(visits: [Visit], route: [Size], scenes: [Scene]) -> Bool {
  visits.size == route.size - 1 and every k, visit in visits {
    route[k] < scenes.size
      and visit.chapter == scenes[route[k]].chapter
      and visit.scene == scenes[route[k]].name
  }
}

spec fn explains(block: Block, build: Build, player: Player, at: Size) -> Bool {
  listed = block.barriers.map(barrier => barrier.ability)
  at < build.scenes.size
    and block.chapter == build.scenes[at].chapter
    and block.scene == build.scenes[at].name
    and block.barriers.size > 0
    and diagnosis.are_barriers(listed, build, player, at)
    and (every barrier in block.barriers { has_levels(barrier, build.scenes[at], player) })
    and any settings: BitSet {
      diagnosis.are_needed(settings, listed, build, player, at)
        and every barrier in block.barriers {
          are_options(barrier.options, barrier.ability, settings, build, player, at)
        }
    }
}

spec fn has_levels(barrier: Barrier, scene: Scene, player: Player) -> Bool {
  scene.demands is some(demands)
    and demands.get(barrier.ability) == some(barrier.demanded)
    and barrier.player_has == (player.abilities.get(barrier.ability) else 0)
    and barrier.player_has < barrier.demanded
}

// These are all the options that would replace the demand there, each with a reason against it. One
// that excludes itself needs no other reason, though the service doesn't record such an option.
spec fn are_options(
  listed: [RuledOut],
  ability: Str,
  settings: BitSet,
  build: Build,
  player: Player,
  at: Size,
) -> Bool {
  scene = build.scenes.get(at) else return false
  remedies = build.options.filter(option => option.replaces_in(scene, ability))
  listed.size == remedies.size and every k, option in remedies {
    is_true_of(listed[k], option, settings, build, player)
      and (listed[k].demands_too_much.size + listed[k].clashes_with.size > 0
        or option.excludes.has(option.name))
  }
}

// It names just the option's demands that the player doesn't meet, and its rivals in the settings.
spec fn is_true_of(
  ruled_out: RuledOut,
  option: Option,
  settings: BitSet,
  build: Build,
  player: Player,
) -> Bool {
  ruled_out.option == option.name
    and (every ability: Text {
      ruled_out.demands_too_much.has(ability)
        == (option.introduces.get(ability) is some(level) and not player.meets(ability, level))
    })
    and every name: Text {
      ruled_out.clashes_with.has(name) == any n, other in build.options {
        settings.has(n)
          and other.name == name
          and (option.excludes.has(name) or other.excludes.has(option.name))
      }
    }
}

fn explain(at: Size, build: Build, player: Player, advised: BitSet) -> Block {
  proved require diagnosis.is_blocked_at(build, player, advised, at)
  claim explains(result, build, player, at)

  scene = build.scenes[at]
  demands = scene.demands else panic("only a tested scene blocks a player")
  found = diagnosis.diagnose(build, player, at, advised)
  barriers = found.barriers.map(ability => Barrier {
    ability,
    demanded: demands[ability],
    player_has: player.level(ability),
    options: options_for(ability, found.settings, build, player, at),
  })

  Block { chapter: scene.chapter, scene: scene.name, barriers }
}

fn options_for(
  ability: Str,
  settings: BitSet,
  build: Build,
  player: Player,
  at: Size,
) -> List<RuledOut> {
  require at < build.scenes.size
  claim if diagnosis.rules_out(settings, ability, build, player, at) {
    are_options(result, ability, settings, build, player, at)
  }

  remedies = build.options.filter(option => option.replaces_in(build.scenes[at], ability))
  remedies.map(option => rule_out(option, settings, build, player))
}

fn rule_out(option: Option, settings: BitSet, build: Build, player: Player) -> RuledOut {
  claim is_true_of(result, option, settings, build, player)
  claim result.demands_too_much.is_empty() == option.suits(player)
  claim result.clashes_with.is_empty()
    == not any n, other in build.options { settings.has(n) and option.is_rival_of(other) }

  too_much =
    option.introduces.entry_list().filter(demand => not player.meets(demand.key, demand.value))
  rivals = settings.list().filter(number => option.is_rival_of(build.options[number]))
  clashes_with = rivals.map(number => build.options[number].name)
  prove every k, n in rivals {
    n < build.options.size
      and settings.has(n)
      and option.is_rival_of(build.options[n])
      and clashes_with[k] == build.options[n].name
  }

  RuledOut {
    option: option.name,
    demands_too_much: too_much.map(demand => demand.key).sorted(),
    clashes_with,
  }
}
