// The producers' report: where each profile stands in a build, and what to fix or test next.

import bitset { BitSet }
import json { Json }
import ./advice { Advice, Verdict }
import ./course { Fix }
import ./gain { Gain }
import ./game { Build, Player }
import ./trial { Trial }

pub data Overview is Json {
  profiles: List<Standing>,
  fixes: List<RankedFix>,
  unknown_scenes: List<Untested>,
}

pub data Standing { profile: Text, verdict: Verdict, first_blocking_scene: Text? }

// A profile is in one of the lists at most. `would_be_unknown` has those that are blocked now, and
// would only have untested scenes between them and the end.
pub data RankedFix {
  kind: FixKind,
  scene: Text?,
  ability: Text?,
  would_finish: List<Text>,
  would_be_unknown: List<Text>,
  would_get_further: List<Text>,
}

pub type FixKind = drop_demand | skip_scene | drop_everywhere

// `on_routes` counts the profiles whose best route has this scene.
pub data Untested { scene: Text, on_routes: Int }

// Lists the best `max_fixes` of the fixes that would help any profile, each taken by itself.
pub fn overview(build: Build, players: Map<Text, Player>, max_fixes: Size) -> Overview {
  // Each profile is listed, with the verdict and the blocking scene that a check gives it.
  claim result.profiles.size == players.size and every number, entry in players.entry_list() {
    result.profiles[number].profile == entry.key
      and agrees_with_check(result.profiles[number], build, entry.value)
  }

  names = players.keys()
  var profiles = List<Standing>(), helped = Map<Fix, Helped>()
  var on_routes = List.filled(build.scenes.size + 1, 0)
  for number, name in names {
    invariant profiles.size == number and every done in 0..number {
      profiles[done].profile == names[done]
        and agrees_with_check(profiles[done], build, players[names[done]])
    }

    var today = Trial(build, players[name])
    route = today.route()
    first_blocking_scene = build.scenes.get(route[route.size - 1]).map(scene => scene.name)
    profiles.push(Standing { profile: name, verdict: today.verdict(), first_blocking_scene })
    for at in route { on_routes[at] += 1 }

    for fix, gained in today.helpful_fixes() {
      helped.get_or_insert(fix, Helped {}).add(number, gained)
    }
  }

  ranked = helped.entry_list().sorted_by(entry => (entry.value.rank(), tie_breaker(entry.key)))
  var unknown_scenes = List<Untested>()
  for at, scene in build.scenes {
    if scene.demands is none {
      unknown_scenes.push(Untested { scene: scene.name, on_routes: on_routes[at] })
    }
  }

  Overview {
    profiles,
    fixes: ranked.first_items(max_fixes)
      .map(entry => describe(entry.key, entry.value, build, names)),
    unknown_scenes: unknown_scenes.sorted_by(untested => -untested.on_routes),
  }
}

spec fn agrees_with_check(standing: Standing, build: Build, player: Player) -> Bool {
  if advice.advise(build, player) returns given {
    stop = advice.stop_of(given.route)
    standing.verdict == given.verdict and match standing.first_blocking_scene {
      some(scene) => stop < build.scenes.size and scene == build.scenes[stop].name
      none => given.verdict is not :blocked
    }
  }
}

// ## Ranking

// The profiles that a fix helps, by their positions.
type Helped { finish: BitSet = BitSet(), unknown: BitSet = BitSet(), further: BitSet = BitSet() }

fn Helped.add(edit self, profile: Size, gained: Gain) {
  match gained {
    :finishes => @finish.add(profile)
    :becomes_unknown => @unknown.add(profile)
    :gets_further => @further.add(profile)
  }
}

// The better fix has the lower rank.
fn Helped.rank(self) -> (Int, Int, Int) { (-@finish.count(), -@unknown.count(), -@further.count()) }

// Of fixes that help equally, the smaller goes first, and then the one that's earlier in the game.
fn tie_breaker(fix: Fix) -> (Int, Size, Text) {
  match fix {
    :drop_demand(at, ability) => (0, at, ability)
    :skip_scenes(at, _) => (1, at, "")
    :drop_everywhere(ability) => (2, 0, ability)
  }
}

fn describe(fix: Fix, helped: Helped, build: Build, names: [Text]) -> RankedFix {
  (kind, scene, ability): (FixKind, Text?, Text?) = match fix {
    :drop_demand(at, dropped) => (:drop_demand, build.scenes[at].name, dropped)
    :skip_scenes(at, _) => (:skip_scene, build.scenes[at].name, none)
    :drop_everywhere(dropped) => (:drop_everywhere, none, dropped)
  }

  RankedFix {
    kind,
    scene,
    ability,
    would_finish: helped.finish.list().map(number => names[number]),
    would_be_unknown: helped.unknown.list().map(number => names[number]),
    would_get_further: helped.further.list().map(number => names[number]),
  }
}
