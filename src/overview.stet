// The producers' report: where each profile stands in a build, and what to fix or test next.

import bitset { BitSet }
import json { Json }
import ./advice { Verdict }
import ./course { Course, Fix }
import ./game { Build, Player }
import ./search { Menu, Search }

pub data Overview is Json {
  profiles: List<Standing>,
  fixes: List<RankedFix>,
  unknown_scenes: List<Untested>,
}

pub data Standing { profile: Text, verdict: Verdict, first_blocking_scene: Text? }

// A profile is in one of the lists at most. `would_be_unknown` has those that are blocked now, and
// would only have untested scenes between them and the end.
pub data RankedFix {
  kind: FixKind,
  scene: Text?,
  ability: Text?,
  would_finish: List<Text>,
  would_be_unknown: List<Text>,
  would_get_further: List<Text>,
}

pub type FixKind = drop_demand | skip_scene | drop_everywhere

// `on_routes` counts the profiles whose best route has this scene.
pub data Untested { scene: Text, on_routes: Int }

// Lists the best `max_fixes` of the fixes that would help any profile, each taken by itself.
pub fn overview(build: Build, players: Map<Text, Player>, max_fixes: Size) -> Overview {
  names = players.keys()
  var profiles = List<Standing>(), helped = Map<Fix, Helped>()
  var on_routes = List.filled(build.scenes.size + 1, 0)
  for number, name in names {
    var seen = build.course_for(players[name])
    menu = build.menu_for(players[name])
    today = search.run(seen, menu)
    way = today.best.way
    verdict = advice.verdict_of(way.score, seen)
    first_blocking_scene = build.scenes.get(way.score.stop).map(scene => scene.name)
    profiles.push(Standing { profile: name, verdict, first_blocking_scene })
    for at in way.route { on_routes[at] += 1 }

    for fix, gain in helpful_fixes(edit seen, menu, today) {
      helped.get_or_insert(fix, Helped {}).add(number, gain)
    }
  }

  ranked = helped.entry_list().sorted_by(entry => (entry.value.rank(), tie_breaker(entry.key)))
  var unknown_scenes = List<Untested>()
  for at, scene in build.scenes {
    if scene.demands is none {
      unknown_scenes.push(Untested { scene: scene.name, on_routes: on_routes[at] })
    }
  }

  Overview {
    profiles,
    fixes: ranked.first_items(max_fixes)
      .map(entry => describe(entry.key, entry.value, build, names)),
    unknown_scenes: unknown_scenes.sorted_by(untested => -untested.on_routes),
  }
}

// ## Which fixes help one player

type Gain = finishes | becomes_unknown | gets_further

// Only a fix at one of the search's walls can help.
fn helpful_fixes(edit seen: Course, menu: Menu, today: Search) -> Map<Fix, Gain> {
  var gains = Map<Fix, Gain>()
  if advice.verdict_of(today.best.way.score, seen) is :can_finish { return gains }

  walls = today.walls.list()
  add_scene_fixes(edit gains, walls, edit seen, menu, today)
  for ability in Set.of(walls.flat_map(at => abilities_at(at, seen))) {
    fix = Fix.drop_everywhere(ability)
    gains[fix] = gain_from(fix, edit seen, menu, today) else continue
  }

  gains
}

// If skipping a whole run of scenes doesn't help, then no fix within it does. So this halves the
// walls until it has single scenes, which are the only skips that it reports.
fn add_scene_fixes(
  edit gains: Map<Fix, Gain>,
  walls: [Size],
  edit seen: Course,
  menu: Menu,
  today: Search,
) {
  first = walls.first() else return
  skip = Fix.skip_scenes(first, walls[walls.size - 1])
  gain = gain_from(skip, edit seen, menu, today) else return
  if walls.size > 1 {
    // allow(may-not-terminate): each call has half as many walls.
    add_scene_fixes(edit gains, walls[..walls.size / 2], edit seen, menu, today)
    add_scene_fixes(edit gains, walls[walls.size / 2..], edit seen, menu, today)
    return
  }

  gains[skip] = gain
  for ability in abilities_at(first, seen) {
    fix = Fix.drop_demand(first, ability)
    gains[fix] = gain_from(fix, edit seen, menu, today) else continue
  }
}

fn abilities_at(at: Size, seen: Course) -> List<Text> {
  seen.stages[at].barriers.map(barrier => barrier.ability)
}

fn gain_from(fix: Fix, edit seen: Course, menu: Menu, today: Search) -> Gain? {
  seen.supposed = fix
  after = search.run(seen, menu).best.way.score
  seen.supposed = none

  is_further = after.stop > today.best.way.score.stop
  match advice.verdict_of(after, seen) {
    :can_finish => :finishes
    :unknown if is_further => :becomes_unknown
    :blocked if is_further => :gets_further
    :unknown | :blocked => none
  }
}

// ## Ranking

// The profiles that a fix helps, by their positions.
type Helped { finish: BitSet = BitSet(), unknown: BitSet = BitSet(), further: BitSet = BitSet() }

fn Helped.add(edit self, profile: Size, gain: Gain) {
  match gain {
    :finishes => @finish.add(profile)
    :becomes_unknown => @unknown.add(profile)
    :gets_further => @further.add(profile)
  }
}

// The better fix has the lower rank.
fn Helped.rank(self) -> (Int, Int, Int) { (-@finish.count(), -@unknown.count(), -@further.count()) }

// Of fixes that help equally, the smaller goes first, and then the one that's earlier in the game.
fn tie_breaker(fix: Fix) -> (Int, Size, Text) {
  match fix {
    :drop_demand(at, ability) => (0, at, ability)
    :skip_scenes(at, _) => (1, at, "")
    :drop_everywhere(ability) => (2, 0, ability)
  }
}

fn describe(fix: Fix, helped: Helped, build: Build, names: [Text]) -> RankedFix {
  (kind, scene, ability): (FixKind, Text?, Text?) = match fix {
    :drop_demand(at, dropped) => (:drop_demand, build.scenes[at].name, dropped)
    :skip_scenes(at, _) => (:skip_scene, build.scenes[at].name, none)
    :drop_everywhere(dropped) => (:drop_everywhere, none, dropped)
  }

  RankedFix {
    kind,
    scene,
    ability,
    would_finish: helped.finish.list().map(number => names[number]),
    would_be_unknown: helped.unknown.list().map(number => names[number]),
    would_get_further: helped.further.list().map(number => names[number]),
  }
}
