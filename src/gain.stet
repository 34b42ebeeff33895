// What it means for a fix to help a player, and why a search's score tells whether it does.

import bitset { BitSet }
import ./advice
import ./course { Course, Fix, Score, Stage }
import ./game { Build, Player }
import ./menu { Menu, is_within }
import ./search { Plan }

pub type Gain = finishes | becomes_unknown | gets_further

// ## The rule, in the game's own terms

// What the fix would do for the player, or none if it wouldn't help them.
pub spec fn gain_of(build: Build, player: Player, fix: Fix) -> Gain? {
  opaque

  if can_finish(build, player, none) { return none }
  if can_finish(build, player, some(fix)) { return :finishes }
  is_further = any stop in 0..=build.scenes.size {
    gets_to(build, player, some(fix), stop) and not gets_to(build, player, none, stop)
  }

  if not is_further { return none }
  if gets_to(build, player, some(fix), build.scenes.size) {
    :becomes_unknown
  } else {
    :gets_further
  }
}

// Some settings and route take the player to the end, through tested scenes alone.
spec fn can_finish(build: Build, player: Player, fix: Fix?) -> Bool {
  any settings: BitSet {
    any route: List<Size> {
      is_playable(build, player, fix, settings, route) and advice.is_tested_to_end(build, route)
    }
  }
}

// Some settings and route take the player at least this far.
spec fn gets_to(build: Build, player: Player, fix: Fix?, stop: Int) -> Bool {
  any settings: BitSet {
    any route: List<Size> {
      is_playable(build, player, fix, settings, route) and advice.stop_of(route) >= stop
    }
  }
}

// The settings are safe, and once any fix is made, no scene before the route's last is known to
// block the player.
spec fn is_playable(
  build: Build,
  player: Player,
  fix: Fix?,
  settings: BitSet,
  route: [Size],
) -> Bool {
  build.is_safe(settings, player)
    and route.size > 0
    and route[0] == 0
    and every k in 1..route.size {
      is_passed(build, player, fix, settings, route[k - 1])
        and build.scenes[route[k - 1]].next.has(route[k])
    }
}

spec fn is_passed(build: Build, player: Player, fix: Fix?, settings: BitSet, at: Size) -> Bool {
  at < build.scenes.size and every ability: Text {
    if game.is_unmet(build.scenes[at], player, ability) {
      build.replaces(settings, build.scenes[at], ability)
        or (fix is some(made) and drops(made, at, ability))
    }
  }
}

pub spec fn drops(fix: Fix, at: Size, ability: Str) -> Bool {
  match fix {
    :drop_demand(scene, dropped) => at == scene and ability == dropped
    :skip_scenes(first, last) => first <= at and at <= last
    :drop_everywhere(dropped) => ability == dropped
  }
}

// ## The same, as the search sees it

// The course and the menu stand for this build and player, whichever fix is supposed.
pub spec fn is_view(stages: [Stage], menu: Menu, build: Build, player: Player) -> Bool {
  opaque

  stages.size == build.scenes.size
    and (every at, scene in build.scenes {
      stages[at].next == scene.next
        and stages[at].is_tested == (scene.demands is not none)
        and build.has_hurdles(stages[at], scene, player)
    })
    and build.has_menu(menu, player)
}

// The score says how far the player can get, and whether they can finish.
pub spec fn is_outlook(score: Score, build: Build, player: Player, fix: Fix?) -> Bool {
  opaque

  score.stop <= build.scenes.size
    and (every stop in 0..=build.scenes.size {
      gets_to(build, player, fix, stop) == (stop <= score.stop)
    })
    and can_finish(build, player, fix) == (score.stop == build.scenes.size and score.unknowns == 0)
}

pub proof fn best_score_is_outlook(
  best: Plan,
  seen: Course,
  menu: Menu,
  build: Build,
  player: Player,
) {
  require is_view(seen.stages, menu, build, player)
  require best.works(seen, menu)
    and search.is_best(seen.ceiling(best.way.score), seen, menu, menu.suitable)
  claim is_outlook(best.way.score, build, player, seen.supposed)

  same_routes(seen, menu, build, player)
  same_unknowns(seen, menu, build, player)
}

spec fn is_no_better(route: [Size], score: Score, build: Build) -> Bool {
  advice.stop_of(route) <= score.stop
    and (score.unknowns == 0 or not advice.is_tested_to_end(build, route))
}

proof fn same_routes(seen: Course, menu: Menu, build: Build, player: Player) {
  require is_view(seen.stages, menu, build, player)
  claim every settings: BitSet {
    every route: List<Size> {
      is_playable(build, player, seen.supposed, settings, route)
        == (build.is_safe(settings, player) and seen.is_route(route, settings))
    }
  }

  prove every settings: BitSet {
    every at: Size {
      is_passed(build, player, seen.supposed, settings, at) == seen.is_open(at, settings)
    }
  }
}

proof fn same_unknowns(seen: Course, menu: Menu, build: Build, player: Player) {
  require is_view(seen.stages, menu, build, player)
  claim every route: List<Size> {
    advice.is_tested_to_end(build, route)
      == (advice.stop_of(route) == build.scenes.size
        and route.count(at => seen.is_unknown(at)) == 0)
  }
}

// The gain follows from the player's outlook before the fix and after it.
pub proof fn gain_from_outlooks(
  before: Score,
  after: Score,
  build: Build,
  player: Player,
  fix: Fix,
) {
  require is_outlook(before, build, player, none) and is_outlook(after, build, player, some(fix))
  require before.stop < build.scenes.size or before.unknowns > 0
  claim gain_of(build, player, fix)
    == if after.stop == build.scenes.size and after.unknowns == 0 {
      some(Gain.finishes)
    } else if after.stop <= before.stop {
      none
    } else if after.stop == build.scenes.size {
      some(Gain.becomes_unknown)
    } else {
      some(Gain.gets_further)
    }

  claim after.stop <= build.scenes.size
}

// ## Fixes that needn't be tried

// If a fix doesn't help, then nor does a part of it.
pub proof fn part_helps_no_more(part: Fix, whole: Fix, build: Build, player: Player) {
  require every at: Size {
    every ability: Text {
      if drops(part, at, ability) { drops(whole, at, ability) }
    }
  }

  claim if gain_of(build, player, whole) is none { gain_of(build, player, part) is none }

  prove every settings: BitSet {
    every route: List<Size> {
      if is_playable(build, player, some(part), settings, route) {
        is_playable(build, player, some(whole), settings, route)
      }
    }
  }
}

// Each hurdle that the fix leaves in the scene has an option that suits the player.
pub spec fn could_open(fix: Fix, at: Size, stages: [Stage], menu: Menu) -> Bool {
  at >= stages.size or every hurdle in stages[at].hurdles {
    drops(fix, at, hurdle.ability) or hurdle.removed_by.has_any(menu.suitable)
  }
}

// At each of the walls, the fix either drops no hurdle, or leaves one that's there to stay.
pub spec fn misses(fix: Fix, walls: BitSet, stages: [Stage], menu: Menu) -> Bool {
  every at, stage in stages {
    if walls.has(at) and could_open(fix, at, stages, menu) {
      every hurdle in stage.hurdles { not drops(fix, at, hurdle.ability) }
    }
  }
}

// Such a fix opens no route beyond the bounds that the search stopped at.
pub proof fn only_walls_matter(
  fix: Fix,
  today: Score,
  walls: BitSet,
  seen: Course,
  menu: Menu,
  build: Build,
  player: Player,
) {
  require is_view(seen.stages, menu, build, player) and seen.supposed is none
  require is_outlook(today, build, player, none)
  require search.is_bounded(seen.ceiling(today), walls, seen, menu, menu.suitable)
  claim if misses(fix, walls, seen.stages, menu) { gain_of(build, player, fix) is none }

  if misses(fix, walls, seen.stages, menu) {
    same_unknowns(seen, menu, build, player)
    prove every settings: BitSet {
      every route: List<Size> {
        if is_playable(build, player, some(fix), settings, route) {
          is_no_better(route, today, build)
        }
      }
    } by {
      if is_playable(build, player, some(fix), settings, route) {
        prove every bound: BitSet {
          if is_within(settings, bound) and seen.has_walls(walls, bound) {
            seen.is_route(route, bound)
          }
        } by {
          if is_within(settings, bound) and seen.has_walls(walls, bound) {
            bound_has_route(route, settings, bound, fix, walls, seen, menu, build, player)
          }
        }
      }
    }
  }
}

proof fn bound_has_route(
  route: [Size],
  settings: BitSet,
  bound: BitSet,
  fix: Fix,
  walls: BitSet,
  seen: Course,
  menu: Menu,
  build: Build,
  player: Player,
) {
  require is_view(seen.stages, menu, build, player) and seen.supposed is none
  require is_playable(build, player, some(fix), settings, route)
    and misses(fix, walls, seen.stages, menu)
  require is_within(settings, bound) and seen.has_walls(walls, bound)
  claim seen.is_route(route, bound)

  if route.size > 1 {
    before = route[..route.size - 1]
    at = before[before.size - 1]
    bound_has_route(before, settings, bound, fix, walls, seen, menu, build, player)
    prove build.has_hurdles(seen.stages[at], build.scenes[at], player)

    // The player got past it.
    prove could_open(fix, at, seen.stages, menu)

    // So if it's a wall, the fix changed nothing, and the settings did it.
    prove if walls.has(at) { seen.is_open(at, bound) }

    // And a scene that the bound gets to is either open or a wall.
    prove seen.is_open(at, bound)
  }
}
