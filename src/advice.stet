// Whether a player can finish a build, and how. The claims here are the service's main promises.

import bitset { BitSet }
import json { Json }
import ./course { Course, Score }
import ./game { Build, Player }
import ./menu { Menu, is_within }
import ./search { Plan }

// `unknown` means that nothing is known to stop the player, but each way through has an untested
// scene. `blocked` means that they'd be stopped even if every untested scene turned out fine.
pub type Verdict = can_finish | unknown | blocked
pub Verdict is Json

// The route ends with the scene that blocks the player, or else with the end of the game. If the
// search was cut short, another route that gets as far may have fewer untested scenes.
pub data Advice {
  verdict: Verdict,
  settings: BitSet,
  route: List<Size>,
  is_cut_short: Bool = false,
}

pub fn advise(build: Build, player: Player) -> Advice {
  claim build.is_safe(result.settings, player)
  claim has_no_known_barrier(build, player, result.settings, result.route)
  claim (result.verdict is :can_finish) == finishes(build, player, result.settings, result.route)

  // A player is only told that they're blocked at a scene that does block them.
  claim (result.verdict is :blocked) == (stop_of(result.route) < build.scenes.size)
  claim if result.verdict is :blocked {
    build.blocks(build.scenes[stop_of(result.route)], player, result.settings)
  }

  // No other settings would do better.
  claim every settings: BitSet {
    every route: List<Size> {
      if build.is_safe(settings, player) and has_no_known_barrier(build, player, settings, route) {
        stop_of(route) <= stop_of(result.route)
          and (result.verdict is :can_finish or not finishes(build, player, settings, route))
      }
    }
  }

  claim result.verdict == true_verdict(build, player)
  claim result.is_cut_short or is_best_tested(result.route, build, player)

  // The producers' report runs the same search, and so gets the same answer.
  claim result.route == search.run(build.course_for(player), build.menu_for(player)).best.way.route
  claim result.is_cut_short
    == search.run(build.course_for(player), build.menu_for(player)).is_cut_short()
  claim result.verdict == verdict_of(
    search.run(build.course_for(player), build.menu_for(player)).best.way.score,
    build.course_for(player),
  )

  (seen, menu) = (build.course_for(player), build.menu_for(player))
  found = search.run(seen, menu)
  Plan { settings, way } = search.without_spare_options(found.best, seen, menu)
  proof same_routes(build, player, seen)
  proof best_score_is_verdict(found.best, seen, menu, build, player)
  Advice {
    verdict: verdict_of(way.score, seen),
    settings,
    route: way.route,
    is_cut_short: found.is_cut_short(),
  }
}

// The verdict alone, which spends no time on choosing between routes.
pub fn verdict_for(build: Build, player: Player) -> Verdict {
  claim result == true_verdict(build, player)

  (seen, menu) = (build.course_for(player), build.menu_for(player))
  best = search.run(seen, menu, patience: 0).best
  proof best_score_is_verdict(best, seen, menu, build, player)
  verdict_of(best.way.score, seen)
}

// An answer's `cut_short` is either true or left out.
pub fn mark(is_cut_short: Bool) -> Bool? {
  if is_cut_short { true } else { none }
}

pub fn verdict_of(score: Score, seen: Course) -> Verdict {
  if score.stop < seen.stages.size {
    :blocked
  } else if score.unknowns > 0 {
    :unknown
  } else {
    :can_finish
  }
}

pub spec fn stop_of(route: [Size]) -> Int { route.last() else 0 }

// The route follows the build's links from its first scene, and no scene before its last is known
// to block the player.
pub spec fn has_no_known_barrier(
  build: Build,
  player: Player,
  settings: BitSet,
  route: [Size],
) -> Bool {
  route.size > 0 and route[0] == 0 and every k in 1..route.size {
    route[k - 1] < build.scenes.size
      and build.scenes[route[k - 1]].next.has(route[k])
      and not build.blocks(build.scenes[route[k - 1]], player, settings)
  }
}

pub spec fn finishes(build: Build, player: Player, settings: BitSet, route: [Size]) -> Bool {
  has_no_known_barrier(build, player, settings, route) and is_tested_to_end(build, route)
}

// The route reaches the end of the game, and every scene on it has been tested.
pub spec fn is_tested_to_end(build: Build, route: [Size]) -> Bool {
  stop_of(route) == build.scenes.size and every at in route {
    at >= build.scenes.size or build.scenes[at].demands is not none
  }
}

// The settings are safe, and with them no known barrier keeps the route from the end of the game.
pub spec fn gets_through(build: Build, player: Player, settings: BitSet, route: [Size]) -> Bool {
  build.is_safe(settings, player)
    and has_no_known_barrier(build, player, settings, route)
    and stop_of(route) == build.scenes.size
}

pub spec fn untested_on(route: [Size], build: Build) -> Int {
  route.count(at => at < build.scenes.size and build.scenes[at].demands is none)
}

// The verdict that trying all settings on all routes would give.
pub spec fn true_verdict(build: Build, player: Player) -> Verdict {
  opaque

  is_sure = any settings: BitSet {
    any route: List<Size> {
      gets_through(build, player, settings, route) and untested_on(route, build) == 0
    }
  }

  is_possible = any settings: BitSet {
    any route: List<Size> { gets_through(build, player, settings, route) }
  }

  if is_sure { :can_finish } else if is_possible { :unknown } else { :blocked }
}

// No route that gets as far, with any safe settings, has fewer untested scenes.
pub spec fn is_best_tested(given: [Size], build: Build, player: Player) -> Bool {
  every settings: BitSet {
    every route: List<Size> {
      if build.is_safe(settings, player)
          and has_no_known_barrier(build, player, settings, route)
          and stop_of(route) == stop_of(given) {
        untested_on(given, build) <= untested_on(route, build)
      }
    }
  }
}

proof fn same_routes(build: Build, player: Player, seen: Course) {
  require build.is_seen_as(seen, player)
  claim every settings: BitSet {
    every route: List<Size> {
      has_no_known_barrier(build, player, settings, route) == seen.is_route(route, settings)
    }
  }

  claim every route: List<Size> {
    untested_on(route, build) == route.count(at => seen.is_unknown(at))
  }
}

proof fn best_score_is_verdict(best: Plan, seen: Course, menu: Menu, build: Build, player: Player) {
  require build.is_seen_as(seen, player) and build.has_menu(menu, player)

  require best.works(seen, menu)
    and search.is_best(seen.ceiling(best.way.score), seen, menu, menu.suitable)
  claim verdict_of(best.way.score, seen) == true_verdict(build, player)

  same_routes(build, player, seen)
  prove best.way.score.stop < build.scenes.size
    or gets_through(build, player, best.settings, best.way.route)
}
