// Whether a player can finish a build, and how. The claims here are the service's main promises.

import bitset { BitSet }
import json { Json }
import ./course { Course, Score }
import ./game { Build, Player }
import ./search { Plan }

// `unknown` means that nothing is known to stop the player, but each way through has an untested
// scene. `blocked` means that they'd be stopped even if every untested scene turned out fine.
pub type Verdict = can_finish | unknown | blocked
pub Verdict is Json

// The route ends with the scene that blocks the player, or else with the end of the game. If the
// search was cut short, another route that gets as far may have fewer untested scenes.
pub data Advice {
  verdict: Verdict,
  settings: BitSet,
  route: List<Size>,
  is_cut_short: Bool = false,
}

pub fn advise(build: Build, player: Player) -> Advice {
  claim build.is_safe(result.settings, player)
  claim has_no_known_barrier(build, player, result.settings, result.route)
  claim (result.verdict is :can_finish) == finishes(build, player, result.settings, result.route)

  // A player is only told that they're blocked at a scene that does block them.
  claim (result.verdict is :blocked) == (stop_of(result.route) < build.scenes.size)
  claim if result.verdict is :blocked {
    build.blocks(build.scenes[stop_of(result.route)], player, result.settings)
  }

  // No other settings would do better.
  claim every settings: BitSet {
    every route: List<Size> {
      if build.is_safe(settings, player) and has_no_known_barrier(build, player, settings, route) {
        stop_of(route) <= stop_of(result.route)
          and (result.verdict is :can_finish or not finishes(build, player, settings, route))
      }
    }
  }

  // The producers' report runs the same search, and so gets the same answer.
  claim result.route == search.run(build.course_for(player), build.menu_for(player)).best.way.route
  claim result.verdict == verdict_of(
    search.run(build.course_for(player), build.menu_for(player)).best.way.score,
    build.course_for(player),
  )

  (seen, menu) = (build.course_for(player), build.menu_for(player))
  found = search.run(seen, menu)
  Plan { settings, way } = search.without_spare_options(found.best, seen, menu)
  prove every other: BitSet {
    every route: List<Size> {
      has_no_known_barrier(build, player, other, route) == seen.is_route(route, other)
    }
  }

  prove every other: BitSet {
    every route: List<Size> {
      if finishes(build, player, other, route) { route.count(at => seen.is_unknown(at)) == 0 }
    }
  } by {
    finishing_is_certain(build, player, seen, other, route)
  }

  Advice {
    verdict: verdict_of(way.score, seen),
    settings,
    route: way.route,
    is_cut_short: found.is_cut_short(),
  }
}

// The verdict alone, which spends no time on choosing between routes.
pub fn verdict_for(build: Build, player: Player) -> Verdict {
  seen = build.course_for(player)
  verdict_of(search.run(seen, build.menu_for(player), patience: 0).best.way.score, seen)
}

// An answer's `cut_short` is either true or left out.
pub fn mark(is_cut_short: Bool) -> Bool? {
  if is_cut_short { true } else { none }
}

pub fn verdict_of(score: Score, seen: Course) -> Verdict {
  if score.stop < seen.stages.size {
    :blocked
  } else if score.unknowns > 0 {
    :unknown
  } else {
    :can_finish
  }
}

pub spec fn stop_of(route: [Size]) -> Int { route.last() else 0 }

// The route follows the build's links from its first scene, and no scene before its last is known
// to block the player.
pub spec fn has_no_known_barrier(
  build: Build,
  player: Player,
  settings: BitSet,
  route: [Size],
) -> Bool {
  route.size > 0 and route[0] == 0 and every k in 1..route.size {
    route[k - 1] < build.scenes.size
      and build.scenes[route[k - 1]].next.has(route[k])
      and not build.blocks(build.scenes[route[k - 1]], player, settings)
  }
}

// The route also reaches the end of the game, and every scene on it has been tested.
pub spec fn finishes(build: Build, player: Player, settings: BitSet, route: [Size]) -> Bool {
  has_no_known_barrier(build, player, settings, route)
    and stop_of(route) == build.scenes.size
    and every at in route {
      at >= build.scenes.size or build.scenes[at].demands is not none
    }
}

proof fn finishing_is_certain(
  build: Build,
  player: Player,
  seen: Course,
  settings: BitSet,
  route: [Size],
) {
  require build.is_seen_as(seen, player) and finishes(build, player, settings, route)
  claim route.count(at => seen.is_unknown(at)) == 0
}
