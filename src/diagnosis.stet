// Which of a blocking scene's demands are barriers, and would have to go for the player to pass.

import bitset { BitSet }
import ./advice
import ./course { Course }
import ./game { Build, Option, Player, Scene }
import ./goal { Goal }
import ./menu { Menu, is_within }

// `barriers` names abilities, in order. `settings` get the player to the scene and replace its
// other unmet demands, and need all of their options for that.
pub data Diagnosis { barriers: List<Text>, settings: BitSet }

// `advised` are settings that get the player to the scene. Each unmet demand is left out if any
// settings can get there and replace it, together with all that were left out before it.
pub fn diagnose(build: Build, player: Player, at: Size, advised: BitSet) -> Diagnosis {
  proved require is_blocked_at(build, player, advised, at)
  claim result.barriers.size > 0 and are_barriers(result.barriers, build, player, at)
  claim are_needed(result.settings, result.barriers, build, player, at)
  claim every ability in result.barriers { rules_out(result.settings, ability, build, player, at) }

  scene = build.scenes[at]
  demands = scene.demands else panic("only a tested scene blocks a player")
  unmet = demands.keys().filter(ability => not player.meets(ability, demands[ability])).sorted()
  (seen, menu) = (build.course_for(player), build.menu_for(player))
  proof same_ways(build, player, seen, at)
  prove every ability: Text { unmet.has(ability) == game.is_unmet(scene, player, ability) }

  var goal = Goal { at, needs: [] }, settings = copy advised, barriers = List<Text>()
  spec var left_out = List<Text>()
  for k, ability in unmet {
    // The goal is to replace what's been left out, and no barrier can be replaced along with that.
    invariant goal.at == at and goal.needs.size == left_out.size
    invariant left_out.size + barriers.size == k
    invariant every j in 0..k { left_out.has(unmet[j]) or barriers.has(unmet[j]) }
    invariant every each in left_out { game.is_unmet(scene, player, each) }
    invariant every each in barriers { game.is_unmet(scene, player, each) }
    invariant every other: BitSet {
      is_solution(other, goal, seen, menu) == serves(left_out, build, player, other, at)
    }

    invariant every kept in barriers {
      every other: BitSet {
        if serves(left_out, build, player, other, at) { not build.replaces(other, scene, kept) }
      }
    }

    harder = Goal { at, needs: goal.needs + [build.remedies(scene, ability)] }

    // The player is blocked, so it takes no search to know that nothing replaces every demand.
    is_all = harder.needs.size == unmet.size
    if is_all {
      proof one_stays(left_out, ability, build, player, advised, at)
    }

    if not is_all and extend(settings, harder, seen, menu) is some(found) {
      goal = harder
      settings = found
      spec left_out = left_out + [ability]
    } else {
      barriers.push(ability)
    }
  }

  needed = goal.needed_of(settings, seen)
  prove is_solution(needed, goal, seen, menu)
  proof the_rest_are_barriers(barriers, left_out, build, player, needed, at)
  proof something_must_go(barriers, build, player, advised, needed, at)
  prove every ability in barriers { rules_out(needed, ability, build, player, at) } by {
    prove every n in 0..build.options.size {
      is_ruled_out(build.options[n], needed, ability, build, player, at)
    } by {
      no_remedy_is_free(n, ability, barriers, build, player, needed, at)
    }
  }

  Diagnosis { barriers, settings: needed }
}

// Returns settings that meet the goal, or none if there aren't any. Those so far and an option for
// its last need will often do, which saves finding the way to the scene again.
fn extend(settings: BitSet, goal: Goal, seen: Course, menu: Menu) -> BitSet? {
  proved require seen.supposed is none
  claim goal.is_answer(result, menu.suitable, seen, menu)

  var near = copy goal.needs[goal.needs.size - 1]
  near.add_all(settings)
  near.retain_all(menu.suitable)
  goal.settings_from(near, seen, menu) else goal.settings_from(menu.suitable, seen, menu)
}

// ## The rules, in the game's own terms

// If they were all dropped from the scene, the player would get past it. If any one of them stayed,
// the player wouldn't.
pub spec fn are_barriers(listed: [Text], build: Build, player: Player, at: Size) -> Bool {
  (any settings: BitSet { passes_without(listed, build, player, settings, at) })
    and every kept in listed {
      game.is_unmet(build.scenes[at], player, kept) and every settings: BitSet {
        if passes_without(listed, build, player, settings, at) {
          not build.replaces(settings, build.scenes[at], kept)
        }
      }
    }
}

// The settings get the player past the scene once the barriers are dropped, and no fewer would.
pub spec fn are_needed(
  settings: BitSet,
  barriers: [Text],
  build: Build,
  player: Player,
  at: Size,
) -> Bool {
  passes_without(barriers, build, player, settings, at) and every fewer: BitSet {
    if is_within(fewer, settings) and passes_without(barriers, build, player, fewer, at) {
      is_within(settings, fewer)
    }
  }
}

pub spec fn rules_out(
  settings: BitSet,
  ability: Str,
  build: Build,
  player: Player,
  at: Size,
) -> Bool {
  every option in build.options { is_ruled_out(option, settings, ability, build, player, at) }
}

// If the option would replace the demand, it doesn't suit the player, or has a rival in the
// settings. One that excludes itself is left out, since it can't be recorded.
pub spec fn is_ruled_out(
  option: Option,
  settings: BitSet,
  ability: Str,
  build: Build,
  player: Player,
  at: Size,
) -> Bool {
  if at < build.scenes.size
      and option.replaces_in(build.scenes[at], ability)
      and option.suits(player)
      and not option.is_rival_of(option) {
    any n, other in build.options { settings.has(n) and option.is_rival_of(other) }
  }
}

// The advised settings get the player to the scene, and none get them past it.
pub spec fn is_blocked_at(build: Build, player: Player, advised: BitSet, at: Size) -> Bool {
  at < build.scenes.size and can_get_to(build, player, advised, at) and every settings: BitSet {
    if can_get_to(build, player, settings, at) { build.blocks(build.scenes[at], player, settings) }
  }
}

// The settings are safe, and some route gets to the scene with no known barrier before it.
pub spec fn can_get_to(build: Build, player: Player, settings: BitSet, at: Size) -> Bool {
  build.is_safe(settings, player) and any route: List<Size> {
    advice.has_no_known_barrier(build, player, settings, route) and advice.stop_of(route) == at
  }
}

// The settings would get the player past the scene, if it no longer made the `dropped` demands.
pub spec fn passes_without(
  dropped: [Text],
  build: Build,
  player: Player,
  settings: BitSet,
  at: Size,
) -> Bool {
  at < build.scenes.size and can_get_to(build, player, settings, at) and every ability: Text {
    if game.is_unmet(build.scenes[at], player, ability) and not dropped.has(ability) {
      build.replaces(settings, build.scenes[at], ability)
    }
  }
}

// ## Why the diagnosis is right

// The settings get the player to the scene, and there replace all of these demands.
spec fn serves(
  abilities: [Text],
  build: Build,
  player: Player,
  settings: BitSet,
  at: Size,
) -> Bool {
  at < build.scenes.size
    and can_get_to(build, player, settings, at)
    and every ability in abilities { build.replaces(settings, build.scenes[at], ability) }
}

spec fn is_solution(settings: BitSet, goal: Goal, seen: Course, menu: Menu) -> Bool {
  menu.allows(settings) and goal.is_met(settings, seen)
}

proof fn same_ways(build: Build, player: Player, seen: Course, at: Size) {
  require build.is_seen_as(seen, player)
  claim every settings: BitSet {
    can_get_to(build, player, settings, at)
      == (build.is_safe(settings, player) and seen.reaches(at, settings))
  }
}

// A blocked player can't have every unmet demand replaced.
proof fn one_stays(
  left_out: [Text],
  last: Str,
  build: Build,
  player: Player,
  advised: BitSet,
  at: Size,
) {
  require is_blocked_at(build, player, advised, at)
  require every ability: Text {
    if game.is_unmet(build.scenes[at], player, ability) { left_out.has(ability) or ability == last }
  }

  claim every other: BitSet {
    if serves(left_out, build, player, other, at) {
      not build.replaces(other, build.scenes[at], last)
    }
  }
}

proof fn the_rest_are_barriers(
  rest: [Text],
  left_out: [Text],
  build: Build,
  player: Player,
  settings: BitSet,
  at: Size,
) {
  require serves(left_out, build, player, settings, at)
  require every ability: Text {
    game.is_unmet(build.scenes[at], player, ability) == (left_out.has(ability) or rest.has(ability))
  }

  require every kept in rest {
    every other: BitSet {
      if serves(left_out, build, player, other, at) {
        not build.replaces(other, build.scenes[at], kept)
      }
    }
  }

  claim are_barriers(rest, build, player, at) and passes_without(rest, build, player, settings, at)
  claim every other: BitSet {
    if passes_without(rest, build, player, other, at) { serves(left_out, build, player, other, at) }
  }
}

// If nothing had to be dropped, the player wouldn't be blocked.
proof fn something_must_go(
  dropped: [Text],
  build: Build,
  player: Player,
  advised: BitSet,
  settings: BitSet,
  at: Size,
) {
  require is_blocked_at(build, player, advised, at)
    and passes_without(dropped, build, player, settings, at)
  claim dropped.size > 0
}

// An option with no reason against it could be turned on as well, and would remove the barrier.
proof fn no_remedy_is_free(
  n: Size,
  kept: Text,
  listed: [Text],
  build: Build,
  player: Player,
  settings: BitSet,
  at: Size,
) {
  require are_barriers(listed, build, player, at) and listed.has(kept) and n < build.options.size
  require passes_without(listed, build, player, settings, at)
  claim is_ruled_out(build.options[n], settings, kept, build, player, at)

  if not is_ruled_out(build.options[n], settings, kept, build, player, at) {
    more = with_option(settings, n)
    prove build.is_safe(more, player)
    prove every route: List<Size> {
      if advice.has_no_known_barrier(build, player, settings, route) {
        advice.has_no_known_barrier(build, player, more, route)
      }
    }

    prove passes_without(listed, build, player, more, at)
  }
}

spec fn with_option(settings: BitSet, n: Size) -> BitSet {
  var more = copy settings
  more.add(n)
  more
}

// A route that passed the scene would get further than the advice does.
pub proof fn furthest_is_blocked(build: Build, player: Player, advised: BitSet, route: [Size]) {
  require build.is_safe(advised, player)
    and advice.has_no_known_barrier(build, player, advised, route)
  require advice.stop_of(route) < build.scenes.size
  require every settings: BitSet {
    every other: List<Size> {
      if build.is_safe(settings, player)
          and advice.has_no_known_barrier(build, player, settings, other) {
        advice.stop_of(other) <= advice.stop_of(route)
      }
    }
  }

  claim is_blocked_at(build, player, advised, advice.stop_of(route))

  at = advice.stop_of(route)
  route_is_short(build, player, advised, route)
  prove can_get_to(build, player, advised, at)
  prove every settings: BitSet {
    every other: List<Size> {
      if build.is_safe(settings, player)
          and advice.has_no_known_barrier(build, player, settings, other)
          and advice.stop_of(other) == at {
        build.blocks(build.scenes[at], player, settings)
      }
    }
  } by {
    if build.is_safe(settings, player)
        and advice.has_no_known_barrier(build, player, settings, other)
        and advice.stop_of(other) == at
        and not build.blocks(build.scenes[at], player, settings) {
      prove advice.has_no_known_barrier(build, player, settings, other + [build.scenes[at].next[0]])
    }
  }
}

// Links only lead onward.
proof fn route_is_short(build: Build, player: Player, settings: BitSet, route: [Size]) {
  require advice.has_no_known_barrier(build, player, settings, route)
  claim route.size <= advice.stop_of(route) + 1

  if route.size > 1 {
    route_is_short(build, player, settings, route[..route.size - 1])
  }
}
