// Which of a blocking scene's demands are barriers, and would have to go for the player to pass.

import bitset { BitSet }
import ./course { Course }
import ./game { Build, Player }
import ./search { Goal, Menu }

// `barriers` names abilities, in order. `settings` get the player to the scene and replace its
// other unmet demands, and need all of their options for that.
pub data Diagnosis { barriers: List<Text>, settings: BitSet }

// `advised` are settings that get the player to the scene. Each unmet demand is left out if any
// settings can get there and replace it, together with all that were left out before it.
pub fn diagnose(build: Build, player: Player, at: Size, advised: BitSet) -> Diagnosis {
  scene = build.scenes[at]
  demands = scene.demands else panic("only a tested scene blocks a player")
  unmet = demands.keys().filter(ability => not player.meets(ability, demands[ability])).sorted()
  (seen, menu) = (build.course_for(player), build.menu_for(player))

  var goal = Goal { at, needs: [] }, settings = copy advised, barriers = List<Text>()
  for ability in unmet {
    harder = Goal { at, needs: goal.needs + [build.remedies(scene, ability)] }

    // The player is blocked, so it takes no search to know that nothing replaces every demand.
    is_all = harder.needs.size == unmet.size
    if not is_all and extend(settings, harder, seen, menu) is some(found) {
      goal = harder
      settings = found
    } else {
      barriers.push(ability)
    }
  }

  Diagnosis { barriers, settings: goal.needed_of(settings, seen) }
}

// Returns settings that meet the goal, or none if there aren't any. Those so far and an option for
// its last need will often do, which saves finding the way to the scene again.
fn extend(settings: BitSet, goal: Goal, seen: Course, menu: Menu) -> BitSet? {
  var near = copy goal.needs[goal.needs.size - 1]
  near.add_all(settings)
  near.retain_all(menu.suitable)
  goal.settings_from(near, seen, menu) else goal.settings_from(menu.suitable, seen, menu)
}
