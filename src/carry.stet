// What a new build takes from the one that it's started from.

import json { Json }
import ./game { Levels, Option }

// `scenes` are the new build's. An option that loses all of its scenes keeps an empty `only_in`,
// since with none it would work everywhere.
pub fn options(take older: List<Option>, scenes: Set<Text>) -> List<Option> {
  for edit option in older {
    if edit option.only_in is some(listed) { listed.retain(name => scenes.has(name)) }
  }

  older
}

// Demands that were recorded in the build named `from`. They aren't a test of the build that
// carries them, so its scene is still unknown.
pub data Carried is Json { from: Text, demands: Levels }

// Returns what each of the new build's `scenes` carries. `tested` and `carried` are what the build
// named `older` has, and a test outranks what its scene carried. The maps go by scene.
pub fn demands(
  older: Str,
  tested: Map<Text, Levels>,
  take carried: Map<Text, Carried>,
  scenes: Set<Text>,
) -> Map<Text, Carried> {
  for scene, levels in tested { carried[scene] = Carried { from: older, demands: levels } }

  carried.retain((scene, _) => scenes.has(scene))
  carried
}
