// What a new build takes from the one that it's started from.

import json { Json }
import ./game { Levels, Option, Scene }

// `scenes` are the new build's. An option that loses all of its scenes keeps an empty `only_in`,
// since with none it would work everywhere.
pub fn options(take older: List<Option>, scenes: Set<Text>) -> List<Option> {
  claim result.size == (old older).size
  claim every at, option in old older { is_copy(result[at], option, scenes) }

  // No copy works in a scene where the original didn't, or beside one of the original's rivals.
  claim every at, option in old older {
    every scene: Scene, ability: Text {
      if result[at].replaces_in(scene, ability) { option.replaces_in(scene, ability) }
    }
  }

  claim every a, one in old older {
    every b, other in old older { result[a].is_rival_of(result[b]) == one.is_rival_of(other) }
  }

  for edit option in older {
    if edit option.only_in is some(listed) { listed.retain(name => scenes.has(name)) }
  }

  older
}

pub spec fn is_copy(new: Option, original: Option, scenes: Set<Text>) -> Bool {
  identical(new, Option { ..original, only_in: new.only_in }) and match original.only_in {
    none => new.only_in is none
    some(listed) => new.only_in is some(kept)
      and every name: Text { kept.has(name) == (listed.has(name) and scenes.has(name)) }
  }
}

// Demands that were recorded in the build named `from`. They aren't a test of the build that
// carries them, so its scene is still unknown.
pub data Carried is Json { from: Text, demands: Levels }

// Returns what each of the new build's `scenes` carries. `tested` and `carried` are what the build
// named `older` has, and a test outranks what its scene carried. The maps go by scene.
pub fn demands(
  older: Str,
  tested: Map<Text, Levels>,
  take carried: Map<Text, Carried>,
  scenes: Set<Text>,
) -> Map<Text, Carried> {
  claim every name: Text {
    if not scenes.has(name) {
      not result.has(name)
    } else if tested.get(name) is some(levels) {
      result.get(name) is some(each) and each.from == older and identical(each.demands, levels)
    } else {
      identical(result.get(name), (old carried).get(name))
    }
  }

  for scene, levels in tested {
    invariant every name: Text {
      if tested.get(name) is some(done) and not _rest.has(name) {
        carried.get(name) is some(each) and each.from == older and identical(each.demands, done)
      } else {
        identical(carried.get(name), (old carried).get(name))
      }
    }

    carried[scene] = Carried { from: older, demands: levels }
  }

  carried.retain((scene, _) => scenes.has(scene))
  carried
}
