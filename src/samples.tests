// Small builds, players and courses for tests.
import bitset { BitSet }
import ./course { Hurdle, Stage }
import ./game { Build, Level, Option, Player, Scene }
import ./menu { Menu }

pub fn player(abilities: [(Text, Level)]) -> Player {
  Player { abilities: Map.of_pairs(abilities) }
}

pub fn scene(name: Str, demands: [(Text, Level)]) -> Scene {
  Scene { chapter: "one", name, demands: Map.of_pairs(demands), next: [] }
}

pub fn untested(name: Str) -> Scene { Scene { chapter: "one", name, demands: none, next: [] } }

pub fn option(
  name: Str,
  replaces: Str,
  introduces: [(Text, Level)] = [],
  excludes: [Text] = [],
) -> Option {
  Option {
    name,
    replaces: Set.of([replaces]),
    introduces: Map.of_pairs(introduces),
    excludes: Set.of(excludes),
  }
}

// A scene that has no links is given one to the scene after it.
pub fn build(take scenes: List<Scene>, options: [Option] = []) -> Build {
  for at, edit each in scenes {
    if each.next.is_empty() { each.next.push(at + 1) }
  }

  Build(scenes, copy options)
}

// Each scene demands two abilities of its own, whose options exclude each other.
pub fn rival_pairs(count: Size) -> Build {
  var scenes = List<Scene>(), options = List<Option>()
  for number in 0..count {
    (left, right) = ("left{number}", "right{number}")
    scenes.push(scene("s{number}", [(left, 1), (right, 1)]))
    options += [option(left, left), option(right, right, excludes: [left])]
  }

  build(scenes, options)
}

// ## As a search sees them

pub fn clear(next: [Size]) -> Stage { Stage { is_tested: true, hurdles: [], next: copy next } }

pub fn barred(removed_by: [Size], next: [Size]) -> Stage {
  Stage {
    ..clear(next),
    hurdles: [Hurdle { ability: "hearing", removed_by: BitSet.of(removed_by) }],
  }
}

// Every option suits the player, and each pair in `clashes` are rivals.
pub fn menu_of(options: Size, clashes: [(Size, Size)]) -> Menu {
  var rivals = List.filled(options, BitSet())
  for (a, b) in clashes {
    rivals[a].add(b)
    rivals[b].add(a)
  }

  Menu(BitSet().complement(options), rivals)
}
