// How a build's chapters and scenes are laid out, and how they join up into one game.

import json { Json }
import sql { Row }
import ./game { Levels, Scene }
import ./names { Name }
import ./refusal { invalid }

const max_scenes = 1_000
const max_links = 50

// A chapter begins at its first scene.
pub data Chapter is Json { name: Name, required: Bool = true, scenes: List<SceneOutline> }

// `next` names later scenes of the same chapter, and is empty if this one ends the chapter. If it's
// left out, the scene leads to the one that's listed after it.
pub data SceneOutline { name: Name, next: List<Name>? = none }

// A scene whose place has been checked, with its links written out.
pub data Placed is Row { name: Text, chapter: Text, required: Bool, next: List<Text> }

// Returns the scenes in the order given, or fails with 400 and the field that's at fault.
pub fn place(chapters: [Chapter]) -> List<Placed> {
  claim if succeeds {
    is_placed(result, chapters) and any chapter in chapters { chapter.required }
  }

  if not chapters.any(chapter => chapter.required) {
    fail invalid("chapters", "must have a required chapter")
  }

  if chapters.sum(chapter => chapter.scenes.size) > max_scenes {
    fail invalid("chapters", "may have at most {max_scenes} scenes in all")
  }

  var placed = List<Placed>(), chapter_names = Set<Text>(), scene_names = Set<Text>()
  for at, chapter in chapters {
    invariant is_placed(placed, chapters[..at])
    invariant every scene in placed {
      chapter_names.has(scene.chapter) and scene_names.has(scene.name)
    }

    field = "chapters[{at}]"
    if not chapter_names.add(chapter.name) { fail invalid("{field}.name", "is used twice") }
    for k, scene in chapter.scenes {
      invariant every each in placed { scene_names.has(each.name) }
      invariant every j in 0..k {
        scene_names.has(chapter.scenes[j].name)
          and (every each in placed { each.name != chapter.scenes[j].name })
          and every i in 0..j { chapter.scenes[i].name != chapter.scenes[j].name }
      }

      if not scene_names.add(scene.name) {
        fail invalid("{field}.scenes[{k}].name", "is used twice")
      }
    }

    added = place_chapter(chapter, field)
    proof one_more_chapter(placed, added, chapters[..at + 1])
    placed.append(added)
  }

  placed
}

fn place_chapter(chapter: Chapter, field: Str) -> List<Placed> {
  claim if succeeds { is_chapter(result, chapter) }

  if chapter.scenes.is_empty() { fail invalid("{field}.scenes", "can't be empty") }

  var placed = List<Placed>(), linked = Set<Text>()
  var later = Set<Text>.of(chapter.scenes.map(scene => Text(scene.name)))
  for at, scene in chapter.scenes {
    invariant placed.size == at and every k in 0..at {
      is_scene(placed[k], chapter, k) and leads_within(placed[k], chapter, k)
    }

    invariant every name: Text {
      if later.has(name) {
        any j in at..chapter.scenes.size { chapter.scenes[j].name == name }
      }
    }

    here = "{field}.scenes[{at}]"
    if at > 0 and not linked.has(scene.name) { fail invalid(here, "has no scene that leads to it") }

    _ = later.swap_remove(scene.name)
    links = scene.next else chapter.scenes[at + 1..].first_items(1).map(following => following.name)
    next: List<Text> = links.map(name => name)
    if next.size > max_links {
      fail invalid("{here}.next", "may name at most {max_links} scenes")
    }

    if not next.all(name => later.has(name)) {
      fail invalid("{here}.next", "may only name later scenes of the same chapter")
    }

    linked.extend(next)
    placed.push(Placed {
      name: scene.name,
      chapter: chapter.name,
      required: chapter.required,
      next,
    })
  }

  placed
}

// Joins what `place` returned into one game, in which the end of each required chapter leads to the
// start of the next. The other chapters go last, where no route enters them. `tested` has the
// demands of each scene that has been tested.
pub fn join(placed: [Placed], tested: Map<Text, Levels>) -> List<Scene> {
  claim are_scenes(result, in_play_order(placed), tested)
  claim if is_joinable(placed) { are_chained(result, placed.filter(scene => scene.required)) }

  required = placed.filter(scene => scene.required)
  ordered = required + placed.filter(scene => not scene.required)

  scenes = link(ordered, required.size, tested)
  prove every at in 0..required.size {
    if is_joinable(placed) { are_links(scenes[at].next, required, at, scenes.size) }
  } by {
    if is_joinable(placed) { links_stay_on_the_way(scenes[at].next, placed, at) }
  }

  scenes
}

// The first `required` of the scenes are those of the required chapters.
fn link(ordered: [Placed], required: Size, tested: Map<Text, Levels>) -> List<Scene> {
  claim are_scenes(result, ordered, tested)
  claim every at, scene in result { are_looked_up(scene.next, ordered[at], ordered, required) }

  var positions = Map<Text, Size>(), last_scenes = Map<Text, Size>()
  for at, scene in ordered {
    invariant every name, position in positions { position < at and ordered[position].name == name }
    invariant every chapter, last in last_scenes { is_last(ordered[..at], last, chapter) }

    positions[scene.name] = at
    last_scenes[scene.chapter] = at
  }

  ordered.map(scene => {
    var next = scene.next.map(name => positions[name])
    if next.is_empty() {
      last = last_scenes[scene.chapter]
      next.push(if last + 1 < required { last + 1 } else { ordered.size })
    }

    Scene { chapter: scene.chapter, name: scene.name, demands: tested.get(scene.name), next }
  })
}

// ## What `place` returns

// These are the chapters' scenes, in order, and no two chapters or scenes have the same name.
pub spec fn is_placed(placed: [Placed], chapters: [Chapter]) -> Bool {
  last = chapters.last() else return placed.is_empty()
  start = placed.size - last.scenes.size
  start >= 0
    and is_placed(placed[..start], chapters[..chapters.size - 1])
    and is_chapter(placed[start..], last)
    and are_new(placed[start..], placed[..start])
}

pub spec fn are_new(added: [Placed], earlier: [Placed]) -> Bool {
  every j, scene in added {
    (every i in 0..j { added[i].name != scene.name })
      and every other in earlier { other.name != scene.name and other.chapter != scene.chapter }
  }
}

pub spec fn is_chapter(placed: [Placed], chapter: Chapter) -> Bool {
  placed.size == chapter.scenes.size and placed.size > 0 and every at, scene in placed {
    is_scene(scene, chapter, at) and leads_within(scene, chapter, at)
  }
}

// It's the chapter's scene at that position, with the links that its outline gives or implies.
pub spec fn is_scene(scene: Placed, chapter: Chapter, at: Int) -> Bool {
  outline = chapter.scenes.get(at) else return false
  scene.name == outline.name
    and scene.chapter == chapter.name
    and scene.required == chapter.required
    and match outline.next {
      some(links) => scene.next.size == links.size
        and every k, name in links { scene.next[k] == name }
      none if at + 1 < chapter.scenes.size =>
        scene.next.size == 1 and scene.next[0] == chapter.scenes[at + 1].name
      none => scene.next.is_empty()
    }
}

pub spec fn leads_within(scene: Placed, chapter: Chapter, at: Size) -> Bool {
  every name in scene.next {
    any to in at + 1..chapter.scenes.size { chapter.scenes[to].name == name }
  }
}

proof fn one_more_chapter(earlier: [Placed], added: [Placed], chapters: [Chapter]) {
  require chapters.last() is some(last) and is_chapter(added, last) and are_new(added, earlier)
  require is_placed(earlier, chapters[..chapters.size - 1])
  claim is_placed(earlier + added, chapters)
}

// ## What `join` returns

pub spec fn in_play_order(placed: [Placed]) -> [Placed] {
  placed.filter(scene => scene.required) + placed.filter(scene => not scene.required)
}

// Each scene has its own test's demands, or none if it has no test.
pub spec fn are_scenes(scenes: [Scene], ordered: [Placed], tested: Map<Text, Levels>) -> Bool {
  scenes.size == ordered.size and every at, scene in scenes {
    scene.name == ordered[at].name
      and scene.chapter == ordered[at].chapter
      and identical(scene.demands, tested.get(scene.name))
  }
}

pub spec fn are_chained(scenes: [Scene], required: [Placed]) -> Bool {
  required.size <= scenes.size
    and every at in 0..required.size { are_links(scenes[at].next, required, at, scenes.size) }
}

// A scene leads to just those that it names. If it names none, it leads to the start of the next
// required chapter, or to the end of the game if there's no such chapter.
pub spec fn are_links(next: [Size], required: [Placed], at: Size, end: Int) -> Bool {
  scene = required.get(at) else return false
  if not scene.next.is_empty() {
    return next.size == scene.next.size and every k, to in next {
      to < required.size
        and required[to].name == scene.next[k]
        and required[to].chapter == scene.chapter
    }
  }

  next.size == 1
    and if required[required.size - 1].chapter == scene.chapter {
      next[0] == end
    } else {
      at < next[0] < required.size
        and required[next[0] - 1].chapter == scene.chapter
        and required[next[0]].chapter != scene.chapter
    }
}

// What `join` relies on, all of which is true of what `place` returns.
pub spec fn is_joinable(placed: [Placed]) -> Bool {
  are_consistent(placed) and are_grouped(placed.filter(scene => scene.required))
}

pub spec fn are_consistent(placed: [Placed]) -> Bool {
  every a in placed {
    every b in placed {
      (a.chapter != b.chapter or a.required == b.required)
        and (not a.next.has(b.name) or a.chapter == b.chapter)
    }
  }
}

// Each chapter's scenes are together.
pub spec fn are_grouped(placed: [Placed]) -> Bool {
  every last in 0..placed.size {
    every first in 0..last {
      if placed[first].chapter == placed[last].chapter {
        every at in first..last { placed[at].chapter == placed[last].chapter }
      }
    }
  }
}

spec fn is_last(placed: [Placed], last: Size, chapter: Str) -> Bool {
  last < placed.size
    and placed[last].chapter == chapter
    and every at in last + 1..placed.size { placed[at].chapter != chapter }
}

spec fn are_looked_up(next: [Size], scene: Placed, ordered: [Placed], required: Int) -> Bool {
  if scene.next.is_empty() {
    next.size == 1 and any last in 0..ordered.size {
      is_last(ordered, last, scene.chapter)
        and next[0] == if last + 1 < required { last + 1 } else { ordered.size }
    }
  } else {
    next.size == scene.next.size
      and every k, to in next { to < ordered.size and ordered[to].name == scene.next[k] }
  }
}

// A required scene's chapter has no scenes among the optional ones.
proof fn links_stay_on_the_way(next: [Size], placed: [Placed], at: Size) {
  spec required = placed.filter(scene => scene.required)
  spec ordered = in_play_order(placed)

  require is_joinable(placed) and at < required.size
  require are_looked_up(next, ordered[at], ordered, required.size)

  claim are_links(next, required, at, ordered.size)

  // The required scenes come first.
  prove every k, scene in ordered { placed.has(scene) and scene.required == (k < required.size) }

  // So the scene's chapter lies among them, and so does all that it links to.
  prove every k, scene in ordered {
    (scene.chapter != ordered[at].chapter or k < required.size)
      and (not ordered[at].next.has(scene.name) or scene.chapter == ordered[at].chapter)
  }
}
