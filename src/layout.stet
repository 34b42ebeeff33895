// How a build's chapters and scenes are laid out, and how they join up into one game.

import error
import json { Json }
import sql { Row }
import ./game { Levels, Scene }
import ./names { Name }

const max_scenes = 1_000
const max_links = 50

// A chapter begins at its first scene.
pub data Chapter is Json { name: Name, required: Bool = true, scenes: List<SceneOutline> }

// `next` names later scenes of the same chapter, and is empty if this one ends the chapter. If it's
// left out, the scene leads to the one that's listed after it.
pub data SceneOutline { name: Name, next: List<Name>? = none }

// A scene whose place has been checked, with its links written out.
pub data Placed is Row { name: Text, chapter: Text, required: Bool, next: List<Text> }

// Returns the scenes in the order given, or fails with 400 and the field that's at fault.
pub fn place(chapters: [Chapter]) -> List<Placed> {
  if not chapters.any(chapter => chapter.required) {
    fail invalid("chapters", "must have a required chapter")
  }

  if chapters.sum(chapter => chapter.scenes.size) > max_scenes {
    fail invalid("chapters", "may have at most {max_scenes} scenes in all")
  }

  var placed = List<Placed>(), chapter_names = Set<Text>(), scene_names = Set<Text>()
  for at, chapter in chapters {
    field = "chapters[{at}]"
    if not chapter_names.add(chapter.name) { fail invalid("{field}.name", "is used twice") }
    for k, scene in chapter.scenes {
      if not scene_names.add(scene.name) {
        fail invalid("{field}.scenes[{k}].name", "is used twice")
      }
    }

    placed.append(place_chapter(chapter, field))
  }

  placed
}

fn place_chapter(chapter: Chapter, field: Str) -> List<Placed> {
  if chapter.scenes.is_empty() { fail invalid("{field}.scenes", "can't be empty") }

  var placed = List<Placed>(), linked = Set<Text>()
  var later = Set<Text>.of(chapter.scenes.map(scene => Text(scene.name)))
  for at, scene in chapter.scenes {
    here = "{field}.scenes[{at}]"
    if at > 0 and not linked.has(scene.name) { fail invalid(here, "has no scene that leads to it") }

    _ = later.swap_remove(scene.name)
    links = scene.next else chapter.scenes[at + 1..].first_items(1).map(following => following.name)
    next: List<Text> = links.map(name => name)
    if next.size > max_links {
      fail invalid("{here}.next", "may name at most {max_links} scenes")
    }

    if not next.all(name => later.has(name)) {
      fail invalid("{here}.next", "may only name later scenes of the same chapter")
    }

    linked.extend(next)
    placed.push(Placed {
      name: scene.name,
      chapter: chapter.name,
      required: chapter.required,
      next,
    })
  }

  placed
}

fn invalid(field: Str, take reason: error.Sentence) -> error.Error {
  error.with_field(error.bad_request(reason), field)
}

// Joins what `place` returned into one game, in which the end of each required chapter leads to the
// start of the next. The other chapters go last, where no route enters them. `tested` has the
// demands of each scene that has been tested.
pub fn join(placed: [Placed], tested: Map<Text, Levels>) -> List<Scene> {
  required = placed.filter(scene => scene.required)
  ordered = required + placed.filter(scene => not scene.required)

  var positions = Map<Text, Size>(), chapter_ends = Map<Text, Size>()
  for at, scene in ordered {
    positions[scene.name] = at
    chapter_ends[scene.chapter] = if at + 1 < required.size { at + 1 } else { ordered.size }
  }

  ordered.map(scene => {
    var next = scene.next.map(name => positions[name])
    if next.is_empty() { next.push(chapter_ends[scene.chapter]) }
    Scene { chapter: scene.chapter, name: scene.name, demands: tested.get(scene.name), next }
  })
}
