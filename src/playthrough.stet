// Why a player who's told that they can finish has really been given a way through the game. This
// is all proof. It starts from the chapters as a designer sends them, and ends at a check's answer.

import bitset { BitSet }
import ./advice { Advice }
import ./finding { Finding, Visit }
import ./game { Build, Levels, Option, Player, Scene, follows_links }
import ./layout { Chapter, Placed }

// The route plays every required chapter, and the player can do all that it asks.
// - Saving what `place` returns, and reading it back for `join`, is only tested.
pub proof fn a_finish_is_real(
  chapters: [Chapter],
  tested: Map<Text, Levels>,
  build: Build,
  player: Player,
) {
  claim if layout.place(chapters) returns placed {
    if layout.join(placed, tested) returns scenes {
      if finding.find(build, player) returns found {
        if identical(build.scenes, scenes) and found.verdict is :can_finish {
          is_playthrough(found, chapters, tested, build.options, player)
        }
      }
    }
  }

  if layout.place(chapters) returns placed {
    placed_is_joinable(placed, chapters)
    if layout.join(placed, tested) returns scenes {
      if finding.find(build, player) returns found {
        if identical(build.scenes, scenes) {
          finish_is_playthrough(found, build, placed, chapters, tested, player)
        }
      }
    }
  }
}

spec fn is_playthrough(
  found: Finding,
  chapters: [Chapter],
  tested: Map<Text, Levels>,
  options: [Option],
  player: Player,
) -> Bool {
  (every chapter in chapters { not chapter.required or plays(found.route, chapter) })
    and every visit in found.route { can_do(visit.scene, tested, options, found.settings, player) }
}

// The route has the chapter's first scene, and a scene that ends the chapter.
spec fn plays(route: [Visit], chapter: Chapter) -> Bool {
  has_scene(route, chapter, 0)
    and any at in 0..chapter.scenes.size { ends(chapter, at) and has_scene(route, chapter, at) }
}

spec fn has_scene(route: [Visit], chapter: Chapter, at: Size) -> Bool {
  at < chapter.scenes.size and any visit in route {
    visit.chapter == chapter.name and visit.scene == chapter.scenes[at].name
  }
}

spec fn ends(chapter: Chapter, at: Size) -> Bool {
  outline = chapter.scenes.get(at) else return false
  if outline.next is some(links) { links.is_empty() } else { at == chapter.scenes.size - 1 }
}

// The scene has been tested, and the player meets each demand, or has a setting that replaces it
// there.
spec fn can_do(
  scene: Str,
  tested: Map<Text, Levels>,
  options: [Option],
  settings: [Text],
  player: Player,
) -> Bool {
  tested.get(scene) is some(demands) and every ability, level in demands {
    player.meets(ability, level) or any option in options {
      settings.has(option.name)
        and option.replaces.has(ability)
        and not (option.only_in is some(scenes) and not scenes.has(scene))
    }
  }
}

// ## What follows from the finding

proof fn finish_is_playthrough(
  found: Finding,
  build: Build,
  placed: [Placed],
  chapters: [Chapter],
  tested: Map<Text, Levels>,
  player: Player,
) {
  require layout.is_placed(placed, chapters)
    and layout.are_scenes(build.scenes, layout.in_play_order(placed), tested)
  require layout.are_chained(build.scenes, placed.filter(scene => scene.required))
  claim every given: Advice {
    if finding.shows_finish(found, given, build, player) {
      is_playthrough(found, chapters, tested, build.options, player)
    }
  } by {
    if finding.shows_finish(found, given, build, player) {
      // Whatever the scenes demand, the route keeps to their links.
      prove follows_links(given.route, build.scenes)
      every_chapter_is_played(found.route, given.route, build.scenes, placed, chapters, tested)
      prove every k, visit in found.route {
        can_do(visit.scene, tested, build.options, found.settings, player)
      } by {
        open_scene_can_be_done(
          build.scenes[given.route[k]],
          tested,
          build,
          given.settings,
          found.settings,
          player,
        )
      }
    }
  }
}

proof fn open_scene_can_be_done(
  scene: Scene,
  tested: Map<Text, Levels>,
  build: Build,
  settings: BitSet,
  names: [Text],
  player: Player,
) {
  require scene.demands is not none and identical(scene.demands, tested.get(scene.name))
  require not build.blocks(scene, player, settings)
  require every at, option in build.options { not settings.has(at) or names.has(option.name) }
  claim can_do(scene.name, tested, build.options, names, player)
}

// ## What follows from placing the chapters

proof fn placed_is_joinable(placed: [Placed], chapters: [Chapter]) {
  require layout.is_placed(placed, chapters)
  claim layout.is_joinable(placed)

  links_stay_within(placed, chapters)
  required_are_placed(placed, chapters)
  chapters_are_grouped(
    placed.filter(scene => scene.required),
    chapters.filter(chapter => chapter.required),
  )
}

proof fn required_are_placed(placed: [Placed], chapters: [Chapter]) {
  require layout.is_placed(placed, chapters)
  claim layout.is_placed(
    placed.filter(scene => scene.required),
    chapters.filter(chapter => chapter.required),
  )

  if chapters.last() is some(last) {
    start = placed.size - last.scenes.size
    (earlier, added, before) = (placed[..start], placed[start..], chapters[..chapters.size - 1])
    required_are_placed(earlier, before)
    if last.required {
      filter_all(added, scene => scene.required)
      prove layout.are_new(added, earlier.filter(scene => scene.required))
    } else {
      // An optional chapter adds no required scene.
      filter_none(added, scene => scene.required)
    }
  }
}

proof fn links_stay_within(placed: [Placed], chapters: [Chapter]) {
  require layout.is_placed(placed, chapters)
  claim layout.are_consistent(placed)
  claim every scene in placed {
    every name in scene.next {
      any other in placed { other.name == name }
    }
  }

  if chapters.last() is some(last) {
    links_stay_within(placed[..placed.size - last.scenes.size], chapters[..chapters.size - 1])
  }
}

proof fn chapters_are_grouped(placed: [Placed], chapters: [Chapter]) {
  require layout.is_placed(placed, chapters)
  claim layout.are_grouped(placed)

  if chapters.last() is some(last) {
    start = placed.size - last.scenes.size
    chapters_are_grouped(placed[..start], chapters[..chapters.size - 1])
  }
}

// The chapter's scenes begin at `start`, and no other scene has its name for a chapter.
spec fn lies_at(placed: [Placed], chapter: Chapter, start: Int) -> Bool {
  0 <= start < start + chapter.scenes.size <= placed.size and every at, scene in placed {
    if start <= at < start + chapter.scenes.size {
      layout.is_scene(scene, chapter, at - start)
    } else {
      scene.chapter != chapter.name
    }
  }
}

proof fn each_chapter_lies_somewhere(placed: [Placed], chapters: [Chapter]) {
  require layout.is_placed(placed, chapters)
  claim every chapter in chapters {
    any start in 0..placed.size { lies_at(placed, chapter, start) }
  }

  if chapters.last() is some(last) {
    start = placed.size - last.scenes.size
    each_chapter_lies_somewhere(placed[..start], chapters[..chapters.size - 1])
    prove lies_at(placed, last, start)
  }
}

// ## What follows from joining them

// A route stays among the required scenes, and can't get into a chapter or past it by another way
// than its first scene and one that ends it.
proof fn chapter_is_on_route(
  route: [Size],
  scenes: [Scene],
  required: [Placed],
  chapter: Chapter,
  start: Size,
) {
  require follows_links(route, scenes) and layout.are_chained(scenes, required)
  require layout.are_grouped(required) and lies_at(required, chapter, start)

  spec stop = route[route.size - 1]
  spec end = start + chapter.scenes.size
  claim stop < required.size or stop == scenes.size
  claim stop < start or route.has(start)
  claim stop < end or any at in route { start <= at < end and required[at].next.is_empty() }

  if route.size > 1 {
    chapter_is_on_route(route[..route.size - 1], scenes, required, chapter, start)
    from = route[route.size - 2]
    prove from < required.size and layout.are_links(scenes[from].next, required, from, scenes.size)
  }
}

proof fn every_chapter_is_played(
  visits: [Visit],
  route: [Size],
  scenes: [Scene],
  placed: [Placed],
  chapters: [Chapter],
  tested: Map<Text, Levels>,
) {
  require layout.is_placed(placed, chapters)
    and layout.are_scenes(scenes, layout.in_play_order(placed), tested)
  require layout.are_chained(scenes, placed.filter(scene => scene.required))
  require follows_links(route, scenes) and route[route.size - 1] == scenes.size
  require finding.are_visits(visits, route, scenes)
  claim every chapter in chapters { not chapter.required or plays(visits, chapter) }

  required = placed.filter(scene => scene.required)
  placed_is_joinable(placed, chapters)
  required_are_placed(placed, chapters)
  each_chapter_lies_somewhere(required, chapters.filter(chapter => chapter.required))
  prove every at, scene in required {
    if route.has(at) {
      any visit in visits { visit.chapter == scene.chapter and visit.scene == scene.name }
    }
  }

  prove every chapter in chapters {
    every start in 0..required.size {
      if lies_at(required, chapter, start) { plays(visits, chapter) }
    }
  } by {
    if lies_at(required, chapter, start) {
      chapter_is_on_route(route, scenes, required, chapter, start)

      // The route comes in at the chapter's first scene.
      prove route.has(start) and layout.is_scene(required[start], chapter, 0)

      // It leaves by one with no links, which is one that ends the chapter.
      prove every at in start..start + chapter.scenes.size {
        if route.has(at) and required[at].next.is_empty() {
          ends(chapter, at - start) and has_scene(visits, chapter, at - start)
        }
      }
    }
  }
}
