// The routes for builds. A build's layout never changes, so what was tested in it stays true.
import error
import json { Json }
import sql { Row }
import server/db { Page, Tx }
import server/http
import server/owned
import server/verbs { Verbs }
import ./access { Member }
import ./layout { Chapter, Placed }
import ./names { Name }
import ./options
import ./playtests
import ./refusal { invalid }

pub fn add_routes(edit router: http.Router<Text>) {
  router.query("GET /games/:game/builds", list_builds)
  router.change("DELETE /games/:game/builds/:build", delete_build)
  router.with(http.Options { max_body: 4 << 20 }, large => {
    large.change("PUT /games/:game/builds/:build", add_build)
  })
}

data Listed is Json, Row { name: Text, created_at: Moment }

fn list_builds(member: Member, edit tx: Tx, paging: owned.Wanted<100>) -> Page<Listed> {
  tx.page<Listed>(access.builds(member), "created_at desc, name desc", paging.page())
}

data NewBuild is Json { from: Name?, chapters: List<Chapter>? }
data NewScene is Row { build: Text, position: Int, placed: Placed }

// Sending the same layout again changes nothing, and copies nothing.
fn add_build(member: Member, edit tx: Tx, build: Name, new: NewBuild) {
  if new.from is none and new.chapters is none { fail invalid("chapters", "is needed") }

  (builds, scenes) = access.editable_layouts(member)
  if new.from is some(older) and (older == build or not exists(edit tx, member, older)) {
    fail invalid("from", "must be another build of this game")
  }

  placed = match new.chapters {
    some(chapters) => layout.place(chapters)
    none => layout_of(edit tx, member, new.from else panic("one of the two was sent"))
  }

  if exists(edit tx, member, build) {
    if layout_of(edit tx, member, build) == placed { return }
    fail error.conflict("that build has another layout", code: "build_exists")
  }

  tx.execute("insert into {builds} (name) values ({build})")
  rows = List.filled_by(placed.size, at => NewScene { build, position: at, placed: placed[at] })
  _ = tx.insert_all(scenes, rows)

  if new.from is some(older) {
    scene_names = Set.of(placed.map(scene => scene.name))
    options.carry_over(edit tx, member, older, build, scene_names)
    playtests.carry_over(edit tx, member, older, build, scene_names)
  }
}

// All that's recorded about the build goes with its row.
fn delete_build(member: Member, edit tx: Tx, build: Name) {
  tx.must_change("delete from {access.deletable_builds(member)} where name = {build}")
}

fn exists(edit tx: Tx, member: Member, build: Str) -> Bool {
  tx.one<Text>("select name from {access.builds(member)} where name = {build}") is not none
}

pub fn must_exist(edit tx: Tx, member: Member, build: Str) {
  if not exists(edit tx, member, build) { fail error.not_found("there's no such build") }
}

// Fails with 404 if there's no such build.
pub fn layout_of(edit tx: Tx, member: Member, build: Str) -> List<Placed> {
  must_exist(edit tx, member, build)
  tx.all<Placed>("""
    select name, chapter, required, next from {access.scenes(member)}
    where build = {build} order by position
    """)
}
