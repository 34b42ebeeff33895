// The routes for builds. A build's layout never changes, so what was tested in it stays true.
import error
import json { Json }
import sql { Row }
import server/db { Page, Tx }
import server/http
import server/owned
import server/verbs { Verbs }
import ./access { Member }
import ./layout { Chapter, Placed }
import ./names { Name }
import ./options
import ./playtests
import ./refusal { invalid }

pub fn add_routes(edit router: http.Router<Text>) {
  router.query("GET /games/:game/builds", list_builds)
  router.change("DELETE /games/:game/builds/:build", delete_build)
  router.with(http.Options { max_body: 4 << 20 }, large => {
    large.change("PUT /games/:game/builds/:build", add_build)
  })
}

data Listed is Json, Row { name: Text, created_at: Moment }

fn list_builds(member: Member, edit tx: Tx, paging: owned.Wanted<100>) -> Page<Listed> {
  tx.page<Listed>(access.builds(member), "created_at desc, name desc", paging.page())
}

data NewBuild is Json { from: Name?, chapters: List<Chapter>? }

// Where a new build's layout comes from: the chapters that were sent, or else the older build.
type LayoutSource = sent([Chapter]) | same_as(Str)

fn NewBuild.layout_source(self) -> LayoutSource {
  if @chapters is some(chapters) { return :sent(chapters) }
  older = @from else fail invalid("chapters", "is needed")
  :same_as(older)
}

data NewScene is Row { build: Text, position: Int, placed: Placed }

// Sending the same layout again changes nothing, and copies nothing.
fn add_build(member: Member, edit tx: Tx, build: Name, new: NewBuild) {
  source = new.layout_source()
  (builds, scenes) = access.editable_layouts(member)
  if new.from is some(older) and (older == build or not exists(edit tx, member, older)) {
    fail invalid("from", "must be another build of this game")
  }

  placed = match source {
    :sent(chapters) => layout.place(chapters)
    :same_as(older) => layout_of(edit tx, member, older)
  }

  if exists(edit tx, member, build) {
    if layout_of(edit tx, member, build) == placed { return }
    fail error.conflict("that build has another layout", code: "build_exists")
  }

  tx.execute("insert into {builds} (name) values ({build})")
  rows = List.filled_by(placed.size, at => NewScene { build, position: at, placed: placed[at] })
  _ = tx.insert_all(scenes, rows)

  if new.from is some(older) {
    scene_names = Set.of(placed.map(scene => scene.name))
    options.carry_over(edit tx, member, older, build, scene_names)
    playtests.carry_over(edit tx, member, older, build, scene_names)
  }
}

// All that's recorded about the build goes with its row.
fn delete_build(member: Member, edit tx: Tx, build: Name) {
  tx.must_change("delete from {access.deletable_builds(member)} where name = {build}")
}

fn exists(edit tx: Tx, member: Member, build: Str) -> Bool {
  tx.one<Text>("select name from {access.builds(member)} where name = {build}") is not none
}

pub fn must_exist(edit tx: Tx, member: Member, build: Str) {
  if not exists(edit tx, member, build) { fail error.not_found("there's no such build") }
}

// Fails with 404 if there's no such build.
pub fn layout_of(edit tx: Tx, member: Member, build: Str) -> List<Placed> {
  must_exist(edit tx, member, build)
  tx.all<Placed>("""
    select name, chapter, required, next from {access.scenes(member)}
    where build = {build} order by position
    """)
}
