// Testers record what each scene demands. A record only counts in its own build. One that's started
// from that build carries the demands, for its testers to begin with, and no check reads those.
import error
import json { Json }
import sql { Row }
import server/db { Tx }
import server/http
import server/verbs { Verbs }
import ./abilities
import ./access { Member }
import ./builds
import ./carry { Carried }
import ./game { Levels }
import ./names { Name }
import ./refusal { invalid }

pub fn add_routes(edit router: http.Router<Text>) {
  router.query("GET /games/:game/builds/:build/scenes", list_scenes)
  router.change("PUT /games/:game/builds/:build/scenes/:scene/test", record_test)
  router.change("DELETE /games/:game/builds/:build/scenes/:scene/test", withdraw_test)
}

const max_demands = 30

// `demands` has no default, so that a scene only counts as undemanding if a tester says so.
data NewTest is Json { demands: Levels }

fn record_test(member: Member, edit tx: Tx, build: Name, scene: Name, new: NewTest) {
  playtests = access.editable_playtests(member)
  _ = tx.one<Text>(
    "select name from {access.scenes(member)} where build = {build} and name = {scene}"
  ) else fail error.not_found("there's no such scene")

  if new.demands.size > max_demands {
    fail invalid("demands", "may name at most {max_demands} abilities")
  }

  abilities.must_be_known(edit tx, member, "demands", new.demands.keys())
  tx.execute("""
    insert into {playtests} (build, scene, demands, tester)
    values ({build}, {scene}, {json.AsText(new.demands)}, {member.account})
    on conflict (game_id, build, scene) do update
    set demands = excluded.demands, tester = excluded.tester, tested_at = now()
    """)
}

// The scene is unknown again, and shows any carried demands that the test was hiding.
fn withdraw_test(member: Member, edit tx: Tx, build: Name, scene: Name) {
  playtests = access.editable_playtests(member)
  tx.must_change("delete from {playtests} where build = {build} and scene = {scene}")
}

data Playtest { demands: Levels, tester: Int, tested_at: Moment }
data Stored is Row { scene: Text, demands: json.AsText<Levels>, tester: Int, tested_at: Moment }

// Returns the build's records, by the name of their scene.
fn of_build(edit tx: Tx, member: Member, build: Str) -> Map<Text, Playtest> {
  rows = tx.all<Stored>("""
    select scene, demands, tester::bigint, tested_at from {access.playtests(member)}
    where build = {build}
    """)
  Map.of(rows, row => {
    (
      row.scene,
      Playtest { demands: row.demands.value, tester: row.tester, tested_at: row.tested_at },
    )
  })
}

pub fn tested_demands(edit tx: Tx, member: Member, build: Str) -> Map<Text, Levels> {
  Map.of(of_build(edit tx, member, build).entry_list(), test => (test.key, test.value.demands))
}

data StoredCarried is Row {
  build: Text,
  scene: Text,
  recorded_in: Text,
  demands: json.AsText<Levels>,
}

fn carried_by(edit tx: Tx, member: Member, build: Str) -> Map<Text, Carried> {
  rows = tx.all<StoredCarried>("select * from {access.carried(member)} where build = {build}")
  Map.of(rows, row => (row.scene, Carried { from: row.recorded_in, demands: row.demands.value }))
}

// Gives a new build, which has these scenes, its own copy of the older one's demands for them.
pub fn carry_over(edit tx: Tx, member: Member, older: Str, build: Str, scenes: Set<Text>) {
  tested = tested_demands(edit tx, member, older)
  carried = carry.demands(older, tested, carried_by(edit tx, member, older), scenes)
  rows = carried.map((scene, each) => {
    StoredCarried { build, scene, recorded_in: each.from, demands: json.AsText(each.demands) }
  })

  _ = tx.insert_all(access.addable_carried(member), rows)
}

type Status = tested | unknown

data SceneView is Json {
  name: Text,
  chapter: Text,
  required: Bool,
  next: List<Text>,
  status: Status,
  test: Playtest?,
  carried: Carried?,
}

fn list_scenes(member: Member, edit tx: Tx, build: Name) -> List<SceneView> {
  scenes = builds.layout_of(edit tx, member, build)
  playtests = of_build(edit tx, member, build)
  carried = carried_by(edit tx, member, build)
  scenes.map(scene => SceneView {
    name: scene.name,
    chapter: scene.chapter,
    required: scene.required,
    next: scene.next,
    status: if playtests.has(scene.name) { :tested } else { :unknown },
    test: playtests.get(scene.name),
    carried: if playtests.has(scene.name) { none } else { carried.get(scene.name) },
  })
}
