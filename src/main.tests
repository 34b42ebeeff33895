// These tests run the real server beside an empty database, on a simulated network and clock.
import json { Json }
import random
import tasks
import server/db { Schema }
import server/scenarios { Reply, TestClient, anonymous, as_user, kill, start }
import server/test_db
import ./api/sample_games {
  SampleGame, auto_aim, captions, does_nothing, fork, from_first, harbor, hundred_profiles,
  in_a_row, island, lighthouse, one_hand, one_scene, record_demands, record_options, set_up, shore,
  zoom,
}
import ./api/service {
  SeenScene, SeenTest, User, add_game, add_member, add_user, admin, check_player, everything_seen,
  is_refused, post_account, post_game, put_ability, put_profile, put_test, records_of, scenes_in,
  seat, status_and_body, with_server, with_token, withdraw_test, work_for,
}
import ./carry { Carried }
import ./finding { Finding }
import ./game { Levels }
import ./model { Attempt, Outcome, World }
import ./overview { Overview }
import ./work { WorkList }

with scenarios
with Keys, KeyChecks = service.secrets()

// ## Builds

test "a designer adds a build, whose layout then stays as it is" {
  with_server(() => {
    ann = add_user("ann").client
    game = add_game(ann)
    (dee, build) = (add_member(ann, game, "dee", "designer").client, "{game}/builds/1.0")
    expect is_refused(dee.put(build, `{"chapters": []}`), "chapters")
    expect dee.get("{build}/scenes").status() == 404

    expect dee.put(build, lighthouse.layout).status() == 204
      and dee.put(build, lighthouse.layout).status() == 204
    expect dee.put(build, one_scene).text_at("code") == "build_exists"
    expect dee.get("{game}/builds").text_at("items.0.name") == "1.0"
    scenes = dee.get("{build}/scenes")
    expect scenes.json_at("0.next") == `["bell","cave"]` and scenes.json_at("3.required") == "false"

    expect dee.delete(build).status() == 403 and ann.delete(build).status() == 204
    expect test_db.rows("select name from scene").is_empty()
  })
}

test "when two layouts are sent for one build at once, one is kept whole" {
  with_server(() => {
    ann = add_user("ann").client
    (build, layouts) = ("{add_game(ann)}/builds/1.0", [lighthouse.layout, one_scene])
    statuses = tasks.map_index(2, i => ann.put(build, layouts[i]).status())
    expect statuses.sorted() == [204, 409]
    expect ann.get("{build}/scenes").int_at("size") == if statuses[0] == 204 { 5 } else { 1 }
  })
}

// ## Checking a player

test "a player is given settings and a route, or else the scene that blocks them" {
  with_server(() => {
    ann = add_user("ann").client
    (game, build) = set_up(ann, lighthouse)
    pat = add_member(ann, game, "pat", "viewer").client

    deaf = check_player(pat, build, `{"reading":2,"sight":1}`)
    expect deaf.text_at("verdict") == "can_finish" and deaf.json_at("settings") == `["captions"]`
    expect [0, 1, 2].map(at => deaf.text_at("route.{at}.scene")) == ["dock", "bell", "lamp"]
    expect deaf.json_at("route.2") == `{"chapter":"tower","scene":"lamp","status":"passable"}`
    expect deaf.json_at("unknown_scenes") == `["race"]`

    slow_reader = check_player(pat, build, `{"reading":1,"sight":1}`)
    expect slow_reader.text_at("verdict") == "blocked" and slow_reader.json_at("settings") == "[]"
    expect slow_reader.json_at("first_blocking_scene.barriers.0.options")
      == `[{"option":"captions","demands_too_much":["reading"],"clashes_with":[]}]`

    deafblind = check_player(pat, build, `{"reading":2}`)
    expect deafblind.text_at("first_blocking_scene.scene") == "lamp"
    expect deafblind.json_at("settings") == `["captions"]`

    expect is_refused(check_player(pat, build, `{"smell":1}`), "abilities.smell")
    expect check_player(pat, "{game}/builds/2.0", `{}`).status() == 404
  })
}

test "what was tested in one build counts for nothing in another" {
  with_server(() => {
    ann = add_user("ann").client
    (game, build) = set_up(ann, lighthouse)
    (next, able) = ("{game}/builds/1.1", `{"hearing":9,"sight":9}`)
    expect ann.put(next, lighthouse.layout).status() == 204

    untried = check_player(ann, next, able)
    expect untried.text_at("verdict") == "unknown" and not untried.contains("passable")
    expect untried.int_at("unknown_scenes.size") == 5 and ann.get("{next}/options").body == `{}`
    expect check_player(ann, build, able).text_at("verdict") == "can_finish"

    // Nor does a build inherit anything from a deleted one of the same name.
    expect ann.delete(build).status() == 204 and ann.put(build, lighthouse.layout).status() == 204
    expect check_player(ann, build, able).body == untried.body
  })
}

test "a recorded barrier outlasts a restart, and a withdrawn test is unknown again" {
  with_server(() => {
    ann = add_user("ann").client
    (_, build) = set_up(ann, lighthouse)
    kill()
    start([])
    expect check_player(ann, build, `{"reading":2}`).text_at("verdict") == "blocked"
    expect withdraw_test(ann, build, "lamp").status() == 204
    expect check_player(ann, build, `{"reading":2}`).text_at("verdict") == "unknown"
  })
}

// ## Profiles

test "both kinds of check list only the barriers that have to go" {
  with_server(() => {
    ann = add_user("ann").client
    (game, build) = set_up(ann, lighthouse)
    expect put_test(ann, build, "bell").status() == 204
    expect put_test(ann, build, "lamp", `{"sight":1,"hearing":1}`).status() == 204
    expect put_profile(ann, game, "deafblind", `{"reading":2}`).status() == 204

    for reply in [ann.get("{build}/check/deafblind"), check_player(ann, build, `{"reading":2}`)] {
      expect reply.json_at("first_blocking_scene.barriers")
        == `[{"ability":"sight","demanded":1,"player_has":0,"options":`
          + `[{"option":"zoom","demands_too_much":[],"clashes_with":["captions"]}]}]`
    }
  })
}

// ## The report

test "a producer sees who is blocked where, and the best fix works when it's made" {
  with_server(() => {
    ann = add_user("ann").client
    (game, build) = set_up(ann, lighthouse)
    expect ann.get("{build}/report").body
      == `{"profiles":[],"fixes":[],"unknown_scenes":[{"scene":"race","on_routes":0}]}`

    expect put_profile(ann, game, "deaf", `{"reading":2,"sight":2}`).status() == 204
    expect put_profile(ann, game, "deaf-child", `{"reading":1,"sight":2}`).status() == 204
    expect put_profile(ann, game, "deafblind", `{"reading":2}`).status() == 204
    report = ann.get("{build}/report?fixes=1")
    expect report.json_at("profiles.0") == `{"profile":"deaf","verdict":"can_finish"}`
    expect report.text_at("profiles.2.first_blocking_scene") == "lamp"
    expect report.int_at("fixes.size") == 1 and report.text_at("fixes.0.kind") == "drop_demand"
    expect report.text_at("fixes.0.scene") == "bell"
      and report.text_at("fixes.0.ability") == "hearing"
    expect report.json_at("fixes.0.would_finish") == `["deaf-child","deafblind"]`
    expect ann.get("{build}/report?fixes=-1").status() == 400

    expect put_test(ann, build, "bell").status() == 204
    after = ann.get("{build}/report")
    expect [0, 1, 2].all(at => after.text_at("profiles.{at}.verdict") == "can_finish")
    expect after.json_at("fixes") == "[]"
  })
}

// ## Work lists

const dock_aim: Str =
  `{"chapter":"shore","scene":"dock","ability":"aim","demanded":1,"player_has":0}`

const bell_hearing: Str =
  `{"chapter":"tower","scene":"bell","ability":"hearing","demanded":2,"player_has":0}`

// Checks that ann needs the dock's aim and the bell's hearing dropped, and returns what follows.
fn after_anns_work(producer: TestClient, build: Str) -> Finding {
  reply = producer.get("{build}/work/ann")
  expect reply.json_at("work") == "[{dock_aim},{bell_hearing}]" and not reply.contains("cut_short")
  expect work_for(producer, build, `{}`).body == reply.body
  json.decode<WorkList>(reply.body).after
}

fn scenes_of(found: Finding) -> List<Text> { found.route.map(step => step.scene) }

test "a work list needn't have the scene that blocks the player, and changes nothing" {
  with_server(() => {
    pia = add_user("pia").client
    (_, build) = set_up(pia, island)
    before = pia.get("{build}/check/ann")
    expect before.text_at("first_blocking_scene.scene") == "cave"

    after = after_anns_work(pia, build)
    expect after.verdict == :can_finish and after.settings == ["one-hand"]
    expect scenes_of(after) == ["dock", "cliff", "bell", "stairs", "lamp"]
    expect pia.get("{build}/check/ann").body == before.body

    for scene in ["dock", "bell"] { expect put_test(pia, build, scene).status() == 204 }
    expect pia.get("{build}/check/ann").body == json.encode(after)
  })
}

test "a work list has only what no suitable, compatible option replaces" {
  with_server(() => {
    pia = add_user("pia").client
    (_, build) = set_up(pia, island)
    [bo, cy, di] =
      ["bo", "cy", "di"].map(name => pia.get("{build}/work/{name}")) else panic("three")
    expect bo.body == `{"work":[],"after":` + pia.get("{build}/check/bo").body + "}"
    expect cy.json_at("work") == "[{bell_hearing.replace(":0", ":1")}]"
    expect di.json_at("work") == "[{dock_aim}]"
    expect di.json_at("after.settings") == `["captions","one-hand"]`
    expect not [bo, cy, di].any(reply => reply.contains("cut_short"))
  })
}

test "an untested scene is never on a work list, and is still unknown after it" {
  with_server(() => {
    pia = add_user("pia").client
    (_, build) = set_up(pia, island)
    expect withdraw_test(pia, build, "lamp").status() == 204
    after = after_anns_work(pia, build)
    expect after.verdict == :unknown
    expect after.route.filter(step => step.status is :unknown).map(step => step.scene) == ["lamp"]
  })
}

test "a work list goes by an untested scene only if that makes it shorter" {
  with_server(() => {
    pia = add_user("pia").client
    (_, build) = set_up(pia, island)
    expect withdraw_test(pia, build, "cave").status() == 204
    by_cliff = after_anns_work(pia, build)
    expect by_cliff.verdict == :can_finish and scenes_of(by_cliff).has("cliff")

    expect put_test(pia, build, "cliff", `{"hearing":1}`).status() == 204
    by_cave = after_anns_work(pia, build)
    expect by_cave.verdict == :unknown and scenes_of(by_cave).has("cave")
  })
}

test "a work list is refused just as a check is" {
  with_server(() => {
    pia = add_user("pia").client
    (game, build) = set_up(pia, island)
    (viewer, stranger) = (add_member(pia, game, "vic", "viewer").client, add_user("sid").client)
    expect work_for(viewer, build, `{}`).body == pia.get("{build}/work/ann").body
    for (client, path, abilities, status) in [
      (stranger, build, `{}`, 404),
      (anonymous(), build, `{}`, 401),
      (viewer, "{game}/builds/2.0", `{}`, 404),
      (viewer, build, `{"smell":1}`, 400),
      (viewer, build, "null", 400),
    ] {
      expect status_and_body(work_for(client, path, abilities))
        == (status, check_player(client, path, abilities).body)
    }

    for (client, profile, status) in [
      (viewer, "ann", 403),
      (viewer, "nobody", 403),
      (stranger, "ann", 404),
      (pia, "nobody", 404),
    ] {
      expect status_and_body(client.get("{build}/work/{profile}"))
        == (status, client.get("{build}/check/{profile}").body)
    }
  })
}

// ## The roadmap

const for_cy: Str = `{"for":"cy","drop":[{"chapter":"tower","scene":"bell","ability":"hearing"}],`
const for_ann: Str = `{"for":"ann","drop":[{"chapter":"shore","scene":"dock","ability":"aim"}],`

fn roadmap_of(steps: [Text], still_blocked: Str, still_unknown: Str = "[]") -> Text {
  `{"steps":[`
    + steps.join(",")
    + `],"still_blocked":`
    + still_blocked
    + `,"still_unknown":`
    + still_unknown
    + "}"
}

test "a roadmap begins with the shortest list, builds on it, and changes nothing" {
  with_server(() => {
    pia = add_user("pia").client
    (game, build) = set_up(pia, island)
    before = everything_seen(pia, game, build)
    first = for_cy + `"would_finish":["cy"],"would_be_unknown":[]}`
    second = for_ann + `"would_finish":["ann","di"],"would_be_unknown":[]}`
    expect pia.get("{build}/roadmap").body == roadmap_of([first, second], "[]")
    expect pia.get("{build}/roadmap?steps=1").body == roadmap_of([first], `["ann","di"]`)
    expect everything_seen(pia, game, build) == before

    for name in ["ann", "cy", "di"] { expect pia.delete("{game}/profiles/{name}").status() == 204 }
    expect pia.get("{build}/roadmap").body == `{"steps":[],"still_blocked":[],"still_unknown":[]}`
  })
}

test "a roadmap credits nobody with a finish through an untested scene" {
  with_server(() => {
    pia = add_user("pia").client
    (_, build) = set_up(pia, island)
    expect withdraw_test(pia, build, "lamp").status() == 204
    first = for_cy + `"would_finish":[],"would_be_unknown":["cy"]}`
    second = for_ann + `"would_finish":[],"would_be_unknown":["ann","di"]}`
    expect pia.get("{build}/roadmap").body
      == roadmap_of([first, second], "[]", `["ann","bo","cy","di"]`)
    expect pia.get("{build}/roadmap?steps=1").body
      == roadmap_of([first], `["ann","di"]`, `["bo","cy"]`)
  })
}

test "a roadmap is for producers, and has 1 to 20 steps" {
  with_server(() => {
    pia = add_user("pia").client
    (game, build) = set_up(pia, island)
    (viewer, stranger) = (add_member(pia, game, "vic", "viewer").client, add_user("sid").client)
    expect viewer.get("{build}/roadmap").status() == 403
    expect status_and_body(stranger.get("{build}/roadmap"))
      == status_and_body(check_player(stranger, build, `{}`))
    expect pia.get("{game}/builds/2.0/roadmap").status() == 404

    expect pia.get("{build}/roadmap?steps=20").status() == 200
    for steps in ["0", "21", "x", "", "-1", "1.5", "1&steps=2", "9".repeat(20)] {
      expect pia.get("{build}/roadmap?steps={steps}").status() == 400
    }
  })
}

// ## Starting from an older build

fn with_pier() -> Text { in_a_row(["dock", "bell", "pier"], from: "1.0") }

test "a build has the older one's layout, unless it's sent its own" {
  with_server(() => {
    pia = add_user("pia").client
    (game, older) = set_up(pia, lighthouse.bare())
    (same, changed) = ("{game}/builds/1.1", "{game}/builds/1.2")
    expect pia.put(same, from_first).status() == 204
    expect records_of(pia, same) == records_of(pia, older)
    expect pia.put(same, lighthouse.layout).status() == 204

    expect pia.put(changed, with_pier()).status() == 204
    expect scenes_in(pia, changed).map(scene => scene.name) == ["dock", "bell", "pier"]
    expect pia.put(changed, with_pier()).status() == 204
    expect pia.put(changed, from_first).text_at("code") == "build_exists"
  })
}

test "a designer starts a build with the older one's scenes and options, which outlast it" {
  with_server(() => {
    pia = add_user("pia").client
    (game, older) = set_up(pia, shore.untested())
    newer = "{game}/builds/1.1"
    before = records_of(pia, older)
    expect add_member(pia, game, "dee", "designer").client.put(newer, from_first).status() == 204
    expect records_of(pia, newer) == before and records_of(pia, older) == before

    expect pia.delete(older).status() == 204
    expect records_of(pia, newer) == before
    expect is_refused(pia.put(newer, from_first), "from")
  })
}

test "a copied option loses the scenes that the new layout lacks" {
  with_server(() => {
    pia = add_user("pia").client
    (game, older) = set_up(pia, shore.untested())
    newer = "{game}/builds/1.1"
    expect add_member(pia, game, "dee", "designer").client.put(newer, with_pier()).status() == 204
    expect scenes_in(pia, newer).map(scene => scene.name) == ["dock", "bell", "pier"]

    options = pia.get("{newer}/options")
    expect options.json_at("captions") == captions and options.json_at("one-hand") == one_hand
    expect options.json_at("auto-aim") == auto_aim.replace(`["dock","lamp"]`, `["dock"]`)
    expect pia.get("{older}/options").json_at("auto-aim") == auto_aim
  })
}

test "an option that loses all of its scenes is kept, and works nowhere" {
  with_server(() => {
    pia = add_user("pia").client
    (game, _) = set_up(pia, shore.untested())
    newer = "{game}/builds/1.1"
    expect pia.put(newer, in_a_row(["pier"], from: "1.0")).status() == 204
    expect pia.get("{newer}/options").json_at("auto-aim")
      == auto_aim.replace(`["dock","lamp"]`, "[]")

    expect put_test(pia, newer, "pier", `{"aim":1}`).status() == 204
    expect check_player(pia, newer, `{}`).text_at("verdict") == "blocked"
  })
}

test "nothing is copied to a build that already exists" {
  with_server(() => {
    pia = add_user("pia").client
    (game, older) = set_up(pia, shore.untested())
    newer = "{game}/builds/1.1"
    expect pia.put(newer, from_first).status() == 204
    expect pia.delete("{newer}/options/captions").status() == 204
    expect put_test(pia, older, "dock").status() == 204
    before = records_of(pia, newer)

    expect pia.put(newer, from_first).status() == 204
    expect pia.put(newer, with_pier()).status() == 409
    expect records_of(pia, newer) == before and not pia.get("{newer}/options").contains("captions")
    expect pia.get("{older}/options").json_at("captions") == captions
  })
}

test "a scene shows its carried demands unless it has a test" {
  with_server(() => {
    pia = add_user("pia").client
    (game, older) = set_up(pia, shore)
    newer = "{game}/builds/1.1"
    expect add_member(pia, game, "dee", "designer").client.put(newer, from_first).status() == 204
    expect pia.get("{newer}/scenes").json_at("0")
      == `{"name":"dock","chapter":"shore","required":true,"next":["bell"],"status":"unknown",`
        + `"carried":{"from":"1.0","demands":{"aim":1}}}`

    tess = add_member(pia, game, "tess", "tester").client
    expect put_test(tess, newer, "dock").status() == 204
    expect is_refused(put_test(tess, newer, "bell", `{"heering":1}`), "demands.heering")
    expect withdraw_test(tess, newer, "lamp").status() == 404
    expect scenes_in(pia, newer).map(scene => scene.carried is none) == [true, false, false]

    expect put_test(tess, newer, "bell", `{"hearing":1}`).status() == 204
    expect put_test(tess, newer, "lamp", `{"grip":1}`).status() == 204
    expect not pia.get("{newer}/scenes").contains("carried")
    found = check_player(pia, newer, `{"reading":2}`)
    expect found.text_at("verdict") == "can_finish"
    expect found.json_at("settings") == `["captions","one-hand"]`
    expect check_player(pia, older, `{"reading":2}`).text_at("first_blocking_scene.scene") == "lamp"

    expect withdraw_test(tess, newer, "lamp").status() == 204
    expect scenes_in(pia, newer).map(scene => scene.carried is none) == [true, true, false]
  })
}

test "demands are carried on, and still name the build where they were recorded" {
  with_server(() => {
    pia = add_user("pia").client
    (game, older) = set_up(pia, shore)
    newer = "{game}/builds/1.1"
    expect pia.put(newer, from_first).status() == 204 and pia.delete(older).status() == 204
    expect put_test(pia, newer, "bell").status() == 204

    newest = "{game}/builds/1.2"
    body = in_a_row(["pier", "bell", "dock"], from: "1.1").replace("shore", "harbor")
    expect pia.put(newest, body).status() == 204
    expect json.encode(scenes_in(pia, newest).map(scene => scene.carried))
      == `[null,{"from":"1.1","demands":{}},{"from":"1.0","demands":{"aim":1}}]`
  })
}

test "carried demands neither pass a player nor block one" {
  with_server(() => {
    pia = add_user("pia").client
    (game, older) = set_up(pia, shore.untested())
    newer = "{game}/builds/1.1"
    expect put_profile(pia, game, "able", `{"aim":9,"grip":9,"hearing":9}`).status() == 204
    expect put_profile(pia, game, "ann", `{}`).status() == 204
    asked = ["check/able", "check/ann", "work/able", "work/ann", "report", "roadmap"]
    untested = asked.map(rest => (200, pia.get("{older}/{rest}").body))

    record_demands(pia, older, shore.demands)
    expect pia.put(newer, from_first).status() == 204
    expect asked.map(rest => status_and_body(pia.get("{newer}/{rest}"))) == untested
    found = pia.get("{newer}/check/able")
    expect found.text_at("verdict") == "unknown" and not found.contains("passable")
    expect found.json_at("unknown_scenes") == `["dock","bell","lamp"]`
  })
}

test "a build only starts from another of its game, and a refusal leaves none behind" {
  with_server(() => {
    pia = add_user("pia").client
    (game, older) = set_up(pia, shore.untested())
    newer = "{game}/builds/1.1"
    expect pia.put("{add_game(pia)}/builds/2.0", one_scene).status() == 204
    for (build, body, field) in [
      (newer, `{"from":"0.9"}`, "from"),
      (newer, `{"from":"1.1"}`, "from"),
      (newer, `{"from":"2.0"}`, "from"),
      (newer, `{"from":"Not a name"}`, "from"),
      (newer, `{"from":""}`, "from"),
      (newer, `{"from":1.0}`, "from"),
      (newer, in_a_row(["dock"], from: "0.9"), "from"),
      (older, from_first, "from"),
      (older, in_a_row(["dock", "bell", "lamp"], from: "0.9"), "from"),
      (newer, `{}`, "chapters"),
      (newer, `{"from":null,"chapters":null}`, "chapters"),
      (newer, `{"from":"1.0","chapters":[]}`, "chapters"),
    ] {
      expect is_refused(pia.put(build, body), field)
    }

    listed = pia.get("{game}/builds")
    expect listed.int_at("items.size") == 1 and listed.text_at("items.0.name") == "1.0"
  })
}

test "a tester, a viewer or a stranger can't start a build from another" {
  with_server(() => {
    pia = add_user("pia").client
    (game, _) = set_up(pia, shore.untested())
    newer = "{game}/builds/1.1"
    for role in ["tester", "viewer"] {
      expect add_member(pia, game, role, role).client.put(newer, from_first).status() == 403
    }

    expect add_user("sid").client.put(newer, from_first).status() == 404
    expect pia.get("{newer}/scenes").status() == 404
  })
}

// What a scene has to show in a build that's just been started from `from`, whose scenes are
// `older`.
fn started_scene(name: Str, from: Str, older: [SeenScene]) -> SeenScene {
  var scene = SeenScene { name, status: "unknown", test: none, carried: none }
  same = older.first_where(each => each.name == name) else return scene
  scene.carried = match same.test {
    some(record) => Carried { from, demands: record.demands }
    none => same.carried
  }

  scene
}

const captions_everywhere: Str =
  `{"replaces":["hearing"],"introduces":{"reading":2},"excludes":[],"only_in":null}`

test "however builds are started from each other, a change to one reaches no other" (seed: u64) {
  set_time_limit(120s)
  with_server(() => {
    var rng = random.new(seed)
    pia = add_user("pia").client
    (game, first) = set_up(pia, shore)
    second = "{game}/builds/1.1"
    expect pia.put(second, from_first).status() == 204
    paths = [0, 1, 2].map(number => "{game}/builds/1.{number}")
    scenes: List<Text> = ["dock", "bell", "lamp", "pier"]

    var before = paths.map(path => records_of(pia, path))
    for level in 0..10 {
      at = rng.below(3)
      (build, scene) = (paths[at], scenes[rng.below(4)])
      if before[at][0].0 == 404 {
        from = "1.{rng.below(3)}"
        kept = scenes.filter(name => name != scene)
        source = pia.get("{game}/builds/{from}/scenes")
        status = pia.put(build, in_a_row(kept, from: from)).status()
        expect status == if source.status() == 200 { 204 } else { 400 }
        if status == 204 {
          older = json.decode<List<SeenScene>>(source.body)
          expect scenes_in(pia, build) == kept.map(name => started_scene(name, from, older))
        }
      } else {
        reply = match rng.below(7) {
          0 | 1 => pia.delete(build)
          2 => withdraw_test(pia, build, scene)
          3 => pia.delete("{build}/options/captions")
          4 => pia.put("{build}/options/auto-aim", captions_everywhere)
          else => put_test(pia, build, scene, json.object().put("aim", level).finish())
        }

        expect reply.status() is 204 | 404
      }

      after = paths.map(path => records_of(pia, path))
      expect [0, 1, 2].all(other => other == at or after[other] == before[other])
      before = after
    }
  })
}

test "a build that's started twice while the older one is deleted has all of it, or isn't there" {
  with_server(() => {
    pia = add_user("pia").client
    (game, older) = set_up(pia, shore)
    newer = "{game}/builds/1.1"
    expect pia.put("{game}/builds/calm", from_first).status() == 204

    deleter = each(0..3)
    var statuses = tasks.map_index(3, i => {
      reply = if i == deleter { pia.delete(older) } else { pia.put(newer, from_first) }
      reply.status()
    })

    expect statuses.remove(deleter) == 204 and statuses.all(status => status is 204 | 400)
    like = if statuses.has(204) { "calm" } else { "missing" }
    expect records_of(pia, newer) == records_of(pia, "{game}/builds/{like}")
  })
}

test "a start that fails at its last write leaves no build behind" {
  with_server(() => {
    pia = add_user("pia").client
    (game, older) = set_up(pia, shore)
    newer = "{game}/builds/1.1"
    with Db = test_db.of_scene() {
      _ = db.execute("alter table carried add check (scene <> 'lamp')")
    }

    expect pia.put(newer, from_first).status() >= 400
    expect pia.get("{newer}/scenes").status() == 404
    expect pia.put(newer, with_pier()).status() == 204
  })
}

// ## Withdrawing a test

// What the bell carries, as JSON. It has to be unknown.
fn carried_by_bell(client: TestClient, build: Str) -> Text {
  bell = scenes_in(client, build)[1]
  expect bell.name == "bell" and bell.status == "unknown" and bell.test is none
  json.encode(bell.carried)
}

const bell_from_first: Str = `{"from":"1.0","demands":{"hearing":2}}`

test "carried demands come back when a test is withdrawn, and pass on as before" {
  with_server(() => {
    pia = add_user("pia").client
    (game, older) = set_up(pia, harbor)
    (newer, newest) = ("{game}/builds/1.1", "{game}/builds/1.2")
    expect pia.put(newer, from_first).status() == 204 and pia.delete(older).status() == 204

    tess = add_member(pia, game, "tess", "tester").client
    for demands in [`{}`, `{"aim":1}`] {
      expect put_test(tess, newer, "bell", demands).status() == 204
      expect scenes_in(pia, newer)[1].carried is none
    }

    expect withdraw_test(tess, newer, "bell").status() == 204
    expect carried_by_bell(pia, newer) == bell_from_first
    expect pia.get("{newer}/check/deaf").text_at("verdict") == "unknown"
    expect withdraw_test(tess, newer, "bell").status() == 404

    expect pia.put(newest, `{"from":"1.1"}`).status() == 204
    expect carried_by_bell(pia, newest) == bell_from_first
  })
}

test "a test that stands is what passes on, even if it's withdrawn later" {
  with_server(() => {
    pia = add_user("pia").client
    (game, older) = set_up(pia, harbor)
    (newer, newest) = ("{game}/builds/1.1", "{game}/builds/1.2")
    expect pia.put(newer, from_first).status() == 204
    expect put_test(pia, newer, "bell", `{"hearing":1}`).status() == 204
    expect pia.put(newest, `{"from":"1.1"}`).status() == 204

    for build in [older, newer] { expect withdraw_test(pia, build, "bell").status() == 204 }
    expect carried_by_bell(pia, older) == "null"
    expect carried_by_bell(pia, newer) == bell_from_first
    expect carried_by_bell(pia, newest) == `{"from":"1.1","demands":{"hearing":1}}`
  })
}

test "whatever testers do, a scene with no test is as it was when its build began" (seed: u64) {
  set_time_limit(120s)
  with_server(() => {
    var rng = random.new(seed)
    pia = add_user("pia").client
    (game, _) = set_up(pia, harbor)
    for number in 1..=2 {
      (from, build) = ("1.{number - 1}", "{game}/builds/1.{number}")
      older = scenes_in(pia, "{game}/builds/{from}")
      names: List<Text> = ["dock", "bell", "pier"]
      at_start = names.map(name => started_scene(name, from, older))
      expect pia.put(build, in_a_row(names, from: from)).status() == 204
      if rng.below(2) == 0 { expect pia.delete("{game}/builds/{from}").status() == 204 }

      var expected = copy at_start
      for level in 0..8 {
        at = rng.below(names.size)
        name = names[at]
        if rng.below(2) == 0 {
          demands: Levels = Map.of_pairs([("aim", level)])
          expect put_test(pia, build, name, json.encode(demands)).status() == 204
          expected[at] = SeenScene {
            name,
            status: "tested",
            test: SeenTest { demands },
            carried: none,
          }
        } else {
          status = withdraw_test(pia, build, name).status()
          expect status == if expected[at].test is none { 404 } else { 204 }
          expected[at] = at_start[at]
        }

        expect scenes_in(pia, build) == expected
      }
    }
  })
}

test "a build that's started while a test is withdrawn gets the test, or else what it hid" {
  with_server(() => {
    pia = add_user("pia").client
    (game, _) = set_up(pia, harbor)
    (newer, newest) = ("{game}/builds/1.1", "{game}/builds/1.2")
    expect pia.put(newer, from_first).status() == 204
    expect put_test(pia, newer, "bell").status() == 204

    starter = each(0..3)
    var statuses = tasks.map_index(3, i => {
      reply = if i == starter {
        pia.put(newest, `{"from":"1.1"}`)
      } else {
        withdraw_test(pia, newer, "bell")
      }

      reply.status()
    })

    expect statuses.remove(starter) == 204 and statuses.sorted() == [204, 404]
    expect carried_by_bell(pia, newer) == bell_from_first
    passed_on = carried_by_bell(pia, newest)
    expect passed_on == bell_from_first or passed_on == `{"from":"1.1","demands":{}}`
  })
}

// ## Partly tested builds

test "the report begins with the fixes that unblock the most profiles, even if none would finish" {
  with_server(() => {
    pia = add_user("pia").client
    (_, build) = set_up(pia, fork)
    fixes = json.decode<Overview>(pia.get("{build}/report").body).fixes
    expect fixes.size == 20
    expect fixes[..4].map(fix => "{fix.kind} {fix.scene else "*"} {fix.ability else "*"}") == [
      "drop_demand bell hearing",
      "skip_scene bell *",
      "drop_everywhere * hearing",
      "drop_demand s0 a0",
    ]
    expect fixes[..3].all(fix => fix.would_be_unknown == hundred_profiles)
  })
}

test "a roadmap names the profiles that were unknown all along" {
  with_server(() => {
    pia = add_user("pia").client
    (game, older) = set_up(pia, harbor)
    expect pia.put("{game}/builds/1.1", from_first).status() == 204
    expect pia.get("{game}/builds/1.1/roadmap").body
      == `{"steps":[],"still_blocked":[],"still_unknown":["able","deaf"]}`

    tested = pia.get("{older}/roadmap")
    expect tested.int_at("steps.size") == 1 and tested.json_at("steps.0.would_finish") == `["deaf"]`
    expect tested.json_at("still_unknown") == "[]"
  })
}

test "a roadmap names the profiles that its steps leave unknown" {
  with_server(() => {
    pia = add_user("pia").client
    (game, _) = set_up(pia, harbor)
    newer = "{game}/builds/1.1"
    expect pia.put(newer, from_first).status() == 204
    expect put_test(pia, newer, "bell", `{"hearing":2}`).status() == 204
    reply = pia.get("{newer}/roadmap")
    expect reply.int_at("steps.size") == 1
      and reply.json_at("steps.0.would_be_unknown") == `["deaf"]`
    expect reply.json_at("still_blocked") == "[]"
    expect reply.json_at("still_unknown") == `["able","deaf"]`

    (_, forked_build) = set_up(pia, fork)
    forked = pia.get("{forked_build}/roadmap")
    expect forked.int_at("steps.size") == 8 and forked.json_at("still_blocked") == "[]"
    expect forked.json_at("still_unknown") == json.encode(hundred_profiles)
  })
}

// ## Random games

fn put_world(client: TestClient, build: Str, world: World) {
  expect client.put(build, json.object().put("chapters", world.chapters).finish()).status() == 204
  for scene, demands in world.tested {
    expect put_test(client, build, scene, json.encode(demands)).status() == 204
  }

  for option in world.options {
    var design = json.object()
      .put("replaces", option.replaces)
      .put("introduces", option.introduces)
      .put("excludes", option.excludes)
    if option.only_in is some(scenes) { design = design.put("only_in", scenes) }
    expect client.put("{build}/options/{option.name}", design.finish()).status() == 204
  }
}

// The proofs take a build's records as given, so this covers saving them and reading them back. The
// two builds use the same names for their scenes and options.
test "a saved game is answered as the model answers it" (seed: u64) {
  set_time_limit(120s)
  with_server(() => {
    var rng = random.new(seed)
    worlds = [model.some_world(edit rng), model.some_boss_fight(edit rng)]
    abilities = model.some_levels(edit rng, 2)
    ann = add_user("ann").client
    game = add_game(ann)
    for name in model.ability_names { expect put_ability(ann, game, name).status() == 204 }

    expect put_profile(ann, game, "pat", json.encode(abilities)).status() == 204
    for number, world in worlds { put_world(ann, "{game}/builds/{number}", world) }

    for number, world in worlds {
      build = "{game}/builds/{number}"
      found = json.decode<Finding>(ann.get("{build}/check/pat").body)
      blocked_at = found.first_blocking_scene.map(block => block.scene)
      expect Outcome { verdict: found.verdict.name, blocked_at } == world.outcome(abilities)

      settings = world.options.filter(option => found.settings.has(option.name))
      played = Attempt {
        scenes: found.route.map(step => step.scene),
        is_blocked: blocked_at is not none,
      }

      expect model.may_recommend(settings, abilities)
        and world.attempts(abilities, settings).has(played)

      standing = json.decode<Overview>(ann.get("{build}/report").body).profiles[0]
      expect standing.verdict == found.verdict and standing.first_blocking_scene == blocked_at
      expect ann.get("{build}/work/pat").int_at("work.size") == world.least_work(abilities).0
    }
  })
}
