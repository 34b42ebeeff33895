// The demands that a scene carries from an older build, and the tests that hide them.
import json
import keys { KeyChecks }
import random
import tasks
import server/scenarios { TestClient }
import ../carry { Carried }
import ../game { Levels }
import ./sample_games { captions, from_first, harbor, in_a_row, record_demands, set_up, shore }
import ./service {
  SeenScene, SeenTest, add_member, add_user, check_player, is_refused, put_profile, put_test,
  records_of, scenes_in, status_and_body, with_field, with_server, withdraw_test,
}

with scenarios
with Keys, KeyChecks = service.secrets()

test "a scene shows its carried demands unless it has a test" {
  with_server(() => {
    pia = add_user("pia").client
    (game, older) = set_up(pia, shore)
    newer = "{game}/builds/1.1"
    expect add_member(pia, game, "dee", "designer").client.put(newer, from_first).status() == 204
    expect pia.get("{newer}/scenes").json_at("0")
      == `{"name":"dock","chapter":"shore","required":true,"next":["bell"],"status":"unknown",`
        + `"carried":{"from":"1.0","demands":{"aim":1}}}`

    tess = add_member(pia, game, "tess", "tester").client
    expect put_test(tess, newer, "dock").status() == 204
    expect is_refused(put_test(tess, newer, "bell", `{"heering":1}`), "demands.heering")
    expect withdraw_test(tess, newer, "lamp").status() == 404
    expect scenes_in(pia, newer).map(scene => scene.carried is none) == [true, false, false]

    expect put_test(tess, newer, "bell", `{"hearing":1}`).status() == 204
    expect put_test(tess, newer, "lamp", `{"grip":1}`).status() == 204
    expect not pia.get("{newer}/scenes").contains("carried")
    found = check_player(pia, newer, `{"reading":2}`)
    expect found.text_at("verdict") == "can_finish"
    expect found.json_at("settings") == `["captions","one-hand"]`
    expect check_player(pia, older, `{"reading":2}`).text_at("first_blocking_scene.scene") == "lamp"

    expect withdraw_test(tess, newer, "lamp").status() == 204
    expect scenes_in(pia, newer).map(scene => scene.carried is none) == [true, true, false]
  })
}

test "demands are carried on, and still name the build where they were recorded" {
  with_server(() => {
    pia = add_user("pia").client
    (game, older) = set_up(pia, shore)
    newer = "{game}/builds/1.1"
    expect pia.put(newer, from_first).status() == 204 and pia.delete(older).status() == 204
    expect put_test(pia, newer, "bell").status() == 204

    newest = "{game}/builds/1.2"
    body = in_a_row(["pier", "bell", "dock"], from: "1.1").replace("shore", "harbor")
    expect pia.put(newest, body).status() == 204
    expect json.encode(scenes_in(pia, newest).map(scene => scene.carried))
      == `[null,{"from":"1.1","demands":{}},{"from":"1.0","demands":{"aim":1}}]`
  })
}

test "carried demands neither pass a player nor block one" {
  with_server(() => {
    pia = add_user("pia").client
    (game, older) = set_up(pia, shore.untested())
    newer = "{game}/builds/1.1"
    expect put_profile(pia, game, "able", `{"aim":9,"grip":9,"hearing":9}`).status() == 204
    expect put_profile(pia, game, "ann", `{}`).status() == 204
    asked = ["check/able", "check/ann", "work/able", "work/ann", "report", "roadmap"]
    untested = asked.map(rest => (200, pia.get("{older}/{rest}").body))

    record_demands(pia, older, shore.demands)
    expect pia.put(newer, from_first).status() == 204
    expect asked.map(rest => status_and_body(pia.get("{newer}/{rest}"))) == untested
    found = pia.get("{newer}/check/able")
    expect found.text_at("verdict") == "unknown" and not found.contains("passable")
    expect found.json_at("unknown_scenes") == `["dock","bell","lamp"]`
  })
}

// ## Withdrawing a test

// What the bell carries, as JSON. It has to be unknown.
fn carried_by_bell(client: TestClient, build: Str) -> Text {
  bell = scenes_in(client, build)[1]
  expect bell.name == "bell" and bell.status == "unknown" and bell.test is none
  json.encode(bell.carried)
}

const bell_from_first: Str = `{"from":"1.0","demands":{"hearing":2}}`

test "carried demands come back when a test is withdrawn, and pass on as before" {
  with_server(() => {
    pia = add_user("pia").client
    (game, older) = set_up(pia, harbor)
    (newer, newest) = ("{game}/builds/1.1", "{game}/builds/1.2")
    expect pia.put(newer, from_first).status() == 204 and pia.delete(older).status() == 204

    tess = add_member(pia, game, "tess", "tester").client
    for demands in [`{}`, `{"aim":1}`] {
      expect put_test(tess, newer, "bell", demands).status() == 204
      expect scenes_in(pia, newer)[1].carried is none
    }

    expect withdraw_test(tess, newer, "bell").status() == 204
    expect carried_by_bell(pia, newer) == bell_from_first
    expect pia.get("{newer}/check/deaf").text_at("verdict") == "unknown"
    expect withdraw_test(tess, newer, "bell").status() == 404

    expect pia.put(newest, `{"from":"1.1"}`).status() == 204
    expect carried_by_bell(pia, newest) == bell_from_first
  })
}

test "a test that stands is what passes on, even if it's withdrawn later" {
  with_server(() => {
    pia = add_user("pia").client
    (game, older) = set_up(pia, harbor)
    (newer, newest) = ("{game}/builds/1.1", "{game}/builds/1.2")
    expect pia.put(newer, from_first).status() == 204
    expect put_test(pia, newer, "bell", `{"hearing":1}`).status() == 204
    expect pia.put(newest, `{"from":"1.1"}`).status() == 204

    for build in [older, newer] { expect withdraw_test(pia, build, "bell").status() == 204 }
    expect carried_by_bell(pia, older) == "null"
    expect carried_by_bell(pia, newer) == bell_from_first
    expect carried_by_bell(pia, newest) == `{"from":"1.1","demands":{"hearing":1}}`
  })
}

test "a build that's started while a test is withdrawn gets the test, or else what it hid" {
  with_server(() => {
    pia = add_user("pia").client
    (game, _) = set_up(pia, harbor)
    (newer, newest) = ("{game}/builds/1.1", "{game}/builds/1.2")
    expect pia.put(newer, from_first).status() == 204
    expect put_test(pia, newer, "bell").status() == 204

    starter = each(0..3)
    var statuses = tasks.map_index(3, i => {
      reply = if i == starter {
        pia.put(newest, `{"from":"1.1"}`)
      } else {
        withdraw_test(pia, newer, "bell")
      }

      reply.status()
    })

    expect statuses.remove(starter) == 204 and statuses.sorted() == [204, 404]
    expect carried_by_bell(pia, newer) == bell_from_first
    passed_on = carried_by_bell(pia, newest)
    expect passed_on == bell_from_first or passed_on == `{"from":"1.1","demands":{}}`
  })
}

// ## Random changes

// What a scene has to show in a build that's just been started from `from`, whose scenes are
// `older`.
fn started_scene(name: Str, from: Str, older: [SeenScene]) -> SeenScene {
  var scene = SeenScene { name, status: "unknown", test: none, carried: none }
  same = older.first_where(each => each.name == name) else return scene
  scene.carried = match same.test {
    some(record) => Carried { from, demands: record.demands }
    none => same.carried
  }

  scene
}

test "however builds are started from each other, a change to one reaches no other" (seed: u64) {
  set_time_limit(120s)
  with_server(() => {
    var rng = random.new(seed)
    pia = add_user("pia").client
    (game, first) = set_up(pia, shore)
    second = "{game}/builds/1.1"
    expect pia.put(second, from_first).status() == 204
    paths = [0, 1, 2].map(number => "{game}/builds/1.{number}")
    scenes: List<Text> = ["dock", "bell", "lamp", "pier"]

    var before = paths.map(path => records_of(pia, path))
    for level in 0..10 {
      at = rng.below(3)
      (build, scene) = (paths[at], scenes[rng.below(4)])
      if before[at][0].0 == 404 {
        from = "1.{rng.below(3)}"
        kept = scenes.filter(name => name != scene)
        source = pia.get("{game}/builds/{from}/scenes")
        status = pia.put(build, in_a_row(kept, from: from)).status()
        expect status == if source.status() == 200 { 204 } else { 400 }
        if status == 204 {
          older = json.decode<List<SeenScene>>(source.body)
          expect scenes_in(pia, build) == kept.map(name => started_scene(name, from, older))
        }
      } else {
        reply = match rng.below(7) {
          0 | 1 => pia.delete(build)
          2 => withdraw_test(pia, build, scene)
          3 => pia.delete("{build}/options/captions")
          4 => pia.put("{build}/options/auto-aim", with_field(captions, `"only_in":null`))
          else => put_test(pia, build, scene, json.object().put("aim", level).finish())
        }

        expect reply.status() is 204 | 404
      }

      after = paths.map(path => records_of(pia, path))
      expect [0, 1, 2].all(other => other == at or after[other] == before[other])
      before = after
    }
  })
}

test "whatever testers do, a scene with no test is as it was when its build began" (seed: u64) {
  set_time_limit(120s)
  with_server(() => {
    var rng = random.new(seed)
    pia = add_user("pia").client
    (game, _) = set_up(pia, harbor)
    for number in 1..=2 {
      (from, build) = ("1.{number - 1}", "{game}/builds/1.{number}")
      older = scenes_in(pia, "{game}/builds/{from}")
      names: List<Text> = ["dock", "bell", "pier"]
      at_start = names.map(name => started_scene(name, from, older))
      expect pia.put(build, in_a_row(names, from: from)).status() == 204
      if rng.below(2) == 0 { expect pia.delete("{game}/builds/{from}").status() == 204 }

      var expected = copy at_start
      for level in 0..8 {
        at = rng.below(names.size)
        name = names[at]
        if rng.below(2) == 0 {
          demands: Levels = Map.of_pairs([("aim", level)])
          expect put_test(pia, build, name, json.encode(demands)).status() == 204
          expected[at] = SeenScene {
            name,
            status: "tested",
            test: SeenTest { demands },
            carried: none,
          }
        } else {
          status = withdraw_test(pia, build, name).status()
          expect status == if expected[at].test is none { 404 } else { 204 }
          expected[at] = at_start[at]
        }

        expect scenes_in(pia, build) == expected
      }
    }
  })
}
