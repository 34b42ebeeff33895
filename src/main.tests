// These tests run the real server beside an empty database, on a simulated network and clock.
import json { Json }
import random
import tasks
import server/scenarios { Reply, TestClient, anonymous, as_user, kill, start }
import ./api/sample_games {
  SampleGame, auto_aim, captions, does_nothing, fork, from_first, harbor, hundred_profiles,
  in_a_row, island, lighthouse, one_hand, one_scene, record_demands, record_options, set_up, shore,
  zoom,
}
import ./api/service {
  SeenScene, SeenTest, User, add_game, add_member, add_user, admin, check_player, everything_seen,
  is_refused, post_account, post_game, put_ability, put_profile, put_test, records_of, scenes_in,
  seat, status_and_body, with_server, with_token, withdraw_test, work_for,
}
import ./finding { Finding }
import ./model { Attempt, Outcome, World }
import ./overview { Overview }
import ./work { WorkList }

with scenarios
with Keys, KeyChecks = service.secrets()

// ## Checking a player

test "a player is given settings and a route, or else the scene that blocks them" {
  with_server(() => {
    ann = add_user("ann").client
    (game, build) = set_up(ann, lighthouse)
    pat = add_member(ann, game, "pat", "viewer").client

    deaf = check_player(pat, build, `{"reading":2,"sight":1}`)
    expect deaf.text_at("verdict") == "can_finish" and deaf.json_at("settings") == `["captions"]`
    expect [0, 1, 2].map(at => deaf.text_at("route.{at}.scene")) == ["dock", "bell", "lamp"]
    expect deaf.json_at("route.2") == `{"chapter":"tower","scene":"lamp","status":"passable"}`
    expect deaf.json_at("unknown_scenes") == `["race"]`

    slow_reader = check_player(pat, build, `{"reading":1,"sight":1}`)
    expect slow_reader.text_at("verdict") == "blocked" and slow_reader.json_at("settings") == "[]"
    expect slow_reader.json_at("first_blocking_scene.barriers.0.options")
      == `[{"option":"captions","demands_too_much":["reading"],"clashes_with":[]}]`

    deafblind = check_player(pat, build, `{"reading":2}`)
    expect deafblind.text_at("first_blocking_scene.scene") == "lamp"
    expect deafblind.json_at("settings") == `["captions"]`

    expect is_refused(check_player(pat, build, `{"smell":1}`), "abilities.smell")
    expect check_player(pat, "{game}/builds/2.0", `{}`).status() == 404
  })
}

test "what was tested in one build counts for nothing in another" {
  with_server(() => {
    ann = add_user("ann").client
    (game, build) = set_up(ann, lighthouse)
    (next, able) = ("{game}/builds/1.1", `{"hearing":9,"sight":9}`)
    expect ann.put(next, lighthouse.layout).status() == 204

    untried = check_player(ann, next, able)
    expect untried.text_at("verdict") == "unknown" and not untried.contains("passable")
    expect untried.int_at("unknown_scenes.size") == 5 and ann.get("{next}/options").body == `{}`
    expect check_player(ann, build, able).text_at("verdict") == "can_finish"

    // Nor does a build inherit anything from a deleted one of the same name.
    expect ann.delete(build).status() == 204 and ann.put(build, lighthouse.layout).status() == 204
    expect check_player(ann, build, able).body == untried.body
  })
}

test "a recorded barrier outlasts a restart, and a withdrawn test is unknown again" {
  with_server(() => {
    ann = add_user("ann").client
    (_, build) = set_up(ann, lighthouse)
    kill()
    start([])
    expect check_player(ann, build, `{"reading":2}`).text_at("verdict") == "blocked"
    expect withdraw_test(ann, build, "lamp").status() == 204
    expect check_player(ann, build, `{"reading":2}`).text_at("verdict") == "unknown"
  })
}

// ## Profiles

test "both kinds of check list only the barriers that have to go" {
  with_server(() => {
    ann = add_user("ann").client
    (game, build) = set_up(ann, lighthouse)
    expect put_test(ann, build, "bell").status() == 204
    expect put_test(ann, build, "lamp", `{"sight":1,"hearing":1}`).status() == 204
    expect put_profile(ann, game, "deafblind", `{"reading":2}`).status() == 204

    for reply in [ann.get("{build}/check/deafblind"), check_player(ann, build, `{"reading":2}`)] {
      expect reply.json_at("first_blocking_scene.barriers")
        == `[{"ability":"sight","demanded":1,"player_has":0,"options":`
          + `[{"option":"zoom","demands_too_much":[],"clashes_with":["captions"]}]}]`
    }
  })
}

// ## The report

test "a producer sees who is blocked where, and the best fix works when it's made" {
  with_server(() => {
    ann = add_user("ann").client
    (game, build) = set_up(ann, lighthouse)
    expect ann.get("{build}/report").body
      == `{"profiles":[],"fixes":[],"unknown_scenes":[{"scene":"race","on_routes":0}]}`

    expect put_profile(ann, game, "deaf", `{"reading":2,"sight":2}`).status() == 204
    expect put_profile(ann, game, "deaf-child", `{"reading":1,"sight":2}`).status() == 204
    expect put_profile(ann, game, "deafblind", `{"reading":2}`).status() == 204
    report = ann.get("{build}/report?fixes=1")
    expect report.json_at("profiles.0") == `{"profile":"deaf","verdict":"can_finish"}`
    expect report.text_at("profiles.2.first_blocking_scene") == "lamp"
    expect report.int_at("fixes.size") == 1 and report.text_at("fixes.0.kind") == "drop_demand"
    expect report.text_at("fixes.0.scene") == "bell"
      and report.text_at("fixes.0.ability") == "hearing"
    expect report.json_at("fixes.0.would_finish") == `["deaf-child","deafblind"]`
    expect ann.get("{build}/report?fixes=-1").status() == 400

    expect put_test(ann, build, "bell").status() == 204
    after = ann.get("{build}/report")
    expect [0, 1, 2].all(at => after.text_at("profiles.{at}.verdict") == "can_finish")
    expect after.json_at("fixes") == "[]"
  })
}

// ## Work lists

const dock_aim: Str =
  `{"chapter":"shore","scene":"dock","ability":"aim","demanded":1,"player_has":0}`

const bell_hearing: Str =
  `{"chapter":"tower","scene":"bell","ability":"hearing","demanded":2,"player_has":0}`

// Checks that ann needs the dock's aim and the bell's hearing dropped, and returns what follows.
fn after_anns_work(producer: TestClient, build: Str) -> Finding {
  reply = producer.get("{build}/work/ann")
  expect reply.json_at("work") == "[{dock_aim},{bell_hearing}]" and not reply.contains("cut_short")
  expect work_for(producer, build, `{}`).body == reply.body
  json.decode<WorkList>(reply.body).after
}

fn scenes_of(found: Finding) -> List<Text> { found.route.map(step => step.scene) }

test "a work list needn't have the scene that blocks the player, and changes nothing" {
  with_server(() => {
    pia = add_user("pia").client
    (_, build) = set_up(pia, island)
    before = pia.get("{build}/check/ann")
    expect before.text_at("first_blocking_scene.scene") == "cave"

    after = after_anns_work(pia, build)
    expect after.verdict == :can_finish and after.settings == ["one-hand"]
    expect scenes_of(after) == ["dock", "cliff", "bell", "stairs", "lamp"]
    expect pia.get("{build}/check/ann").body == before.body

    for scene in ["dock", "bell"] { expect put_test(pia, build, scene).status() == 204 }
    expect pia.get("{build}/check/ann").body == json.encode(after)
  })
}

test "a work list has only what no suitable, compatible option replaces" {
  with_server(() => {
    pia = add_user("pia").client
    (_, build) = set_up(pia, island)
    [bo, cy, di] =
      ["bo", "cy", "di"].map(name => pia.get("{build}/work/{name}")) else panic("three")
    expect bo.body == `{"work":[],"after":` + pia.get("{build}/check/bo").body + "}"
    expect cy.json_at("work") == "[{bell_hearing.replace(":0", ":1")}]"
    expect di.json_at("work") == "[{dock_aim}]"
    expect di.json_at("after.settings") == `["captions","one-hand"]`
    expect not [bo, cy, di].any(reply => reply.contains("cut_short"))
  })
}

test "an untested scene is never on a work list, and is still unknown after it" {
  with_server(() => {
    pia = add_user("pia").client
    (_, build) = set_up(pia, island)
    expect withdraw_test(pia, build, "lamp").status() == 204
    after = after_anns_work(pia, build)
    expect after.verdict == :unknown
    expect after.route.filter(step => step.status is :unknown).map(step => step.scene) == ["lamp"]
  })
}

test "a work list goes by an untested scene only if that makes it shorter" {
  with_server(() => {
    pia = add_user("pia").client
    (_, build) = set_up(pia, island)
    expect withdraw_test(pia, build, "cave").status() == 204
    by_cliff = after_anns_work(pia, build)
    expect by_cliff.verdict == :can_finish and scenes_of(by_cliff).has("cliff")

    expect put_test(pia, build, "cliff", `{"hearing":1}`).status() == 204
    by_cave = after_anns_work(pia, build)
    expect by_cave.verdict == :unknown and scenes_of(by_cave).has("cave")
  })
}

test "a work list is refused just as a check is" {
  with_server(() => {
    pia = add_user("pia").client
    (game, build) = set_up(pia, island)
    (viewer, stranger) = (add_member(pia, game, "vic", "viewer").client, add_user("sid").client)
    expect work_for(viewer, build, `{}`).body == pia.get("{build}/work/ann").body
    for (client, path, abilities, status) in [
      (stranger, build, `{}`, 404),
      (anonymous(), build, `{}`, 401),
      (viewer, "{game}/builds/2.0", `{}`, 404),
      (viewer, build, `{"smell":1}`, 400),
      (viewer, build, "null", 400),
    ] {
      expect status_and_body(work_for(client, path, abilities))
        == (status, check_player(client, path, abilities).body)
    }

    for (client, profile, status) in [
      (viewer, "ann", 403),
      (viewer, "nobody", 403),
      (stranger, "ann", 404),
      (pia, "nobody", 404),
    ] {
      expect status_and_body(client.get("{build}/work/{profile}"))
        == (status, client.get("{build}/check/{profile}").body)
    }
  })
}

// ## The roadmap

const for_cy: Str = `{"for":"cy","drop":[{"chapter":"tower","scene":"bell","ability":"hearing"}],`
const for_ann: Str = `{"for":"ann","drop":[{"chapter":"shore","scene":"dock","ability":"aim"}],`

fn roadmap_of(steps: [Text], still_blocked: Str, still_unknown: Str = "[]") -> Text {
  `{"steps":[`
    + steps.join(",")
    + `],"still_blocked":`
    + still_blocked
    + `,"still_unknown":`
    + still_unknown
    + "}"
}

test "a roadmap begins with the shortest list, builds on it, and changes nothing" {
  with_server(() => {
    pia = add_user("pia").client
    (game, build) = set_up(pia, island)
    before = everything_seen(pia, game, build)
    first = for_cy + `"would_finish":["cy"],"would_be_unknown":[]}`
    second = for_ann + `"would_finish":["ann","di"],"would_be_unknown":[]}`
    expect pia.get("{build}/roadmap").body == roadmap_of([first, second], "[]")
    expect pia.get("{build}/roadmap?steps=1").body == roadmap_of([first], `["ann","di"]`)
    expect everything_seen(pia, game, build) == before

    for name in ["ann", "cy", "di"] { expect pia.delete("{game}/profiles/{name}").status() == 204 }
    expect pia.get("{build}/roadmap").body == `{"steps":[],"still_blocked":[],"still_unknown":[]}`
  })
}

test "a roadmap credits nobody with a finish through an untested scene" {
  with_server(() => {
    pia = add_user("pia").client
    (_, build) = set_up(pia, island)
    expect withdraw_test(pia, build, "lamp").status() == 204
    first = for_cy + `"would_finish":[],"would_be_unknown":["cy"]}`
    second = for_ann + `"would_finish":[],"would_be_unknown":["ann","di"]}`
    expect pia.get("{build}/roadmap").body
      == roadmap_of([first, second], "[]", `["ann","bo","cy","di"]`)
    expect pia.get("{build}/roadmap?steps=1").body
      == roadmap_of([first], `["ann","di"]`, `["bo","cy"]`)
  })
}

test "a roadmap is for producers, and has 1 to 20 steps" {
  with_server(() => {
    pia = add_user("pia").client
    (game, build) = set_up(pia, island)
    (viewer, stranger) = (add_member(pia, game, "vic", "viewer").client, add_user("sid").client)
    expect viewer.get("{build}/roadmap").status() == 403
    expect status_and_body(stranger.get("{build}/roadmap"))
      == status_and_body(check_player(stranger, build, `{}`))
    expect pia.get("{game}/builds/2.0/roadmap").status() == 404

    expect pia.get("{build}/roadmap?steps=20").status() == 200
    for steps in ["0", "21", "x", "", "-1", "1.5", "1&steps=2", "9".repeat(20)] {
      expect pia.get("{build}/roadmap?steps={steps}").status() == 400
    }
  })
}

// ## Partly tested builds

test "the report begins with the fixes that unblock the most profiles, even if none would finish" {
  with_server(() => {
    pia = add_user("pia").client
    (_, build) = set_up(pia, fork)
    fixes = json.decode<Overview>(pia.get("{build}/report").body).fixes
    expect fixes.size == 20
    expect fixes[..4].map(fix => "{fix.kind} {fix.scene else "*"} {fix.ability else "*"}") == [
      "drop_demand bell hearing",
      "skip_scene bell *",
      "drop_everywhere * hearing",
      "drop_demand s0 a0",
    ]
    expect fixes[..3].all(fix => fix.would_be_unknown == hundred_profiles)
  })
}

test "a roadmap names the profiles that were unknown all along" {
  with_server(() => {
    pia = add_user("pia").client
    (game, older) = set_up(pia, harbor)
    expect pia.put("{game}/builds/1.1", from_first).status() == 204
    expect pia.get("{game}/builds/1.1/roadmap").body
      == `{"steps":[],"still_blocked":[],"still_unknown":["able","deaf"]}`

    tested = pia.get("{older}/roadmap")
    expect tested.int_at("steps.size") == 1 and tested.json_at("steps.0.would_finish") == `["deaf"]`
    expect tested.json_at("still_unknown") == "[]"
  })
}

test "a roadmap names the profiles that its steps leave unknown" {
  with_server(() => {
    pia = add_user("pia").client
    (game, _) = set_up(pia, harbor)
    newer = "{game}/builds/1.1"
    expect pia.put(newer, from_first).status() == 204
    expect put_test(pia, newer, "bell", `{"hearing":2}`).status() == 204
    reply = pia.get("{newer}/roadmap")
    expect reply.int_at("steps.size") == 1
      and reply.json_at("steps.0.would_be_unknown") == `["deaf"]`
    expect reply.json_at("still_blocked") == "[]"
    expect reply.json_at("still_unknown") == `["able","deaf"]`

    (_, forked_build) = set_up(pia, fork)
    forked = pia.get("{forked_build}/roadmap")
    expect forked.int_at("steps.size") == 8 and forked.json_at("still_blocked") == "[]"
    expect forked.json_at("still_unknown") == json.encode(hundred_profiles)
  })
}

// ## Random games

fn put_world(client: TestClient, build: Str, world: World) {
  expect client.put(build, json.object().put("chapters", world.chapters).finish()).status() == 204
  for scene, demands in world.tested {
    expect put_test(client, build, scene, json.encode(demands)).status() == 204
  }

  for option in world.options {
    var design = json.object()
      .put("replaces", option.replaces)
      .put("introduces", option.introduces)
      .put("excludes", option.excludes)
    if option.only_in is some(scenes) { design = design.put("only_in", scenes) }
    expect client.put("{build}/options/{option.name}", design.finish()).status() == 204
  }
}

// The proofs take a build's records as given, so this covers saving them and reading them back. The
// two builds use the same names for their scenes and options.
test "a saved game is answered as the model answers it" (seed: u64) {
  set_time_limit(120s)
  with_server(() => {
    var rng = random.new(seed)
    worlds = [model.some_world(edit rng), model.some_boss_fight(edit rng)]
    abilities = model.some_levels(edit rng, 2)
    ann = add_user("ann").client
    game = add_game(ann)
    for name in model.ability_names { expect put_ability(ann, game, name).status() == 204 }

    expect put_profile(ann, game, "pat", json.encode(abilities)).status() == 204
    for number, world in worlds { put_world(ann, "{game}/builds/{number}", world) }

    for number, world in worlds {
      build = "{game}/builds/{number}"
      found = json.decode<Finding>(ann.get("{build}/check/pat").body)
      blocked_at = found.first_blocking_scene.map(block => block.scene)
      expect Outcome { verdict: found.verdict.name, blocked_at } == world.outcome(abilities)

      settings = world.options.filter(option => found.settings.has(option.name))
      played = Attempt {
        scenes: found.route.map(step => step.scene),
        is_blocked: blocked_at is not none,
      }

      expect model.may_recommend(settings, abilities)
        and world.attempts(abilities, settings).has(played)

      standing = json.decode<Overview>(ann.get("{build}/report").body).profiles[0]
      expect standing.verdict == found.verdict and standing.first_blocking_scene == blocked_at
      expect ann.get("{build}/work/pat").int_at("work.size") == world.least_work(abilities).0
    }
  })
}
