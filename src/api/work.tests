// Work lists.
import json
import keys { KeyChecks }
import server/scenarios { TestClient, anonymous }
import ../finding { Finding }
import ../work { WorkList }
import ./sample_games { island, set_up }
import ./service {
  add_member, add_user, check_player, put_test, status_and_body, with_server, withdraw_test,
  work_for,
}

with scenarios
with Keys, KeyChecks = service.secrets()

const dock_aim: Str =
  `{"chapter":"shore","scene":"dock","ability":"aim","demanded":1,"player_has":0}`

const bell_hearing: Str =
  `{"chapter":"tower","scene":"bell","ability":"hearing","demanded":2,"player_has":0}`

// Checks that ann needs the dock's aim and the bell's hearing dropped, and returns what follows.
fn after_anns_work(producer: TestClient, build: Str) -> Finding {
  reply = producer.get("{build}/work/ann")
  expect reply.json_at("work") == "[{dock_aim},{bell_hearing}]" and not reply.contains("cut_short")
  expect work_for(producer, build, `{}`).body == reply.body
  json.decode<WorkList>(reply.body).after
}

fn scenes_of(found: Finding) -> List<Text> { found.route.map(visit => visit.scene) }

test "a work list needn't have the scene that blocks the player, and changes nothing" {
  with_server(() => {
    pia = add_user("pia").client
    (_, build) = set_up(pia, island)
    before = pia.get("{build}/check/ann")
    expect before.text_at("first_blocking_scene.scene") == "cave"

    after = after_anns_work(pia, build)
    expect after.verdict == :can_finish and after.settings == ["one-hand"]
    expect scenes_of(after) == ["dock", "cliff", "bell", "stairs", "lamp"]
    expect pia.get("{build}/check/ann").body == before.body

    for scene in ["dock", "bell"] { expect put_test(pia, build, scene).status() == 204 }
    expect pia.get("{build}/check/ann").body == json.encode(after)
  })
}

test "a work list has only what no suitable, compatible option replaces" {
  with_server(() => {
    pia = add_user("pia").client
    (_, build) = set_up(pia, island)
    [bo, cy, di] =
      ["bo", "cy", "di"].map(name => pia.get("{build}/work/{name}")) else panic("three")
    expect bo.body == `{"work":[],"after":` + pia.get("{build}/check/bo").body + "}"
    expect cy.json_at("work") == "[{bell_hearing.replace(":0", ":1")}]"
    expect di.json_at("work") == "[{dock_aim}]"
    expect di.json_at("after.settings") == `["captions","one-hand"]`
    expect not [bo, cy, di].any(reply => reply.contains("cut_short"))
  })
}

test "an untested scene is never on a work list, and is still unknown after it" {
  with_server(() => {
    pia = add_user("pia").client
    (_, build) = set_up(pia, island)
    expect withdraw_test(pia, build, "lamp").status() == 204
    after = after_anns_work(pia, build)
    expect after.verdict == :unknown
    expect after.route.filter(visit => visit.status is :unknown).map(visit => visit.scene)
      == ["lamp"]
  })
}

test "a work list goes by an untested scene only if that makes it shorter" {
  with_server(() => {
    pia = add_user("pia").client
    (_, build) = set_up(pia, island)
    expect withdraw_test(pia, build, "cave").status() == 204
    by_cliff = after_anns_work(pia, build)
    expect by_cliff.verdict == :can_finish and scenes_of(by_cliff).has("cliff")

    expect put_test(pia, build, "cliff", `{"hearing":1}`).status() == 204
    by_cave = after_anns_work(pia, build)
    expect by_cave.verdict == :unknown and scenes_of(by_cave).has("cave")
  })
}

test "a work list is refused just as a check is" {
  with_server(() => {
    pia = add_user("pia").client
    (game, build) = set_up(pia, island)
    (viewer, stranger) = (add_member(pia, game, "vic", "viewer").client, add_user("sid").client)
    expect work_for(viewer, build, `{}`).body == pia.get("{build}/work/ann").body
    for (client, path, abilities, status) in [
      (stranger, build, `{}`, 404),
      (anonymous(), build, `{}`, 401),
      (viewer, "{game}/builds/2.0", `{}`, 404),
      (viewer, build, `{"smell":1}`, 400),
      (viewer, build, "null", 400),
    ] {
      expect status_and_body(work_for(client, path, abilities))
        == (status, check_player(client, path, abilities).body)
    }

    for (client, profile, status) in [
      (viewer, "ann", 403),
      (viewer, "nobody", 403),
      (stranger, "ann", 404),
      (pia, "nobody", 404),
    ] {
      expect status_and_body(client.get("{build}/work/{profile}"))
        == (status, client.get("{build}/check/{profile}").body)
    }
  })
}
