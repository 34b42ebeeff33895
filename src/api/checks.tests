// Checking whether a player can finish.
import json
import keys { KeyChecks }
import random
import server/scenarios { TestClient, kill, start }
import ../finding { Finding }
import ../model { Attempt, Outcome, World }
import ../report { Report }
import ./sample_games { cove, lighthouse, set_up }
import ./service {
  add_game, add_member, add_user, check_player, is_refused, put_ability, put_profile, put_test,
  with_server, withdraw_test,
}

with scenarios
with Keys, KeyChecks = service.secrets()

test "a player is given settings and a route, or else the scene that blocks them" {
  with_server(() => {
    ann = add_user("ann").client
    (game, build) = set_up(ann, lighthouse)
    pat = add_member(ann, game, "pat", "viewer").client

    deaf = check_player(pat, build, `{"reading":2,"sight":1}`)
    expect deaf.text_at("verdict") == "can_finish" and deaf.json_at("settings") == `["captions"]`
    expect [0, 1, 2].map(at => deaf.text_at("route.{at}.scene")) == ["dock", "bell", "lamp"]
    expect deaf.json_at("route.2") == `{"chapter":"tower","scene":"lamp","status":"passable"}`
    expect deaf.json_at("unknown_scenes") == `["race"]`

    slow_reader = check_player(pat, build, `{"reading":1,"sight":1}`)
    expect slow_reader.text_at("verdict") == "blocked" and slow_reader.json_at("settings") == "[]"
    expect slow_reader.json_at("first_blocking_scene.barriers.0.options")
      == `[{"option":"captions","demands_too_much":["reading"],"clashes_with":[]}]`

    deafblind = check_player(pat, build, `{"reading":2}`)
    expect deafblind.text_at("first_blocking_scene.scene") == "lamp"
    expect deafblind.json_at("settings") == `["captions"]`

    expect is_refused(check_player(pat, build, `{"smell":1}`), "abilities.smell")
    expect check_player(pat, "{game}/builds/2.0", `{}`).status() == 404
  })
}

test "a player with no abilities meets a demand at level 0, from a scene or an option" {
  with_server(() => {
    pia = add_user("pia").client
    (_, build) = set_up(pia, cove)
    undemanding = `{"replaces":["hearing"],"introduces":{"reading":0},"only_in":["bell"]}`
    expect put_test(pia, build, "dock", `{"reading":0}`).status() == 204
    expect pia.put("{build}/options/captions", undemanding).status() == 204

    found = check_player(pia, build, `{}`)
    expect found.text_at("verdict") == "can_finish" and found.json_at("settings") == `["captions"]`
  })
}

test "both kinds of check list only the barriers that have to go" {
  with_server(() => {
    ann = add_user("ann").client
    (game, build) = set_up(ann, lighthouse)
    expect put_test(ann, build, "bell").status() == 204
    expect put_test(ann, build, "lamp", `{"sight":1,"hearing":1}`).status() == 204
    expect put_profile(ann, game, "deafblind", `{"reading":2}`).status() == 204

    for reply in [ann.get("{build}/check/deafblind"), check_player(ann, build, `{"reading":2}`)] {
      expect reply.json_at("first_blocking_scene.barriers")
        == `[{"ability":"sight","demanded":1,"player_has":0,"options":`
          + `[{"option":"zoom","demands_too_much":[],"clashes_with":["captions"]}]}]`
    }
  })
}

test "what was tested in one build counts for nothing in another" {
  with_server(() => {
    ann = add_user("ann").client
    (game, build) = set_up(ann, lighthouse)
    (next, able) = ("{game}/builds/1.1", `{"hearing":9,"sight":9}`)
    expect ann.put(next, lighthouse.layout).status() == 204

    untried = check_player(ann, next, able)
    expect untried.text_at("verdict") == "unknown" and not untried.contains("passable")
    expect untried.int_at("unknown_scenes.size") == 5 and ann.get("{next}/options").body == `{}`
    expect check_player(ann, build, able).text_at("verdict") == "can_finish"

    // Nor does a build inherit anything from a deleted one of the same name.
    expect ann.delete(build).status() == 204 and ann.put(build, lighthouse.layout).status() == 204
    expect check_player(ann, build, able).body == untried.body
  })
}

test "a recorded barrier outlasts a restart, and a withdrawn test is unknown again" {
  with_server(() => {
    ann = add_user("ann").client
    (_, build) = set_up(ann, lighthouse)
    kill()
    start([])
    expect check_player(ann, build, `{"reading":2}`).text_at("verdict") == "blocked"
    expect withdraw_test(ann, build, "lamp").status() == 204
    expect check_player(ann, build, `{"reading":2}`).text_at("verdict") == "unknown"
  })
}

// ## Random games

fn put_world(client: TestClient, build: Str, world: World) {
  expect client.put(build, json.object().put("chapters", world.chapters).finish()).status() == 204
  for scene, demands in world.tested {
    expect put_test(client, build, scene, json.encode(demands)).status() == 204
  }

  for option in world.options {
    var design = json.object()
      .put("replaces", option.replaces)
      .put("introduces", option.introduces)
      .put("excludes", option.excludes)
    if option.only_in is some(scenes) { design = design.put("only_in", scenes) }
    expect client.put("{build}/options/{option.name}", design.finish()).status() == 204
  }
}

// The proofs take a build's records as given, so this covers saving them and reading them back. The
// two builds use the same names for their scenes and options.
test "a saved game is answered as the model answers it" (seed: u64) {
  set_time_limit(120s)
  with_server(() => {
    var rng = random.new(seed)
    worlds = [model.some_world(edit rng), model.some_boss_fight(edit rng)]
    abilities = model.some_levels(edit rng, 2)
    ann = add_user("ann").client
    game = add_game(ann)
    for name in model.ability_names { expect put_ability(ann, game, name).status() == 204 }

    expect put_profile(ann, game, "pat", json.encode(abilities)).status() == 204
    for number, world in worlds { put_world(ann, "{game}/builds/{number}", world) }

    for number, world in worlds {
      build = "{game}/builds/{number}"
      found = json.decode<Finding>(ann.get("{build}/check/pat").body)
      blocked_at = found.first_blocking_scene.map(block => block.scene)
      expect Outcome { verdict: found.verdict.name, blocked_at } == world.outcome(abilities)

      settings = world.options.filter(option => found.settings.has(option.name))
      played = Attempt {
        scenes: found.route.map(visit => visit.scene),
        is_blocked: blocked_at is not none,
      }

      expect model.may_recommend(settings, abilities)
        and world.attempts(abilities, settings).has(played)

      standing = json.decode<Report>(ann.get("{build}/report").body).profiles[0]
      expect standing.verdict == found.verdict and standing.first_blocking_scene == blocked_at
      expect ann.get("{build}/work/pat").int_at("work.size") == world.least_work(abilities).0
    }
  })
}
