// Recording what a scene demands. carried.tests has the scenes that carry older demands.
import keys { KeyChecks }
import server/scenarios
import ./sample_games { cove, lighthouse, set_up }
import ./service {
  add_member, add_user, check_player, is_refused, put_test, with_server, withdraw_test,
}

with scenarios
with Keys, KeyChecks = service.secrets()

test "a tester records a scene's demands, corrects them and withdraws them" {
  with_server(() => {
    ann = add_user("ann").client
    (game, build) = set_up(ann, lighthouse.bare())
    tess = add_member(ann, game, "tess", "tester")
    expect ann.get("{build}/scenes").text_at("1.status") == "unknown"

    expect put_test(ann, build, "bell", `{"sight":1}`).status() == 204
    expect put_test(tess.client, build, "bell", `{"hearing":2}`).status() == 204
    scenes = ann.get("{build}/scenes")
    expect scenes.text_at("1.status") == "tested" and scenes.text_at("0.status") == "unknown"
    expect scenes.json_at("1.test.demands") == `{"hearing":2}`
      and scenes.int_at("1.test.tester") == tess.id

    expect withdraw_test(tess.client, build, "bell").status() == 204
    expect ann.get("{build}/scenes").text_at("1.status") == "unknown"
  })
}

test "a test still counts, and names its tester, once they've left the game" {
  with_server(() => {
    pia = add_user("pia").client
    (game, build) = set_up(pia, cove)
    tess = add_member(pia, game, "tess", "tester")
    expect put_test(tess.client, build, "bell", `{"hearing":1}`).status() == 204
    expect pia.delete("{game}/members/{tess.id}").status() == 204

    expect withdraw_test(tess.client, build, "bell").status() == 404
    expect pia.get("{build}/scenes").int_at("1.test.tester") == tess.id
    found = check_player(pia, build, `{"hearing":1}`)
    expect found.text_at("verdict") == "can_finish" and found.json_at("settings") == "[]"
  })
}

test "a record that could understate a scene's demands is refused" {
  with_server(() => {
    ann = add_user("ann").client
    (_, build) = set_up(ann, lighthouse.bare())
    expect is_refused(ann.put("{build}/scenes/bell/test", `{}`), "demands")
    for demands in ["null", `{"hearing":-1}`, `{"hearing":null}`, `{"hearing":2,"hearing":0}`] {
      expect put_test(ann, build, "bell", demands).status() == 400
    }

    expect is_refused(put_test(ann, build, "bell", `{"heering":1}`), "demands.heering")
    expect put_test(ann, build, "attic").status() == 404
    expect ann.get("{build}/scenes").text_at("1.status") == "unknown"
  })
}
