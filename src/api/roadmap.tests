// The producers' roadmap.
import json
import keys { KeyChecks }
import server/scenarios
import ./sample_games { fork, from_first, harbor, hundred_profiles, island, set_up }
import ./service {
  add_member, add_user, check_player, everything_seen, put_test, status_and_body, with_server,
  withdraw_test,
}

with scenarios
with Keys, KeyChecks = service.secrets()

const for_cy: Str = `{"for":"cy","drop":[{"chapter":"tower","scene":"bell","ability":"hearing"}],`
const for_ann: Str = `{"for":"ann","drop":[{"chapter":"shore","scene":"dock","ability":"aim"}],`

fn roadmap_of(steps: [Text], still_blocked: Str, still_unknown: Str = "[]") -> Text {
  `{"steps":[`
    + steps.join(",")
    + `],"still_blocked":`
    + still_blocked
    + `,"still_unknown":`
    + still_unknown
    + "}"
}

test "a roadmap begins with the shortest list, builds on it, and changes nothing" {
  with_server(() => {
    pia = add_user("pia").client
    (game, build) = set_up(pia, island)
    before = everything_seen(pia, game, build)
    first = for_cy + `"would_finish":["cy"],"would_be_unknown":[]}`
    second = for_ann + `"would_finish":["ann","di"],"would_be_unknown":[]}`
    expect pia.get("{build}/roadmap").body == roadmap_of([first, second], "[]")
    expect pia.get("{build}/roadmap?steps=1").body == roadmap_of([first], `["ann","di"]`)
    expect everything_seen(pia, game, build) == before

    for name in ["ann", "cy", "di"] { expect pia.delete("{game}/profiles/{name}").status() == 204 }
    expect pia.get("{build}/roadmap").body == `{"steps":[],"still_blocked":[],"still_unknown":[]}`
  })
}

test "a roadmap credits nobody with a finish through an untested scene" {
  with_server(() => {
    pia = add_user("pia").client
    (_, build) = set_up(pia, island)
    expect withdraw_test(pia, build, "lamp").status() == 204
    first = for_cy + `"would_finish":[],"would_be_unknown":["cy"]}`
    second = for_ann + `"would_finish":[],"would_be_unknown":["ann","di"]}`
    expect pia.get("{build}/roadmap").body
      == roadmap_of([first, second], "[]", `["ann","bo","cy","di"]`)
    expect pia.get("{build}/roadmap?steps=1").body
      == roadmap_of([first], `["ann","di"]`, `["bo","cy"]`)
  })
}

test "a roadmap names the profiles that were unknown all along" {
  with_server(() => {
    pia = add_user("pia").client
    (game, older) = set_up(pia, harbor)
    expect pia.put("{game}/builds/1.1", from_first).status() == 204
    expect pia.get("{game}/builds/1.1/roadmap").body
      == `{"steps":[],"still_blocked":[],"still_unknown":["able","deaf"]}`

    tested = pia.get("{older}/roadmap")
    expect tested.int_at("steps.size") == 1 and tested.json_at("steps.0.would_finish") == `["deaf"]`
    expect tested.json_at("still_unknown") == "[]"
  })
}

test "a roadmap names the profiles that its steps leave unknown" {
  with_server(() => {
    pia = add_user("pia").client
    (game, _) = set_up(pia, harbor)
    newer = "{game}/builds/1.1"
    expect pia.put(newer, from_first).status() == 204
    expect put_test(pia, newer, "bell", `{"hearing":2}`).status() == 204
    reply = pia.get("{newer}/roadmap")
    expect reply.int_at("steps.size") == 1
      and reply.json_at("steps.0.would_be_unknown") == `["deaf"]`
    expect reply.json_at("still_blocked") == "[]"
    expect reply.json_at("still_unknown") == `["able","deaf"]`

    (_, forked_build) = set_up(pia, fork)
    forked = pia.get("{forked_build}/roadmap")
    expect forked.int_at("steps.size") == 8 and forked.json_at("still_blocked") == "[]"
    expect forked.json_at("still_unknown") == json.encode(hundred_profiles)
  })
}

test "a roadmap is for producers, and has 1 to 20 steps" {
  with_server(() => {
    pia = add_user("pia").client
    (game, build) = set_up(pia, island)
    (viewer, stranger) = (add_member(pia, game, "vic", "viewer").client, add_user("sid").client)
    expect viewer.get("{build}/roadmap").status() == 403
    expect status_and_body(stranger.get("{build}/roadmap"))
      == status_and_body(check_player(stranger, build, `{}`))
    expect pia.get("{game}/builds/2.0/roadmap").status() == 404

    expect pia.get("{build}/roadmap?steps=20").status() == 200
    for steps in ["0", "21", "x", "", "-1", "1.5", "1&steps=2", "9".repeat(20)] {
      expect pia.get("{build}/roadmap?steps={steps}").status() == 400
    }
  })
}
