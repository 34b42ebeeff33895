// What each role may see and change, and that games are kept apart.
import keys { KeyChecks }
import server/access_test { Customer }
import server/scenarios
import server/test_db
import ./sample_games {
  SampleGame, captions, from_first, lighthouse, one_scene, record_demands, record_options, set_up,
}
import ./service {
  add_member, add_user, check_player, everything_seen, put_ability, put_profile, put_test, seat,
  with_server, withdraw_test, work_for,
}

with scenarios
with Keys, KeyChecks = service.secrets()

// Returns what each route answers to a member in this role, in a new game.
fn statuses_for(role: Str) -> List<Int> {
  ann = add_user("ann").client
  (game, build) = set_up(ann, lighthouse)
  expect put_profile(ann, game, "deaf", `{}`).status() == 204
  (them, other) = (add_member(ann, game, "bo", role).client, add_user("cy"))
  replies = [
    check_player(them, build, `{}`),
    work_for(them, build, `{}`),
    put_ability(them, game, "grip"),
    put_test(them, build, "race"),
    withdraw_test(them, build, "dock"),
    them.put("{game}/builds/2.0", one_scene),
    them.put("{build}/options/signs", captions),
    them.delete("{build}/options/zoom"),
    them.get("{game}/profiles"),
    them.get("{build}/check/deaf"),
    them.get("{build}/work/deaf"),
    them.get("{build}/report"),
    them.get("{build}/roadmap"),
    put_profile(them, game, "blind", `{}`),
    them.delete("{game}/profiles/deaf"),
    seat(them, game, other, "viewer"),
    them.delete("{game}/members/{other.id}"),
    them.delete(build),
    them.delete(game),
  ]
  replies.map(reply => reply.status())
}

test "each role may do its own part and no more" {
  with_server(() => {
    refused = List.filled(11, 403)
    expect statuses_for("viewer") == [200, 200, 403, 403, 403, 403, 403, 403] + refused
    expect statuses_for("tester") == [200, 200, 204, 204, 204, 403, 403, 403] + refused
    expect statuses_for("designer") == [200, 200, 204, 403, 403, 204, 204, 204] + refused
    expect statuses_for("producer")
      == [200, 200] + List.filled(6, 204) + List.filled(5, 200) + List.filled(6, 204)
  })
}

test "two games' builds of the same name share nothing" {
  with_server(() => {
    (ann, bo) = (add_user("ann").client, add_user("bo").client)
    ((_, anns), (_, bos)) = (set_up(ann, lighthouse.bare()), set_up(bo, lighthouse.bare()))
    before = bo.get("{bos}/scenes").body
    record_demands(ann, anns, lighthouse.demands)
    record_options(ann, anns, lighthouse.options)
    expect bo.get("{anns}/scenes").status() == 404 and bo.get("{bos}/scenes").body == before
    expect check_player(bo, bos, `{"hearing":9,"sight":9}`).text_at("verdict") == "unknown"
  })
}

// This and the next compare whole replies, so they also see a leak by a count or a refusal.
test "nobody can tell what another game has in a build of the same name" {
  with_server(() => {
    (ann, bo) = (add_user("ann").client, add_user("bo").client)
    (bos_game, bos) = set_up(bo, lighthouse)
    expect put_profile(bo, bos_game, "blind", `{"hearing":1}`).status() == 204
    before = everything_seen(bo, bos_game, bos)

    twisted = lighthouse.layout.replace("lamp", "twist")
    (game, build) =
      set_up(ann, SampleGame { ..lighthouse.bare(), title: "Sequel", layout: twisted })
    expect put_ability(ann, game, "grip").status() == 204
    expect put_test(ann, build, "race", `{"grip":1}`).status() == 204
    expect ann.put("{build}/options/signs", captions).status() == 204
    expect put_profile(ann, game, "deaf", `{"grip":1}`).status() == 204
    expect everything_seen(bo, bos_game, bos) == before
    expect everything_seen(bo, game, build) == everything_seen(bo, "{game}0", "{game}0/builds/1.0")

    expect ann.delete(build).status() == 204 and ann.delete(game).status() == 204
    expect everything_seen(bo, bos_game, bos) == before
  })
}

test "only a producer can tell that a game has a profile" {
  with_server(() => {
    ann = add_user("ann").client
    (game, build) = set_up(ann, lighthouse)
    others = ["viewer", "tester", "designer"].map(role => add_member(ann, game, role, role).client)
    before = others.map(client => everything_seen(client, game, build))
    expect put_profile(ann, game, "deaf", `{"reading":2}`).status() == 204
    expect others.map(client => everything_seen(client, game, build)) == before
  })
}

// A reply that only repeats what its request said isn't taken for a leak. So no text in a build may
// be the same as the build's name, which is in the path.
fn set_up_studio(name: Str) -> Customer {
  producer = add_user(name).client
  own_layout = lighthouse.layout.replace("race", "{name}-race")
  (game, build) = set_up(producer, SampleGame { ..lighthouse, title: name, layout: own_layout })
  own_scene = one_scene.replace("shore", "{name}-shore").replace("dock", "{name}-dock")
  expect producer.put("{game}/builds/{name}", own_scene).status() == 204
  expect put_test(producer, "{game}/builds/{name}", "{name}-dock", `{"sight":1}`).status() == 204
  expect producer.put("{game}/builds/{name}/options/{name}-captions", captions).status() == 204
  picky = `{"replaces":["sight"],"introduces":{},"excludes":["captions","zoom"],"only_in":["dock","bell"]}`
  expect producer.put("{build}/options/{name}-picky", picky).status() == 204
  expect put_profile(producer, game, "{name}-player", `{"reading":2}`).status() == 204
  expect producer.get("{build}/check/{name}-player").status() == 200
  expect check_player(producer, build, `{"reading":2}`).status() == 200
  expect producer.get("{build}/work/{name}-player").status() == 200
  expect work_for(producer, build, `{"reading":2}`).status() == 200

  // Both studios have a 1.0. A name that only one had would be taken for a leak, once the test had
  // given the other a build of that name.
  expect producer.put("{game}/builds/1.1", from_first).status() == 204

  designer = add_member(producer, game, "{name}-designer", "designer").client
  tester = add_member(producer, game, "{name}-tester", "tester").client
  viewer = add_member(producer, game, "{name}-viewer", "viewer").client
  spare = add_member(producer, game, "{name}-spare", "producer")
  id = game.trim_prefix("/games/")
  Customer {
    people: [producer, designer, tester, viewer],
    never_sees: [([designer, tester, viewer], "select name from profile where game_id = {id}")],
    never_changes: [
      ([designer, tester, viewer], "select * from profile where game_id = {id}"),
      ([designer, tester, viewer], "select * from st_seat where tenant = {id}"),
      ([designer, viewer], "select * from playtest where game_id = {id}"),
      ([tester, viewer], "select * from build_option where game_id = {id}"),
      ([tester, viewer], "select * from scene where game_id = {id}"),
      ([tester, viewer], "select * from carried where game_id = {id}"),
      ([viewer], "select * from ability where game_id = {id}"),
    ],
    leavers: [(spare.client, producer.new_request("DELETE", "{game}/members/{spare.id}", ""))],
  }
}

// This finds each route by itself, and fails if one game's members can see or change another's, or
// if a member sees or changes more than their role allows.
test "each route keeps games apart" {
  set_time_limit(5m)
  access_test.run(with_server, set_up_studio, read_rows: test_db.rows, except: [
    :shared_input("PUT /games/:game/members/:account", "account"),  // Any account may be let in.
    :untested("/accounts/*"),                                       // Only staff can call these.
  ])
}
