// Games, with their members, abilities and profiles.
import keys { KeyChecks }
import tasks
import server/scenarios { Reply }
import server/test_db
import ./sample_games { cove, from_first, lighthouse, set_up }
import ./service {
  add_game, add_member, add_user, admin, check_player, is_refused, post_account, post_game,
  put_ability, put_profile, seat, with_server,
}

with scenarios
with Keys, KeyChecks = service.secrets()

test "a retry doesn't add a game twice, even if a reply is lost" {
  with_server(() => {
    ann = add_user("ann").client.with_header("idempotency-key", "k")
    _ = simulate(only: [:lost_reply], () => post_game(ann))
    expect post_game(ann).text_at("title") == "Lighthouse"
    expect test_db.rows("select title from game").size == 1
  })
}

test "a game is seen only while its producer lets you in" {
  with_server(() => {
    (ann, bo) = (add_user("ann").client, add_user("bo"))
    game = add_game(ann)
    expect bo.client.get("{game}/members").status() == 404
    expect bo.client.get("/games").int_at("items.size") == 0

    expect seat(ann, game, bo, "tester").status() == 204
    expect bo.client.get("{game}/members").json_at("items.1") == `{"account":3,"role":"tester"}`
    expect bo.client.get("/games").text_at("items.0.title") == "Lighthouse"
    expect seat(bo.client, game, bo, "producer").status() == 403
    expect bo.client.delete(game).status() == 403

    expect ann.delete("{game}/members/{bo.id}").status() == 204
    expect bo.client.get("{game}/members").status() == 404
    expect ann.put("{game}/members/99", `{"role":"tester"}`).status() == 404

    expect ann.delete(game).status() == 204
    expect ann.get("/games").int_at("items.size") == 0 and ann.get("{game}/members").status() == 404
  })
}

test "a game keeps a producer, even if two remove each other at once" {
  with_server(() => {
    ann = add_user("ann")
    game = add_game(ann.client)
    both = [ann, add_member(ann.client, game, "bo", "producer")]
    expect ann.client.delete("{game}/members/{ann.id}").status() == 409
    expect seat(ann.client, game, ann, "viewer").status() == 409

    statuses =
      tasks.map_index(2, i => both[i].client.delete("{game}/members/{both[1 - i].id}").status())
    expect statuses.sorted() == [204, 404]
    expect test_db.rows("select who from st_seat where role = 'producer'").size == 1
  })
}

test "an ability is added, and then reworded" {
  with_server(() => {
    ann = add_user("ann").client
    game = add_game(ann)
    expect put_ability(ann, game, "hearing").status() == 204
    expect put_ability(ann, game, "hearing", "1 is a loud cue").status() == 204
    expect ann.get("{game}/abilities").body == `{"hearing":{"description":"1 is a loud cue"}}`
    expect put_ability(ann, game, "Hearing").status() == 404
    expect put_ability(add_member(ann, game, "bo", "viewer").client, game, "sight").status() == 403
  })
}

// `send` has to get `status` for a text of `limit` characters, and 400 for one more or none.
fn expect_limit(field: Str, limit: Size, status: Int, send: fn(Str) -> Reply) {
  expect send("é".repeat(limit)).status() == status
  expect is_refused(send("é".repeat(limit + 1)), field) and is_refused(send(""), field)
}

test "a title, an account's name and a description are limited in characters, and not in bytes" {
  with_server(() => {
    pia = add_user("pia").client
    (game, _) = set_up(pia, cove)
    expect_limit("title", 200, 201, title => post_game(pia, title))
    expect_limit("name", 100, 201, name => post_account(admin(), name, "member"))
    expect_limit("description", 2_000, 204, text => put_ability(pia, game, "hearing", text))
  })
}

test "a producer keeps profiles, and checks one against a build" {
  with_server(() => {
    ann = add_user("ann").client
    (game, build) = set_up(ann, lighthouse)
    expect put_profile(ann, game, "deaf", `{}`).status() == 204
    expect put_profile(ann, game, "deaf", `{"sight":1,"reading":2}`).status() == 204
    expect is_refused(put_profile(ann, game, "odd", `{"smell":1}`), "abilities.smell")
    expect ann.get("{game}/profiles").body == `{"deaf":{"abilities":{"sight":1,"reading":2}}}`
    expect ann.get("{build}/check/deaf").body
      == check_player(ann, build, `{"sight":1,"reading":2}`).body

    expect ann.delete("{game}/profiles/deaf").status() == 204
    expect ann.get("{build}/check/deaf").status() == 404
  })
}

test "all that was recorded about a game is deleted with it" {
  with_server(() => {
    ann = add_user("ann").client
    (game, build) = set_up(ann, lighthouse)
    expect put_profile(ann, game, "deaf", `{}`).status() == 204
    expect ann.put("{game}/builds/1.1", from_first).status() == 204
    expect ann.delete(game).status() == 204
    left = test_db.rows("""
      select name from ability union all select name from build union all select name from scene
      union all select scene from playtest union all select name from build_option
      union all select name from profile union all select who from st_seat
      union all select scene from carried
      """)
    expect left.is_empty()
  })
}
