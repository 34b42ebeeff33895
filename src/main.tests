// These tests run the real server beside an empty database, on a simulated network and clock.
import json
import keys { FakeKeys }
import server/db { Schema }
import server/scenarios { Reply, TestClient, anonymous, as_user }
import server/test_db

with scenarios

const admin_token: Str = "the admin's token for tests"

// The test database accepts any client, so its password is empty.
with Keys, KeyChecks =
  FakeKeys.with_keys([("DATABASE_URL", "".bytes), ("ADMIN_TOKEN", admin_token.bytes)])

fn with_server(scene: fn()) { test_db.run(main, database.Migrations.steps, scene) }

fn with_token(name: Str, token: Str) -> TestClient {
  as_user(name).with_header("authorization", "Bearer {token}")
}

fn admin() -> TestClient { with_token("admin", admin_token) }

data User { id: Int, client: TestClient }

fn add_user(name: Str) -> User {
  body = json.object().text("name", name).text("role", "member").finish()
  id = admin().post("/accounts", body).int_at("id")
  User { id, client: with_token(name, admin().post("/accounts/{id}/token", "").text_at("token")) }
}

fn post_game(client: TestClient, title: Str = "Lighthouse") -> Reply {
  client.post("/games", json.object().text("title", title).finish())
}

// ## Accounts and games

test "only staff hand out tokens, and a new token ends the last one" {
  with_server(() => {
    ann = add_user("ann")
    expect post_game(ann.client).status() == 201 and post_game(anonymous()).status() == 401
    expect ann.client.post("/accounts/{ann.id}/token", "").status() == 403
    expect admin().post("/accounts/{ann.id}/token", "").status() == 201
    expect post_game(ann.client).status() == 401
  })
}

test "a retry doesn't add a game twice, even if a reply is lost" {
  with_server(() => {
    ann = add_user("ann").client.with_header("idempotency-key", "k")
    _ = simulate(only: [:lost_reply], () => post_game(ann))
    expect post_game(ann).text_at("title") == "Lighthouse"
    expect test_db.rows("select title from game").size == 1
  })
}
