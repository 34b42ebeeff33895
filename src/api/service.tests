// Runs the real server beside an empty database, on a simulated network and clock, and calls it.
// A helper that returns a Reply leaves it to the test to judge.
import json { Json }
import keys { FakeKeys }
import server/db { Schema }
import server/scenarios { Reply, TestClient, as_user }
import server/test_db
import ../carry { Carried }
import ../database
import ../game { Levels }
import ../main

const admin_token: Str = "the admin's token for tests"

// The test database accepts any client, so its password is empty.
pub fn secrets() -> FakeKeys {
  FakeKeys.with_keys([("DATABASE_URL", "".bytes), ("ADMIN_TOKEN", admin_token.bytes)])
}

pub fn with_server(scene: fn()) { test_db.run(main.main, database.Migrations.steps, scene) }

// ## Bodies and replies

// Adds a field, such as `"from":null`, to a JSON object that already has one.
pub fn with_field(object: Str, field: Str) -> Text { object.trim_suffix("}") + ",{field}" + "}" }

pub fn status_and_body(reply: Reply) -> (Int, Text) { (reply.status(), reply.body) }

pub fn is_refused(reply: Reply, field: Str) -> Bool {
  reply.status() == 400 and reply.text_at("field") == field
}

// ## Accounts, games and members

pub fn with_token(name: Str, token: Str) -> TestClient {
  as_user(name).with_header("authorization", "Bearer {token}")
}

pub fn admin() -> TestClient { with_token("admin", admin_token) }

pub data User { id: Int, client: TestClient }

pub fn post_account(staff: TestClient, name: Str, role: Str) -> Reply {
  staff.post("/accounts", json.object().text("name", name).text("role", role).finish())
}

pub fn add_user(name: Str, role: Str = "member", by: TestClient = admin()) -> User {
  id = post_account(by, name, role).int_at("id")
  User { id, client: with_token(name, by.post("/accounts/{id}/token", "").text_at("token")) }
}

pub fn post_game(client: TestClient, title: Str = "Lighthouse") -> Reply {
  client.post("/games", json.object().text("title", title).finish())
}

// Returns the new game's path.
pub fn add_game(producer: TestClient, title: Str = "Lighthouse") -> Text {
  "/games/{post_game(producer, title).text_at("id")}"
}

pub fn seat(producer: TestClient, game: Str, user: User, role: Str) -> Reply {
  producer.put("{game}/members/{user.id}", json.object().text("role", role).finish())
}

pub fn add_member(producer: TestClient, game: Str, name: Str, role: Str) -> User {
  user = add_user(name)
  expect seat(producer, game, user, role).status() == 204
  user
}

// ## Recording a game

pub fn put_ability(
  client: TestClient,
  game: Str,
  name: Str,
  description: Str = "1 is a little",
) -> Reply {
  client.put("{game}/abilities/{name}", json.object().text("description", description).finish())
}

pub fn put_test(client: TestClient, build: Str, scene: Str, demands: Str = `{}`) -> Reply {
  client.put("{build}/scenes/{scene}/test", `{"demands":` + demands + "}")
}

pub fn withdraw_test(client: TestClient, build: Str, scene: Str) -> Reply {
  client.delete("{build}/scenes/{scene}/test")
}

pub fn put_profile(client: TestClient, game: Str, name: Str, abilities: Str) -> Reply {
  client.put("{game}/profiles/{name}", `{"abilities":` + abilities + "}")
}

// ## Asking about it

pub fn check_player(client: TestClient, build: Str, abilities: Str) -> Reply {
  client.post("{build}/check", `{"abilities":` + abilities + "}")
}

pub fn work_for(client: TestClient, build: Str, abilities: Str) -> Reply {
  client.post("{build}/work", `{"abilities":` + abilities + "}")
}

pub data SeenTest { demands: Levels }
pub data SeenScene is Json { name: Text, status: Text, test: SeenTest?, carried: Carried? }

pub fn scenes_in(client: TestClient, build: Str) -> List<SeenScene> {
  json.decode<List<SeenScene>>(client.get("{build}/scenes").body)
}

pub fn records_of(client: TestClient, build: Str) -> List<(Int, Text)> {
  ["scenes", "options"].map(rest => status_and_body(client.get("{build}/{rest}")))
}

// All that a member can read about a game and its build, with a profile that may not be there.
pub fn everything_seen(client: TestClient, game: Str, build: Str) -> List<(Int, Text)> {
  paths = ["members", "abilities", "builds", "profiles"].map(rest => "{game}/{rest}")
    + ["scenes", "options", "check/deaf", "work/deaf", "report", "roadmap"].map(
      rest => "{build}/{rest}"
    )
  checks = [`{"sight":1}`, `{"grip":1}`].map(abilities => check_player(client, build, abilities))
  replies = [client.get("/games")]
    + paths.map(path => client.get(path))
    + checks
    + [work_for(client, build, `{}`)]
  replies.map(status_and_body)
}
