// Accounts and their tokens.
import json { Json }
import keys { KeyChecks }
import random
import server/db { Db }
import server/scenarios { TestClient, anonymous }
import server/test_db
import ../access { Role, admin_id }
import ./service {
  User, add_game, add_user, admin, post_account, post_game, status_and_body, with_server,
  with_token,
}

with scenarios
with Keys, KeyChecks = service.secrets()

test "only staff hand out tokens, and a new token ends the last one" {
  with_server(() => {
    ann = add_user("ann")
    expect post_game(ann.client).status() == 201 and post_game(anonymous()).status() == 401
    expect ann.client.post("/accounts/{ann.id}/token", "").status() == 403
    expect admin().post("/accounts/{ann.id}/token", "").status() == 201
    expect post_game(ann.client).status() == 401
  })
}

test "the admin has no token but ADMIN_TOKEN" {
  with_server(() => {
    ann = add_user("ann").client
    expect admin().post("/accounts/1/token", "").status() == 409
    expect post_game(admin()).status() == 201

    // Nor does one work that's already stored for the admin's account.
    with Db = test_db.of_scene() {
      expect db.execute("delete from account where id = 1") == 1
      expect db.execute("update account set id = 1 where id = 2") == 1
    }

    expect post_game(ann).status() == 401
  })
}

type TokenHolder = admin | staff | member

test "whoever asks for whose token, only one works for each account" (
  requests: [(TokenHolder, TokenHolder); 4],
) {
  with_server(() => {
    staff = add_user("sam", "staff")
    var users = [User { id: 1, client: admin() }, staff, add_user("ann")]
    for holder in TokenHolder.all { _ = add_game(users[Int(holder)].client, holder.name) }

    for (asker, holder) in requests {
      before = copy users[Int(holder)]
      reply = users[Int(asker)].client.post("/accounts/{before.id}/token", "")
      if reply.status() == 201 {
        expect asker is not :member and before.client.get("/games").status() == 401
        users[Int(holder)].client = with_token(holder.name, reply.text_at("token"))
      } else {
        expect reply.status() == if asker is :member { 403 } else { 409 }
        expect asker is :member or holder is :admin
      }

      for each in TokenHolder.all {
        expect users[Int(each)].client.get("/games").text_at("items.0.title") == each.name
      }
    }
  })
}

data SeenAccount is Json { id: Int, name: Text, role: Text }

test "staff see every account in order of id, and nothing of its token" {
  with_server(() => {
    leaver = add_user("leaver", "staff")
    spare = add_user("spare", "staff", by: leaver.client)
    tester = add_user("tester", by: leaver.client)
    expected = json.encode([
      SeenAccount { id: 1, name: "admin", role: "staff" },
      SeenAccount { id: leaver.id, name: "leaver", role: "staff" },
      SeenAccount { id: spare.id, name: "spare", role: "staff" },
      SeenAccount { id: tester.id, name: "tester", role: "member" },
    ])
    for staff in [admin(), spare.client] {
      expect status_and_body(staff.get("/accounts")) == (200, `{"items":` + expected + "}")
    }

    expect tester.client.get("/accounts").status() == 403
    expect anonymous().get("/accounts").status() == 401
  })
}

data AccountPage is Json { items: List<SeenAccount>, next: Text? }

fn account_page(query: Str = "") -> AccountPage {
  reply = admin().get("/accounts{query}")
  expect reply.status() == 200
  json.decode<AccountPage>(reply.body)
}

test "accounts come in pages of 100, whether or not they have a token" {
  with_server(() => {
    ids = [1] + List.filled_by(149, n => post_account(admin(), "u{n}", "member").int_at("id"))
    first = account_page()
    second = account_page("?after={first.next else panic("there are more")}")
    expect first.items.size == 100 and second.next is none
    expect (first.items + second.items).map(account => account.id) == ids
  })
}

// Follows README.md, knowing nothing but what the service shows the admin.
fn replace_every_token() {
  var query = "?limit=2"
  loop {
    page = account_page(query)
    for account in page.items.filter(each => each.id != admin_id) {
      expect admin().post("/accounts/{account.id}/token", "").status() == 201
    }

    query = "?limit=2&after={page.next else return}"
  }
}

test "whatever accounts a leaver adds or takes over, the admin can end all their tokens" (
  seed: u64,
) {
  set_time_limit(120s)
  with_server(() => {
    var rng = random.new(seed)
    var ids: List<Int> = [admin_id, add_user("pia").id, add_user("sam", "staff").id]
    var held: List<TestClient> = [add_user("leaver", "staff").client]
    for _ in 0..8 {
      using = copy held[rng.below(held.size)]
      if rng.below(2) == 0 {
        added = post_account(using, ["admin", "pia"][rng.below(2)], Role.all[rng.below(2)].name)
        if added.status() == 201 { ids.push(added.int_at("id")) }
      }

      taken = using.post("/accounts/{ids[rng.below(ids.size)]}/token", "")
      if taken.status() == 201 { held.push(with_token("leaver", taken.text_at("token"))) }
    }

    expect held.any(client => client.get("/games").status() == 200)
    replace_every_token()
    expect held.all(client => client.get("/games").status() == 401)
  })
}
