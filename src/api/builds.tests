// Adding a build, and starting one from another. carried.tests has the demands that go with it.
import json { Json }
import keys { KeyChecks }
import tasks
import server/db { Db }
import server/scenarios { TestClient }
import server/test_db
import ./sample_games {
  auto_aim, captions, cove, from_first, in_a_row, lighthouse, one_hand, one_scene, set_up, shore,
}
import ./service {
  add_game, add_member, add_user, check_player, is_refused, put_test, records_of, scenes_in,
  with_field, with_server,
}

with scenarios
with Keys, KeyChecks = service.secrets()

test "a designer adds a build, whose layout then stays as it is" {
  with_server(() => {
    ann = add_user("ann").client
    game = add_game(ann)
    (dee, build) = (add_member(ann, game, "dee", "designer").client, "{game}/builds/1.0")
    expect is_refused(dee.put(build, `{"chapters": []}`), "chapters")
    expect dee.get("{build}/scenes").status() == 404

    expect dee.put(build, lighthouse.layout).status() == 204
      and dee.put(build, lighthouse.layout).status() == 204
    expect dee.put(build, one_scene).text_at("code") == "build_exists"
    expect dee.get("{game}/builds").text_at("items.0.name") == "1.0"
    scenes = dee.get("{build}/scenes")
    expect scenes.json_at("0.next") == `["bell","cave"]` and scenes.json_at("3.required") == "false"

    expect dee.delete(build).status() == 403 and ann.delete(build).status() == 204
    expect test_db.rows("select name from scene").is_empty()
  })
}

data SeenBuild { name: Text }
data BuildPage is Json { items: List<SeenBuild>, next: Text? }

fn build_page(client: TestClient, game: Str, query: Str = "") -> BuildPage {
  json.decode<BuildPage>(client.get("{game}/builds{query}").body)
}

fn BuildPage.names(self) -> List<Text> { @items.map(build => build.name) }

test "builds come in pages of 100, with the oldest last" {
  with_server(() => {
    pia = add_user("pia").client
    (game, _) = set_up(pia, cove)
    for number in 0..100 {
      expect pia.put("{game}/builds/2.{number}", one_scene).status() == 204
    }

    first = build_page(pia, game)
    second = build_page(pia, game, "?after={first.next else panic("there are more")}")
    expect first.items.size == 100 and second.names() == ["1.0"] and second.next is none
  })
}

test "when two layouts are sent for one build at once, one is kept whole" {
  with_server(() => {
    ann = add_user("ann").client
    (build, layouts) = ("{add_game(ann)}/builds/1.0", [lighthouse.layout, one_scene])
    statuses = tasks.map_index(2, i => ann.put(build, layouts[i]).status())
    expect statuses.sorted() == [204, 409]
    expect ann.get("{build}/scenes").int_at("size") == if statuses[0] == 204 { 5 } else { 1 }
  })
}

// ## Starting from an older build

fn with_pier() -> Text { in_a_row(["dock", "bell", "pier"], from: "1.0") }

test "a build has the older one's layout, unless it's sent its own" {
  with_server(() => {
    pia = add_user("pia").client
    (game, older) = set_up(pia, lighthouse.bare())
    (same, changed) = ("{game}/builds/1.1", "{game}/builds/1.2")
    expect pia.put(same, from_first).status() == 204
    expect records_of(pia, same) == records_of(pia, older)
    expect pia.put(same, lighthouse.layout).status() == 204

    expect pia.put(changed, with_pier()).status() == 204
    expect scenes_in(pia, changed).map(scene => scene.name) == ["dock", "bell", "pier"]
    expect pia.put(changed, with_pier()).status() == 204
    expect pia.put(changed, from_first).text_at("code") == "build_exists"
  })
}

test "a from or chapters that's null counts as left out" {
  with_server(() => {
    pia = add_user("pia").client
    (game, older) = set_up(pia, cove)
    (fresh, started) = ("{game}/builds/2.0", "{game}/builds/1.1")
    expect pia.put(fresh, with_field(cove.layout, `"from":null`)).status() == 204
    expect pia.get("{fresh}/options").body == `{}`
    expect scenes_in(pia, fresh).map(scene => scene.carried is none) == [true, true]

    expect pia.put(started, `{"from":"1.0","chapters":null}`).status() == 204
    expect pia.get("{started}/options").json_at("captions")
      == pia.get("{older}/options").json_at("captions")
    expect scenes_in(pia, started).map(scene => scene.carried is none) == [false, false]
    expect build_page(pia, game).names() == ["1.1", "2.0", "1.0"]
  })
}

test "a designer starts a build with the older one's scenes and options, which outlast it" {
  with_server(() => {
    pia = add_user("pia").client
    (game, older) = set_up(pia, shore.untested())
    newer = "{game}/builds/1.1"
    before = records_of(pia, older)
    expect add_member(pia, game, "dee", "designer").client.put(newer, from_first).status() == 204
    expect records_of(pia, newer) == before and records_of(pia, older) == before

    expect pia.delete(older).status() == 204
    expect records_of(pia, newer) == before
    expect is_refused(pia.put(newer, from_first), "from")
  })
}

test "a copied option loses the scenes that the new layout lacks" {
  with_server(() => {
    pia = add_user("pia").client
    (game, older) = set_up(pia, shore.untested())
    newer = "{game}/builds/1.1"
    expect add_member(pia, game, "dee", "designer").client.put(newer, with_pier()).status() == 204
    expect scenes_in(pia, newer).map(scene => scene.name) == ["dock", "bell", "pier"]

    options = pia.get("{newer}/options")
    expect options.json_at("captions") == captions and options.json_at("one-hand") == one_hand
    expect options.json_at("auto-aim") == auto_aim.replace(`["dock","lamp"]`, `["dock"]`)
    expect pia.get("{older}/options").json_at("auto-aim") == auto_aim
  })
}

test "an option that loses all of its scenes is kept, and works nowhere" {
  with_server(() => {
    pia = add_user("pia").client
    (game, _) = set_up(pia, shore.untested())
    newer = "{game}/builds/1.1"
    expect pia.put(newer, in_a_row(["pier"], from: "1.0")).status() == 204
    expect pia.get("{newer}/options").json_at("auto-aim")
      == auto_aim.replace(`["dock","lamp"]`, "[]")

    expect put_test(pia, newer, "pier", `{"aim":1}`).status() == 204
    expect check_player(pia, newer, `{}`).text_at("verdict") == "blocked"
  })
}

test "nothing is copied to a build that already exists" {
  with_server(() => {
    pia = add_user("pia").client
    (game, older) = set_up(pia, shore.untested())
    newer = "{game}/builds/1.1"
    expect pia.put(newer, from_first).status() == 204
    expect pia.delete("{newer}/options/captions").status() == 204
    expect put_test(pia, older, "dock").status() == 204
    before = records_of(pia, newer)

    expect pia.put(newer, from_first).status() == 204
    expect pia.put(newer, with_pier()).status() == 409
    expect records_of(pia, newer) == before and not pia.get("{newer}/options").contains("captions")
    expect pia.get("{older}/options").json_at("captions") == captions
  })
}

test "a build only starts from another of its game, and a refusal leaves none behind" {
  with_server(() => {
    pia = add_user("pia").client
    (game, older) = set_up(pia, shore.untested())
    newer = "{game}/builds/1.1"
    expect pia.put("{add_game(pia)}/builds/2.0", one_scene).status() == 204
    for (build, body, field) in [
      (newer, `{"from":"0.9"}`, "from"),
      (newer, `{"from":"1.1"}`, "from"),
      (newer, `{"from":"2.0"}`, "from"),
      (newer, `{"from":"Not a name"}`, "from"),
      (newer, `{"from":""}`, "from"),
      (newer, `{"from":1.0}`, "from"),
      (newer, in_a_row(["dock"], from: "0.9"), "from"),
      (older, from_first, "from"),
      (older, in_a_row(["dock", "bell", "lamp"], from: "0.9"), "from"),
      (newer, `{}`, "chapters"),
      (newer, `{"from":null,"chapters":null}`, "chapters"),
      (newer, `{"from":"1.0","chapters":[]}`, "chapters"),
    ] {
      expect is_refused(pia.put(build, body), field)
    }

    listed = pia.get("{game}/builds")
    expect listed.int_at("items.size") == 1 and listed.text_at("items.0.name") == "1.0"
  })
}

test "a tester, a viewer or a stranger can't start a build from another" {
  with_server(() => {
    pia = add_user("pia").client
    (game, _) = set_up(pia, shore.untested())
    newer = "{game}/builds/1.1"
    for role in ["tester", "viewer"] {
      expect add_member(pia, game, role, role).client.put(newer, from_first).status() == 403
    }

    expect add_user("sid").client.put(newer, from_first).status() == 404
    expect pia.get("{newer}/scenes").status() == 404
  })
}

test "a build that's started twice while the older one is deleted has all of it, or isn't there" {
  with_server(() => {
    pia = add_user("pia").client
    (game, older) = set_up(pia, shore)
    newer = "{game}/builds/1.1"
    expect pia.put("{game}/builds/calm", from_first).status() == 204

    deleter = each(0..3)
    var statuses = tasks.map_index(3, i => {
      reply = if i == deleter { pia.delete(older) } else { pia.put(newer, from_first) }
      reply.status()
    })

    expect statuses.remove(deleter) == 204 and statuses.all(status => status is 204 | 400)
    like = if statuses.has(204) { "calm" } else { "missing" }
    expect records_of(pia, newer) == records_of(pia, "{game}/builds/{like}")
  })
}

test "a start that fails at its last write leaves no build behind" {
  with_server(() => {
    pia = add_user("pia").client
    (game, older) = set_up(pia, shore)
    newer = "{game}/builds/1.1"
    with Db = test_db.of_scene() {
      _ = db.execute("alter table carried add check (scene <> 'lamp')")
    }

    expect pia.put(newer, from_first).status() >= 400
    expect pia.get("{newer}/scenes").status() == 404
    expect pia.put(newer, with_pier()).status() == 204
  })
}
