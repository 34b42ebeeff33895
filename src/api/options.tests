// Recording, editing and deleting options.
import json
import keys { KeyChecks }
import tasks
import server/scenarios { Reply, TestClient }
import ./sample_games {
  captions, cove, does_nothing, harbor, lighthouse, one_hand, record_options, set_up, zoom,
}
import ./service {
  add_member, add_user, check_player, is_refused, records_of, with_field, with_server,
}

with scenarios
with Keys, KeyChecks = service.secrets()

// ## Recording and deleting

test "a designer records options, which can be read back as they were sent" {
  with_server(() => {
    ann = add_user("ann").client
    (game, build) = set_up(ann, lighthouse.bare())
    dee = add_member(ann, game, "dee", "designer").client
    expect dee.put("{build}/options/captions", captions).status() == 204
    expect dee.put("{build}/options/zoom", zoom).status() == 204
    options = ann.get("{build}/options")
    expect options.json_at("captions") == captions and options.json_at("zoom") == zoom

    expect dee.delete("{build}/options/captions").text_at("code") == "still_excluded"
    expect dee.delete("{build}/options/zoom").status() == 204
    expect dee.delete("{build}/options/captions").status() == 204
    expect ann.get("{build}/options").body == `{}`
    expect ann.get("{game}/builds/2.0/options").status() == 404
    expect dee.put("{game}/builds/2.0/options/captions", captions).status() == 404
  })
}

test "an option may only name what exists, and has to say what it introduces" {
  with_server(() => {
    ann = add_user("ann").client
    (_, build) = set_up(ann, lighthouse.bare())
    path = "{build}/options/zoom"
    expect is_refused(ann.put(path, zoom), "excludes")
    expect ann.put("{build}/options/captions", captions).status() == 204
    expect is_refused(ann.put("{build}/options/captions", zoom), "excludes")
    expect is_refused(ann.put(path, zoom.replace("lamp", "lump")), "only_in")
    expect is_refused(ann.put(path, zoom.replace("sight", "site")), "replaces.site")
    expect is_refused(ann.put(path, captions.replace("reading", "reeding")), "introduces.reeding")
    expect is_refused(ann.put(path, `{"replaces":["sight"]}`), "introduces")
  })
}

test "two options can only name each other once both are recorded" {
  with_server(() => {
    ann = add_user("ann").client
    (game, build) = set_up(ann, lighthouse.bare())
    next = "{game}/builds/1.1"
    record_options(ann, build, [
      ("captions", captions),
      ("zoom", zoom),
      ("captions", captions.replace("[]", `["zoom"]`)),
    ])

    (listed, names) = (ann.get("{build}/options"), ["captions", "zoom"])
    expect ann.put(next, lighthouse.layout).status() == 204
    for name in names {
      expect is_refused(ann.put("{next}/options/{name}", listed.json_at(name)), "excludes")
    }

    for name in names {
      expect ann.put("{next}/options/{name}", does_nothing).status() == 204
    }

    for name in names {
      expect ann.put("{next}/options/{name}", listed.json_at(name)).status() == 204
    }

    expect ann.get("{next}/options").body == listed.body
  })
}

test "an option isn't deleted while another is being made to exclude it" {
  with_server(() => {
    ann = add_user("ann").client
    (_, build) = set_up(ann, lighthouse.bare())
    expect ann.put("{build}/options/captions", captions).status() == 204
    statuses = tasks.map_index(2, i => {
      reply = if i == 0 {
        ann.put("{build}/options/zoom", zoom)
      } else {
        ann.delete("{build}/options/captions")
      }

      reply.status()
    })

    expect statuses == [204, 409] or statuses == [400, 204]
  })
}

// ## Editing

const bare_auto_aim: Str = `{"replaces":["aim"],"introduces":{}}`
const bare_one_hand: Str = `{"replaces":["grip"],"introduces":{}}`

fn needs_both_options(client: TestClient, build: Str) -> Reply {
  check_player(client, build, `{"hearing":2}`)
}

test "an edit has to give excludes if the option names any" {
  with_server(() => {
    pia = add_user("pia").client
    (_, build) = set_up(pia, harbor)
    (path, before) = ("{build}/options/one-hand", records_of(pia, build))
    expect is_refused(pia.put(path, bare_one_hand), "excludes")
    expect is_refused(pia.put(path, with_field(bare_one_hand, `"excludes":null`)), "excludes")
    expect records_of(pia, build) == before
    expect needs_both_options(pia, build).text_at("first_blocking_scene.scene") == "dock"

    expect pia.put(path, with_field(bare_one_hand, `"excludes":[]`)).status() == 204
    found = needs_both_options(pia, build)
    expect found.text_at("verdict") == "can_finish"
    expect found.json_at("settings") == `["auto-aim","one-hand"]`
  })
}

test "an edit has to give only_in if the option has one" {
  with_server(() => {
    pia = add_user("pia").client
    (_, build) = set_up(pia, harbor)
    (path, before) = ("{build}/options/auto-aim", records_of(pia, build))
    expect is_refused(pia.put(path, bare_auto_aim), "only_in") and records_of(pia, build) == before
    expect needs_both_options(pia, build).text_at("first_blocking_scene.scene") == "dock"

    for body in [with_field(bare_auto_aim, `"only_in":null`), bare_auto_aim] {
      expect pia.put(path, body).status() == 204
      expect pia.get("{build}/options").json_at("auto-aim")
        == with_field(bare_auto_aim, `"excludes":[]`)
      expect needs_both_options(pia, build).text_at("first_blocking_scene.scene") == "dock"
    }
  })
}

test "a field that an edit lacks is refused before a misspelling, and excludes is never null" {
  with_server(() => {
    pia = add_user("pia").client
    (_, build) = set_up(pia, cove)
    (path, before) = ("{build}/options/captions", records_of(pia, build))
    misspelled = `{"replaces":["heering"],"introduces":{}}`
    expect is_refused(pia.put(path, misspelled), "only_in")
    expect is_refused(pia.put(path, with_field(misspelled, `"only_in":null`)), "replaces.heering")

    null_excludes = with_field(does_nothing, `"excludes":null`)
    expect is_refused(pia.put("{build}/options/signs", null_excludes), "excludes")
    expect records_of(pia, build) == before
  })
}

// Every body whose fields each have one of these values, where none leaves the field out.
fn bodies_of(fields: [(Text, List<Text?>)]) -> List<Map<Text, Text>> {
  var bodies: List<Map<Text, Text>> = [Map()]
  for (field, values) in fields {
    bodies = bodies.flat_map(body => values.map(value => {
      var longer = copy body
      if value is some(given) { longer[field] = given }
      longer
    }))
  }

  bodies
}

fn object_of(fields: Map<Text, Text>) -> Text {
  "\{" + fields.map((field, value) => "{json.quote(field)}:{value}").join(",") + "}"
}

// The option's fields as they're read back, each as JSON.
fn fields_of(client: TestClient, build: Str, option: Str) -> Map<Text, Text> {
  listed = json.decode<Map<Text, json.RawJson>>(client.get("{build}/options").json_at(option))
  var fields: Map<Text, Text> = Map.of_pairs([("only_in", "null")])
  for field, value in listed { fields[field] = value.text() }
  fields
}

test "whatever an edit leaves out, it changes just the fields that it gives, or is refused" {
  set_time_limit(120s)
  with_server(() => {
    pia = add_user("pia").client
    (_, build) = set_up(pia, harbor)
    path = "{build}/options/assist"
    recorded = bodies_of([
      ("replaces", [`["aim"]`]),
      ("introduces", [`{"hearing":1}`]),
      ("excludes", [none, `["one-hand"]`]),
      ("only_in", [none, "[]", `["dock"]`]),
    ])
    edits = bodies_of([
      ("replaces", [none, `["grip"]`]),
      ("introduces", [none, `{}`]),
      ("excludes", [none, "[]", `["auto-aim"]`]),
      ("only_in", [none, "null", "[]", `["bell"]`]),
    ])

    first = recorded[each(0..6)]
    expect pia.put(path, object_of(first)).status() == 204
    before = fields_of(pia, build, "assist")
    for sent in edits {
      reply = pia.put(path, object_of(sent))
      var expected = copy before
      if reply.status() == 204 {
        for field, value in sent { expected[field] = value }
      }

      expect fields_of(pia, build, "assist") == expected
      match first.keys().first_where(field => not sent.has(field)) {
        some(missing) => expect is_refused(reply, missing)
        none => {
          expect reply.status() == 204
          expect pia.delete(path).status() == 204
            and pia.put(path, object_of(first)).status() == 204
        }
      }
    }
  })
}

test "an exclusion that's being added isn't lost to an edit that leaves it out" {
  with_server(() => {
    pia = add_user("pia").client
    (_, build) = set_up(pia, harbor)
    path = "{build}/options/one-hand"
    expect pia.put(path, one_hand.replace(`["auto-aim"]`, "[]")).status() == 204

    adder = each(0..2)
    statuses = tasks.map_index(
      2,
      i => pia.put(path, if i == adder { one_hand } else { bare_one_hand }).status(),
    )
    expect statuses[adder] == 204 and statuses[1 - adder] is 204 | 400
    expect pia.get("{build}/options").json_at("one-hand") == one_hand
  })
}
