import error

fn read(chapters: Str) -> List<Placed> { place(json.decode<List<Chapter>>(chapters)) }

fn fault_in(chapters: Str) -> Text {
  given = json.decode<List<Chapter>>(chapters)
  _ = place(given) catch e { return error.field_of(e) }
  "nothing"
}

fn one_chapter(scenes: Str) -> Text { `[{"name":"one","scenes":` + scenes + "}]" }

test "required chapters are chained, and the others are left off the way" {
  placed = read(`
    [
    {"name":"tutorial","required":false,"scenes":[{"name":"lesson"}]},
    {"name":"one","scenes":[{"name":"dock","next":["cave","bell"]},{"name":"cave","next":[]},{"name":"bell"}]},
    {"name":"bonus","required":false,"scenes":[{"name":"race"}]},
    {"name":"two","scenes":[{"name":"stairs"},{"name":"lamp"}]}
    ]
    `)
  scenes = join(placed, Map.of_pairs([("cave", Levels())]))
  expect scenes.map(scene => scene.name)
    == ["dock", "cave", "bell", "stairs", "lamp", "lesson", "race"]
  expect scenes.map(scene => scene.next) == [[1, 2], [3], [3], [4], [7], [7], [7]]
  expect scenes.filter(scene => scene.demands is not none).map(scene => scene.name) == ["cave"]
}

test "a game with nothing to play is refused, since anyone could finish it" {
  expect fault_in("[]") == "chapters"
  expect fault_in(`[{"name":"one","required":false,"scenes":[{"name":"a"}]}]`) == "chapters"
  expect fault_in(one_chapter("[]")) == "chapters[0].scenes"
}

test "a link has to lead onward within its chapter" {
  expect fault_in(one_chapter(`[{"name":"a","next":["a"]}]`)) == "chapters[0].scenes[0].next"
  expect fault_in(one_chapter(`[{"name":"a"},{"name":"b","next":["a"]}]`))
    == "chapters[0].scenes[1].next"
  expect fault_in(
    `[{"name":"one","scenes":[{"name":"a","next":["b"]}]},{"name":"two","scenes":[{"name":"b"}]}]`
  ) == "chapters[0].scenes[0].next"
}

test "a scene that nothing leads to is refused" {
  expect fault_in(one_chapter(`[{"name":"a","next":[]},{"name":"b"}]`)) == "chapters[0].scenes[1]"
}

test "a name can't be used twice" {
  expect fault_in(`[{"name":"one","scenes":[{"name":"a"}]},{"name":"two","scenes":[{"name":"a"}]}]`)
    == "chapters[1].scenes[0].name"
  expect fault_in(`[{"name":"one","scenes":[{"name":"a"}]},{"name":"one","scenes":[{"name":"b"}]}]`)
    == "chapters[1].name"
}

test "the limits on scenes and links are exact" {
  scenes = List.filled_by(max_scenes + 1, at => json.object().put("name", "s{at}").finish())
  expect fault_in(one_chapter("[{scenes[1..].join(",")}]")) == "nothing"
  expect fault_in(one_chapter("[{scenes.join(",")}]")) == "chapters"

  links = each(max_links, max_links + 1)
  hub = json.object().put("name", "hub").put("next", List.filled_by(links, at => "s{at}")).finish()
  expect fault_in(one_chapter("[{hub},{scenes[..links].join(",")}]"))
    == if links > max_links { "chapters[0].scenes[0].next" } else { "nothing" }
}
