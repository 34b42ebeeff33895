// The games that the server's tests begin with, and the one way to set a game up.
import json
import server/scenarios { TestClient }
import ../game { Levels }
import ../layout { Chapter, SceneOutline }
import ./service { add_game, put_ability, put_profile, put_test }

// Names, each with the JSON that's sent for it.
pub type Entries = List<(Text, Text)>

// A game with one build. Options are sent in order, and an exclusion may only name an earlier one.
pub data SampleGame {
  title: Text,
  abilities: List<Text>,
  layout: Text,
  demands: Entries = [],
  options: Entries = [],
  profiles: Entries = [],
}

// The same game, before anyone has recorded a test or an option.
pub fn SampleGame.bare(self) -> SampleGame { SampleGame { ..self, demands: [], options: [] } }

pub fn SampleGame.untested(self) -> SampleGame { SampleGame { ..self, demands: [] } }

// Returns the paths of the new game and of its build 1.0.
pub fn set_up(producer: TestClient, sample: SampleGame) -> (Text, Text) {
  game = add_game(producer, sample.title)
  for name in sample.abilities {
    expect put_ability(producer, game, name, "as in {sample.title}").status() == 204
  }

  build = "{game}/builds/1.0"
  expect producer.put(build, sample.layout).status() == 204
  record_demands(producer, build, sample.demands)
  record_options(producer, build, sample.options)
  for (name, abilities) in sample.profiles {
    expect put_profile(producer, game, name, abilities).status() == 204
  }

  (game, build)
}

pub fn record_demands(client: TestClient, build: Str, entries: Entries) {
  for (scene, demands) in entries {
    expect put_test(client, build, scene, demands).status() == 204
  }
}

pub fn record_options(client: TestClient, build: Str, entries: Entries) {
  for (name, design) in entries {
    expect client.put("{build}/options/{name}", design).status() == 204
  }
}

// ## Builds

pub const one_scene: Str = `{"chapters": [{"name": "shore", "scenes": [{"name": "dock"}]}]}`
pub const from_first: Str = `{"from":"1.0"}`

// Returns a body whose one chapter, the shore, has these scenes in a row.
pub fn in_a_row(scenes: [Text], from: Str? = none) -> Text {
  outlines = scenes.map(name => SceneOutline { name })
  var body = json.object().put("chapters", [Chapter { name: "shore", scenes: outlines }])
  if from is some(older) { body = body.text("from", older) }
  body.finish()
}

// ## Options

pub const does_nothing: Str = `{"replaces":[],"introduces":{}}`
pub const captions: Str = `{"replaces":["hearing"],"introduces":{"reading":2},"excludes":[]}`
pub const one_hand: Str = `{"replaces":["grip"],"introduces":{},"excludes":["auto-aim"]}`

pub const auto_aim: Str =
  `{"replaces":["aim"],"introduces":{},"excludes":["one-hand"],"only_in":["dock","lamp"]}`

pub const zoom: Str =
  `{"replaces":["sight"],"introduces":{},"excludes":["captions"],"only_in":["lamp"]}`

// ## Games

// Only the bell demands anything, and captions work nowhere else.
pub const cove = SampleGame {
  title: "Cove",
  abilities: ["hearing", "reading"],
  layout: in_a_row(["dock", "bell"]),
  demands: [("dock", `{}`), ("bell", `{"hearing":2}`)],
  options: [("captions", `{"replaces":["hearing"],"introduces":{"reading":2},"only_in":["bell"]}`)],
}

// From the dock, either the bell or the cave leads to the lamp. The race is optional, and untested.
pub const lighthouse = SampleGame {
  title: "Lighthouse",
  abilities: ["hearing", "reading", "sight"],
  layout: `
    {"chapters": [
      {"name": "shore", "scenes": [
        {"name": "dock", "next": ["bell", "cave"]},
        {"name": "bell", "next": []},
        {"name": "cave"}]},
      {"name": "bonus", "required": false, "scenes": [{"name": "race"}]},
      {"name": "tower", "scenes": [{"name": "lamp"}]}]}
    `,
  demands: [
    ("dock", `{}`),
    ("bell", `{"hearing":1}`),
    ("cave", `{"hearing":2,"sight":2}`),
    ("lamp", `{"sight":1}`),
  ],
  options: [("captions", captions), ("zoom", zoom)],
}

// Of its four profiles, only bo can finish. The others each need different work.
pub const island = SampleGame {
  title: "Island",
  abilities: ["aim", "grip", "hearing", "reading"],
  layout: `
    {"chapters": [
      {"name": "shore", "scenes": [
        {"name": "dock", "next": ["cliff", "cave"]},
        {"name": "cliff", "next": []},
        {"name": "cave"}]},
      {"name": "tower", "scenes": [{"name": "bell"}, {"name": "stairs"}, {"name": "lamp"}]},
      {"name": "arcade", "required": false, "scenes": [{"name": "darts"}]}]}
    `,
  demands: [
    ("dock", `{"aim":1}`),
    ("cliff", `{"grip":2}`),
    ("cave", `{"hearing":2,"reading":1}`),
    ("bell", `{"hearing":2}`),
    ("stairs", `{"grip":1}`),
    ("lamp", `{"grip":3}`),
    ("darts", `{"aim":3,"hearing":3}`),
  ],
  options: [
    ("captions", captions),
    ("auto-aim", `{"replaces":["aim"],"introduces":{}}`),
    ("one-hand", one_hand),
  ],
  profiles: [
    ("di", `{"reading":2}`),
    ("cy", `{"aim":1,"grip":2,"hearing":1,"reading":1}`),
    ("bo", `{"aim":3,"reading":2}`),
    ("ann", `{}`),
  ],
}

// Two of its options name each other, so one of them is sent twice.
pub const shore = SampleGame {
  title: "Shore",
  abilities: ["aim", "grip", "hearing", "reading"],
  layout: in_a_row(["dock", "bell", "lamp"]),
  demands: [("dock", `{"aim":1}`), ("bell", `{"hearing":2}`), ("lamp", `{"grip":1}`)],
  options: [
    ("captions", captions),
    ("one-hand", does_nothing),
    ("auto-aim", auto_aim),
    ("one-hand", one_hand),
  ],
}

// The dock demands two abilities, whose options are rivals.
pub const harbor = SampleGame {
  title: "Harbor",
  abilities: ["aim", "grip", "hearing"],
  layout: in_a_row(["dock", "bell"]),
  demands: [("dock", `{"aim":1,"grip":1}`), ("bell", `{"hearing":2}`)],
  options: [
    ("auto-aim", `{"replaces":["aim"],"introduces":{},"only_in":["dock"]}`),
    ("one-hand", one_hand),
  ],
  profiles: [("deaf", `{"aim":1,"grip":1}`), ("able", `{"aim":1,"grip":1,"hearing":2}`)],
}

// In the fork, they lack just grip and hearing.
pub const hundred_profiles: List<Text> = List.filled_by(100, n => "many{n.zero_pad(2)}")

// The fork leads to a cliff or an untested cave. Seven scenes follow that each block one profile,
// and then the bell, which blocks a hundred.
pub const fork = make_fork()

fn make_fork() -> SampleGame {
  singles = List.filled_by(7, n => ("s{n}", "a{n}"))
  demanded = singles + [("bell", "hearing"), ("cliff", "grip")]
  abilities = demanded.map(((_, ability)) => ability)
  few = singles.map(
    ((_, ability)) => ("lacks-{ability}", at_level_one(abilities, except: [ability]))
  )
  many = hundred_profiles.map(name => (name, at_level_one(abilities, except: ["grip", "hearing"])))
  SampleGame {
    title: "Fork",
    abilities,
    layout: `
      {"chapters": [
        {"name": "one", "scenes": [
          {"name": "fork", "next": ["cliff", "cave"]},
          {"name": "cliff", "next": []},
          {"name": "cave", "next": []}]},
        {"name": "two", "scenes": [
          {"name": "s0"}, {"name": "s1"}, {"name": "s2"}, {"name": "s3"}, {"name": "s4"},
          {"name": "s5"}, {"name": "s6"}, {"name": "bell"}]}]}
      `,
    demands: [("fork", `{}`)]
      + demanded.map(((scene, ability)) => (scene, at_level_one([ability]))),
    profiles: few + many,
  }
}

fn at_level_one(abilities: [Text], except: [Text] = []) -> Text {
  levels: Levels = Map.of(abilities.filter(each => not except.has(each)), each => (each, 1))
  json.encode(levels)
}
