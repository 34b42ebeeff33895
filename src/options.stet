// Designers record a build's options, each of which replaces some demands with others.
import error
import json { Json }
import sql { Row }
import server/db { Tx }
import server/http
import server/verbs { Verbs }
import ./abilities
import ./access { Member }
import ./builds
import ./carry
import ./game { Levels, Option }
import ./names { Name }

pub fn add_routes(edit router: http.Router<Text>) {
  router.query("GET /games/:game/builds/:build/options", list_options)
  router.change("PUT /games/:game/builds/:build/options/:option", set_option)
  router.change("DELETE /games/:game/builds/:build/options/:option", delete_option)
}

const max_options = 200

// `introduces` has no default, so that an option only counts as undemanding if a designer says so.
data Design is Json {
  replaces: Set<Text>,
  introduces: Levels,
  excludes: Set<Text> = Set(),
  only_in: Set<Text>? = none,
}

fn list_options(member: Member, edit tx: Tx, build: Name) -> Map<Text, Design> {
  builds.must_exist(edit tx, member, build)
  Map.of(of_build(edit tx, member, build), option => {
    Option { name, replaces, introduces, excludes, only_in } = option
    (name, Design { replaces, introduces, excludes, only_in })
  })
}

fn set_option(member: Member, edit tx: Tx, build: Name, option: Name, new: Design) {
  options = access.editable_options(member)
  scenes = Set.of(builds.layout_of(edit tx, member, build).map(scene => scene.name))
  others =
    Set.of(tx.all<Text>("select name from {options} where build = {build} and name <> {option}"))
  if others.size >= max_options {
    fail error.conflict("a build may have at most {max_options} options", code: "too_many")
  }

  abilities.must_be_known(edit tx, member, "replaces", new.replaces.keys())
  abilities.must_be_known(edit tx, member, "introduces", new.introduces.keys())

  // A misspelled exclusion would let two rivals be recommended together.
  if not others.has_all(new.excludes) {
    fail error.with_field(error.bad_request("may only name this build's other options"), "excludes")
  }

  if new.only_in is some(listed) and not scenes.has_all(listed) {
    fail error.with_field(error.bad_request("may only name this build's scenes"), "only_in")
  }

  Design { replaces, introduces, excludes, only_in } = new
  tx.execute("delete from {options} where build = {build} and name = {option}")
  tx.insert(options, Stored {
    build,
    name: option,
    replaces,
    introduces: json.AsText(introduces),
    excludes,
    only_in,
  })
}

// An exclusion is never dropped as a side effect, since the option might be added again.
fn delete_option(member: Member, edit tx: Tx, build: Name, option: Name) {
  options = access.editable_options(member)
  rivals =
    tx.all<Text>("select name from {options} where build = {build} and {option} = any(excludes)")
  if not rivals.is_empty() {
    fail error.conflict("first remove it from the options that exclude it", code: "still_excluded")
  }

  tx.must_change("delete from {options} where build = {build} and name = {option}")
}

// Gives a new build, which has these scenes, its own copy of each of the older one's options.
pub fn carry_over(edit tx: Tx, member: Member, older: Str, build: Str, scenes: Set<Text>) {
  rows = carry.options(of_build(edit tx, member, older), scenes).map(option => {
    Option { name, replaces, introduces, excludes, only_in } = option
    Stored { build, name, replaces, introduces: json.AsText(introduces), excludes, only_in }
  })

  _ = tx.insert_all(access.editable_options(member), rows)
}

data Stored is Row {
  build: Text,
  name: Text,
  replaces: Set<Text>,
  introduces: json.AsText<Levels>,
  excludes: Set<Text>,
  only_in: Set<Text>?,
}

// Returns the build's options in order of name, whatever the database's collation.
pub fn of_build(edit tx: Tx, member: Member, build: Str) -> List<Option> {
  rows = tx.all<Stored>("""
    select * from {access.options(member)}
    where build = {build} order by name collate "C"
    """)
  rows.map(row => {
    Stored { name, replaces, introduces, excludes, only_in, .. } = row
    Option { name, replaces, introduces: introduces.value, excludes, only_in }
  })
}
