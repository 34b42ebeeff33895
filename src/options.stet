// Designers record a build's options, each of which replaces some demands with others.
import error
import json { Json }
import sql { Row }
import server/db { Tx }
import server/http
import server/verbs { Verbs }
import ./abilities
import ./access { Member }
import ./builds
import ./carry
import ./game { Levels, Option }
import ./names { Name }
import ./refusal { invalid }

pub fn add_routes(edit router: http.Router<Text>) {
  router.query("GET /games/:game/builds/:build/options", list_options)
  router.change("PUT /games/:game/builds/:build/options/:option", set_option)
  router.change("DELETE /games/:game/builds/:build/options/:option", delete_option)
}

const max_options = 200

// An option as a designer sends it, and as it's listed. `introduces` has no default, so that an
// option only counts as undemanding if a designer says so. The last two are none if they're left
// out, and only `only_in` may be null.
data Design { replaces: Set<Text>, introduces: Levels, excludes: Set<Text>?, only_in: Set<Text>?? }
Design is Json { null_is_none = false }

fn Design.new(option: Option) -> Design {
  Option { name: _, replaces, introduces, excludes, only_in } = option
  Design { replaces, introduces, excludes, only_in: only_in.map(scenes => some(scenes)) }
}

// Returns the option that takes the place of the `recorded` one. Fails with 400 if that would clear
// a field that was left out.
fn Design.in_place_of(self, recorded: Stored?, named: Str) -> Option {
  claim fails
    == (recorded is some(was)
      and ((@excludes is none and was.excludes.size > 0)
        or (@only_in is none and was.only_in is not none)))

  // No exclusion is lost, and no scene gained, through a field that was left out.
  claim if succeeds and recorded is some(was) {
    (@excludes is not none
        or every name: Text { result.excludes.has(name) == was.excludes.has(name) })
      and (@only_in is not none or identical(result.only_in, was.only_in))
  }

  if recorded is some(was) {
    if @excludes is none and not was.excludes.is_empty() {
      fail invalid("excludes", "is needed, or [] to clear it")
    }

    if @only_in is none and was.only_in is not none {
      fail invalid("only_in", "is needed, or null to clear it")
    }
  }

  Option {
    name: named,
    replaces: @replaces,
    introduces: @introduces,
    excludes: @excludes else Set(),
    only_in: @only_in else none,
  }
}

fn list_options(member: Member, edit tx: Tx, build: Name) -> Map<Text, Design> {
  builds.must_exist(edit tx, member, build)
  Map.of(of_build(edit tx, member, build), option => (option.name, Design(option)))
}

fn set_option(member: Member, edit tx: Tx, build: Name, option: Name, sent: Design) {
  options = access.editable_options(member)
  scenes = Set.of(builds.layout_of(edit tx, member, build).map(scene => scene.name))
  others =
    Set.of(tx.all<Text>("select name from {options} where build = {build} and name <> {option}"))
  if others.size >= max_options {
    fail error.conflict("a build may have at most {max_options} options", code: "too_many")
  }

  recorded = tx.one<Stored>("select * from {options} where build = {build} and name = {option}")
  new = sent.in_place_of(recorded, named: option)
  abilities.must_be_known(edit tx, member, "replaces", new.replaces.keys())
  abilities.must_be_known(edit tx, member, "introduces", new.introduces.keys())

  // A misspelled exclusion would let two rivals be recommended together.
  if not others.has_all(new.excludes) {
    fail invalid("excludes", "may only name this build's other options")
  }

  if new.only_in is some(listed) and not scenes.has_all(listed) {
    fail invalid("only_in", "may only name this build's scenes")
  }

  tx.execute("delete from {options} where build = {build} and name = {option}")
  tx.insert(options, Stored(build, new))
}

// An exclusion is never dropped as a side effect, since the option might be added again.
fn delete_option(member: Member, edit tx: Tx, build: Name, option: Name) {
  options = access.editable_options(member)
  rivals =
    tx.all<Text>("select name from {options} where build = {build} and {option} = any(excludes)")
  if not rivals.is_empty() {
    fail error.conflict("first remove it from the options that exclude it", code: "still_excluded")
  }

  tx.must_change("delete from {options} where build = {build} and name = {option}")
}

// Gives a new build, which has these scenes, its own copy of each of the older one's options.
pub fn carry_over(edit tx: Tx, member: Member, older: Str, build: Str, scenes: Set<Text>) {
  copies = carry.options(of_build(edit tx, member, older), scenes)
  _ = tx.insert_all(access.editable_options(member), copies.map(option => Stored(build, option)))
}

data Stored is Row {
  build: Text,
  name: Text,
  replaces: Set<Text>,
  introduces: json.AsText<Levels>,
  excludes: Set<Text>,
  only_in: Set<Text>?,
}

fn Stored.new(build: Str, option: Option) -> Stored {
  Option { name, replaces, introduces, excludes, only_in } = option
  Stored { build, name, replaces, introduces: json.AsText(introduces), excludes, only_in }
}

fn Stored.option(self) -> Option {
  Stored { name, replaces, introduces, excludes, only_in, .. } = self
  Option { name, replaces, introduces: introduces.value, excludes, only_in }
}

// Returns the build's options in order of name, whatever the database's collation.
pub fn of_build(edit tx: Tx, member: Member, build: Str) -> List<Option> {
  rows = tx.all<Stored>("""
    select * from {access.options(member)}
    where build = {build} order by name collate "C"
    """)
  rows.map(row => row.option())
}
