// Each game has a list of abilities, which says what their levels mean. Demands, options and
// profiles may only name these, so that a misspelling is refused and not taken for a new ability.
import error
import json { Json }
import sql { Row }
import server/db { Tx }
import server/http
import server/verbs { Verbs }
import ./access { Member }
import ./names { Name }
import ./refusal { invalid }

pub fn add_routes(edit router: http.Router<Text>) {
  router.query("GET /games/:game/abilities", list_abilities)
  router.change("PUT /games/:game/abilities/:ability", set_ability)
}

const max_abilities = 200

type Description = Text where 1 <= it.char_count() <= 2_000

data Ability is Json { description: Description }
data Stored is Row { name: Text, description: Description }

fn list_abilities(member: Member, edit tx: Tx) -> Map<Text, Ability> {
  rows = tx.all<Stored>("select name, description from {access.abilities(member)} order by name")
  Map.of(rows, row => (row.name, Ability { description: row.description }))
}

fn set_ability(member: Member, edit tx: Tx, ability: Name, new: Ability) {
  abilities = access.editable_abilities(member)
  known = known_names(edit tx, member)
  if not known.has(ability) and known.size >= max_abilities {
    fail error.conflict("a game may have at most {max_abilities} abilities", code: "too_many")
  }

  tx.execute("""
    insert into {abilities} (name, description) values ({ability}, {new.description})
    on conflict (game_id, name) do update set description = excluded.description
    """)
}

// Fails with 400 unless each name that was sent in `field` is one of the game's abilities.
pub fn must_be_known(edit tx: Tx, member: Member, field: Str, given: [Text]) {
  known = known_names(edit tx, member)
  name = given.first_where(each => not known.has(each)) else return
  fail invalid("{field}.{name}", "isn't one of this game's abilities", code: "unknown_ability")
}

fn known_names(edit tx: Tx, member: Member) -> Set<Text> {
  Set.of(tx.all<Text>("select name from {access.abilities(member)}"))
}
