// Producers keep profiles of the players that a game is meant for. They may describe real people's
// disabilities, so no other role sees them.
import error
import json { Json }
import sql { Row }
import server/db { Tx }
import server/http
import server/verbs { Verbs }
import ./abilities
import ./access { Member }
import ./game { Levels, Player }
import ./names { Name }

pub fn add_routes(edit router: http.Router<Text>) {
  router.query("GET /games/:game/profiles", list_profiles)
  router.change("PUT /games/:game/profiles/:profile", set_profile)
  router.change("DELETE /games/:game/profiles/:profile", delete_profile)
}

const max_profiles = 500

data Stored is Row { name: Text, abilities: json.AsText<Levels> }

// Returns the game's profiles in order of name, whatever the database's collation.
pub fn of_game(edit tx: Tx, member: Member) -> Map<Text, Player> {
  rows = tx.all<Stored>("""
    select name, abilities from {access.profiles(member)} order by name collate "C"
    """)
  Map.of(rows, row => (row.name, Player { abilities: row.abilities.value }))
}

fn list_profiles(member: Member, edit tx: Tx) -> Map<Text, Player> { of_game(edit tx, member) }

fn set_profile(member: Member, edit tx: Tx, profile: Name, player: Player) {
  profiles = access.profiles(member)
  others = tx.all<Text>("select name from {profiles} where name <> {profile}")
  if others.size >= max_profiles {
    fail error.conflict("a game may have at most {max_profiles} profiles", code: "too_many")
  }

  abilities.must_be_known(edit tx, member, "abilities", player.abilities.keys())
  tx.execute("""
    insert into {profiles} (name, abilities) values ({profile}, {json.AsText(player.abilities)})
    on conflict (game_id, name) do update set abilities = excluded.abilities
    """)
}

fn delete_profile(member: Member, edit tx: Tx, profile: Name) {
  tx.must_change("delete from {access.profiles(member)} where name = {profile}")
}
