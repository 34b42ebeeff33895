// The routes for games and their members.
import error
import json { Json }
import sql { Row }
import server/db { Page, Tx }
import server/http { Created, SignedIn }
import server/owned
import server/row
import server/row_ids { Id }
import server/verbs { Verbs }
import ./access { GameRole, Games, Member }

pub fn add_routes(edit router: http.Router<Text>) {
  router.change("POST /games", add_game)
  router.query("GET /games", list_games)
  router.change("DELETE /games/:game", delete_game)
  router.query("GET /games/:game/members", list_members)
  router.change("PUT /games/:game/members/:account", set_member)
  router.change("DELETE /games/:game/members/:account", remove_member)
}

type Paging = owned.Wanted<100>

type Title = Text where 1 <= it.char_count() <= 200

data NewGame is Json { title: Title }
data Game is Json, Row { id: Id<Games>, title: Text }

fn add_game(user: SignedIn<Text>, edit tx: Tx, new: NewGame) -> Created<Game> {
  place = access.new_game(edit tx, user)
  Created(
    row.required(
      tx.execute_one<Game>("insert into {place} (title) values ({new.title}) returning *")
    )
  )
}

fn list_games(user: SignedIn<Text>, edit tx: Tx, paging: Paging) -> Page<Game> {
  tx.page<Game>(access.games_of(user), "title, id", paging.page())
}

// All that's recorded about the game goes with its row.
fn delete_game(member: Member, edit tx: Tx) {
  tx.must_change("delete from {access.editable_game(member)}")
  tx.execute("delete from {access.editable_seats(member)}")
}

data Seat is Json, Row { account: Int, role: GameRole }

fn list_members(member: Member, edit tx: Tx, paging: Paging) -> Page<Seat> {
  seats: sql.Rows<Seat> = "select who::bigint as account, role from {access.seats(member)}"
  tx.page<Seat>(seats, "account", paging.page())
}

data NewRole is Json { role: GameRole }

fn set_member(member: Member, edit tx: Tx, account: Int, new: NewRole) {
  seats = access.editable_seats(member)
  who = someone_else(member, account)
  if not access.account_exists(edit tx, member, account) {
    fail error.not_found("there's no such account")
  }

  tx.execute("""
    insert into {seats} (who, role) values ({who}, {new.role})
    on conflict (tenant, who) do update set role = excluded.role
    """)
}

fn remove_member(member: Member, edit tx: Tx, account: Int) {
  seats = access.editable_seats(member)
  tx.must_change("delete from {seats} where who = {someone_else(member, account)}")
}

// Since no producer can change their own seat, a game always has one.
fn someone_else(member: Member, account: Int) -> Text {
  who = "{account}"
  if who == member.account {
    fail error.conflict("ask another producer to change your seat", code: "own_seat")
  }

  who
}
