// The routes for games.
import json { Json }
import sql { Row }
import server/db { Tx }
import server/http { Created, SignedIn }
import server/row
import server/row_ids { Id }
import server/verbs { Verbs }
import ./access { Games }

pub fn add_routes(edit router: http.Router<Text>) { router.change("POST /games", add_game) }

type Title = Text where 1 <= it.char_count() <= 200

data NewGame is Json { title: Title }
data Game is Json, Row { id: Id<Games>, title: Text }

fn add_game(user: SignedIn<Text>, edit tx: Tx, new: NewGame) -> Created<Game> {
  place = access.new_game(edit tx, user)
  Created(
    row.required(
      tx.execute_one<Game>("insert into {place} (title) values ({new.title}) returning *")
    )
  )
}
