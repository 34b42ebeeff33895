// The routes that ask about a build. Each reads the records as they were at one moment, and gives
// its connection back before it starts to search.
import error
import server/db { Tx }
import server/http
import server/verbs { Verbs }
import ./abilities
import ./access { Member }
import ./builds
import ./finding { Finding }
import ./game { Build, Option, Player, Scene }
import ./layout
import ./names { Name }
import ./options
import ./overview { Overview }
import ./playtests
import ./profiles

pub fn add_routes(edit router: http.Router<Text>) {
  // Rival options can make a search long. It then gives way to other requests, and ends at the
  // server's time limit with an error, and never with a guess.
  router.with(http.Options { slow: :cut }, searches => {
    searches.read("POST /games/:game/builds/:build/check", check_player)
    searches.read("GET /games/:game/builds/:build/check/:profile", check_profile)
    searches.read("GET /games/:game/builds/:build/report", report)
  })
}

data Records { scenes: List<Scene>, options: List<Option> }

fn read_records(edit tx: Tx, member: Member, build: Str) -> Records {
  placed = builds.layout_of(edit tx, member, build)
  tested = playtests.of_build(edit tx, member, build).entry_list()
  Records {
    scenes: layout.join(placed, Map.of(tested, test => (test.key, test.value.demands))),
    options: options.of_build(edit tx, member, build),
  }
}

// What the player says of themselves isn't saved.
fn check_player(member: Member, request: http.Request, build: Name, player: Player) -> Finding {
  records = db.snapshot(tx => {
    abilities.must_be_known(edit tx, member, "abilities", player.abilities.keys())
    read_records(edit tx, member, build)
  })

  request.compute(() => finding.find(Build(records.scenes, records.options), player))
}

fn check_profile(member: Member, request: http.Request, build: Name, profile: Name) -> Finding {
  (players, records) = db.snapshot(tx => {
    (profiles.of_game(edit tx, member), read_records(edit tx, member, build))
  })

  player = players.get(profile) else fail error.not_found("there's no such profile")
  request.compute(() => finding.find(Build(records.scenes, records.options), player))
}

data Wanted is http.Query { fixes: Size = 20 }

fn report(member: Member, request: http.Request, build: Name, wanted: Wanted) -> Overview {
  (players, records) = db.snapshot(tx => {
    (profiles.of_game(edit tx, member), read_records(edit tx, member, build))
  })

  request.compute(
    () => overview.overview(Build(records.scenes, records.options), players, wanted.fixes)
  )
}
