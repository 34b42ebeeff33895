// The routes of the four answers about a build: a check, a work list, the report and the roadmap.
// Each reads the records as they were at one moment, and gives its connection back before it starts
// to search.
import error
import server/db { Tx }
import server/http
import server/verbs { Verbs }
import ./abilities
import ./access { Member }
import ./builds
import ./finding { Finding }
import ./game { Build, Option, Player, Scene }
import ./layout
import ./names { Name }
import ./options
import ./playtests
import ./profiles
import ./report { Report }
import ./roadmap { Roadmap }
import ./work { WorkList }

pub fn add_routes(edit router: http.Router<Text>) {
  // Rival options can make a search long. It then gives way to other requests, and ends at the
  // server's time limit with an error, and never with a guess.
  router.with(http.Options { slow: :cut }, searches => {
    searches.read("POST /games/:game/builds/:build/check", check_player)
    searches.read("GET /games/:game/builds/:build/check/:profile", check_profile)
    searches.read("POST /games/:game/builds/:build/work", work_for_player)
    searches.read("GET /games/:game/builds/:build/work/:profile", work_for_profile)
    searches.read("GET /games/:game/builds/:build/report", show_report)
    searches.read("GET /games/:game/builds/:build/roadmap", show_roadmap)
  })
}

data Records { scenes: List<Scene>, options: List<Option> }

// Makes the records into a Build, and asks the question of it. `read_records` can't return a Build,
// since making one matches every demand with every option. That's too long to hold a connection or
// a core for, so it belongs in `compute`, with the search.
fn Records.answer<R: Copy + Owned>(
  self,
  request: http.Request,
  question: pure fn(Build) -> R,
) -> R {
  request.compute(() => question(Build(@scenes, @options)))
}

fn read_records(edit tx: Tx, member: Member, build: Str) -> Records {
  placed = builds.layout_of(edit tx, member, build)
  Records {
    scenes: layout.join(placed, playtests.tested_demands(edit tx, member, build)),
    options: options.of_build(edit tx, member, build),
  }
}

// What the player says of themselves isn't saved.
fn records_for(member: Member, build: Str, player: Player) -> Records {
  db.snapshot(tx => {
    abilities.must_be_known(edit tx, member, "abilities", player.abilities.keys())
    read_records(edit tx, member, build)
  })
}

fn profiles_and_records(member: Member, build: Str) -> (Map<Text, Player>, Records) {
  db.snapshot(tx => (profiles.of_game(edit tx, member), read_records(edit tx, member, build)))
}

fn profile_and_records(member: Member, build: Str, profile: Str) -> (Player, Records) {
  (players, records) = profiles_and_records(member, build)
  player = players.get(profile) else fail error.not_found("there's no such profile")
  (player, records)
}

fn check_player(member: Member, request: http.Request, build: Name, player: Player) -> Finding {
  records = records_for(member, build, player)
  records.answer(request, joined => finding.find(joined, player))
}

fn check_profile(member: Member, request: http.Request, build: Name, profile: Name) -> Finding {
  (player, records) = profile_and_records(member, build, profile)
  records.answer(request, joined => finding.find(joined, player))
}

fn work_for_player(member: Member, request: http.Request, build: Name, player: Player) -> WorkList {
  records = records_for(member, build, player)
  records.answer(request, joined => work.list_for(joined, player))
}

fn work_for_profile(member: Member, request: http.Request, build: Name, profile: Name) -> WorkList {
  (player, records) = profile_and_records(member, build, profile)
  records.answer(request, joined => work.list_for(joined, player))
}

data Wanted is http.Query { fixes: Size = 20 }

fn show_report(member: Member, request: http.Request, build: Name, wanted: Wanted) -> Report {
  (players, records) = profiles_and_records(member, build)
  records.answer(request, joined => report.summarize(joined, players, wanted.fixes))
}

type StepCount = Int where 1 <= it <= 20
data Horizon is http.Query { steps: StepCount = 10 }

fn show_roadmap(member: Member, request: http.Request, build: Name, horizon: Horizon) -> Roadmap {
  (players, records) = profiles_and_records(member, build)
  records.answer(request, joined => roadmap.plan(joined, players, horizon.steps))
}
