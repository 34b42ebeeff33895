// The producers' report: where each profile stands in a build, and what to fix or test next.

import bitset { BitSet }
import json { Json }
import ./advice { Advice, Verdict }
import ./course { Fix }
import ./gain { Gain }
import ./game { Build, Player }
import ./trial { Trial }

pub data Report is Json {
  profiles: List<Standing>,
  fixes: List<RankedFix>,
  unknown_scenes: List<Untested>,
  cut_short: Bool?,
}

pub data Standing { profile: Text, verdict: Verdict, first_blocking_scene: Text? }

// A profile is in one of the lists at most. `would_be_unknown` has those that are blocked now, and
// would only have untested scenes between them and the end.
pub data RankedFix {
  kind: FixKind,
  scene: Text?,
  ability: Text?,
  would_finish: List<Text>,
  would_be_unknown: List<Text>,
  would_get_further: List<Text>,
}

pub type FixKind = drop_demand | skip_scene | drop_everywhere

// `on_routes` counts the profiles whose best route has this scene.
pub data Untested { scene: Text, on_routes: Int }

// Lists the best `max_fixes` of the fixes that would help any profile, each taken by itself.
pub fn summarize(build: Build, players: Map<Text, Player>, max_fixes: Size) -> Report {
  // Each profile is listed, with the verdict and the blocking scene that a check gives it.
  claim result.profiles.size == players.size and every number, entry in players.entry_list() {
    result.profiles[number].profile == entry.key
      and agrees_with_check(result.profiles[number], build, entry.value)
  }

  // It's marked as cut short if any of their checks is.
  claim result.cut_short == some(true)
    or every entry in players.entry_list() { is_searched_in_full(build, entry.value) }

  // Each listed fix helps someone, and is credited with exactly the profiles that it would help.
  claim every listed in result.fixes {
    any fix: Fix {
      is_named(listed, fix, build)
        and is_credited(listed, fix, build, players)
        and helps_anyone(fix, build, players)
    }
  }

  // A fix that would help is only left out if the list is full.
  claim result.fixes.size <= max_fixes and every fix: Fix {
    if trial.is_offered(fix) and helps_anyone(fix, build, players) {
      result.fixes.size == max_fixes or any listed in result.fixes { is_named(listed, fix, build) }
    }
  }

  names = players.keys()
  var profiles = List<Standing>(), helped = Map<Fix, Helped>()
  var on_routes = List.filled(build.scenes.size + 1, 0), is_cut_short = false
  for number, name in names {
    invariant profiles.size == number and every done in 0..number {
      profiles[done].profile == names[done]
        and agrees_with_check(profiles[done], build, players[names[done]])
    }

    invariant is_cut_short
      or every done in 0..number { is_searched_in_full(build, players[names[done]]) }
    invariant are_tallied(helped, number, build, players)

    var today = Trial(build, players[name])
    route = today.route()
    first_blocking_scene = build.scenes.get(route[route.size - 1]).map(scene => scene.name)
    profiles.push(Standing { profile: name, verdict: today.verdict(), first_blocking_scene })
    for at in route { on_routes[at] += 1 }
    if today.is_cut_short() { is_cut_short = true }

    credit(edit helped, number, today.helpful_fixes())
  }

  var unknown_scenes = List<Untested>()
  for at, scene in build.scenes {
    if scene.demands is none {
      unknown_scenes.push(Untested { scene: scene.name, on_routes: on_routes[at] })
    }
  }

  Report {
    profiles,
    fixes: best_fixes(helped, max_fixes, build, players),
    unknown_scenes: unknown_scenes.sorted_by(untested => -untested.on_routes),
    cut_short: advice.mark(is_cut_short),
  }
}

// ## The rules

spec fn agrees_with_check(standing: Standing, build: Build, player: Player) -> Bool {
  if advice.advise(build, player) returns given {
    stop = advice.stop_of(given.route)
    standing.verdict == given.verdict and match standing.first_blocking_scene {
      some(scene) => stop < build.scenes.size and scene == build.scenes[stop].name
      none => given.verdict is not :blocked
    }
  }
}

// The player's check isn't cut short.
spec fn is_searched_in_full(build: Build, player: Player) -> Bool {
  if advice.advise(build, player) returns given { not given.is_cut_short }
}

spec fn is_named(listed: RankedFix, fix: Fix, build: Build) -> Bool {
  match fix {
    :drop_demand(at, ability) =>
      listed.kind is :drop_demand and is_at(listed, at, build) and listed.ability == some(ability)
    :skip_scenes(at, last) => listed.kind is :skip_scene
      and at == last
      and is_at(listed, at, build)
      and listed.ability is none
    :drop_everywhere(ability) =>
      listed.kind is :drop_everywhere and listed.scene is none and listed.ability == some(ability)
  }
}

spec fn is_at(listed: RankedFix, at: Size, build: Build) -> Bool {
  at < build.scenes.size and listed.scene == some(build.scenes[at].name)
}

spec fn is_credited(listed: RankedFix, fix: Fix, build: Build, players: Map<Text, Player>) -> Bool {
  are_gainers(listed.would_finish, :finishes, fix, build, players)
    and are_gainers(listed.would_be_unknown, :becomes_unknown, fix, build, players)
    and are_gainers(listed.would_get_further, :gets_further, fix, build, players)
}

spec fn are_gainers(
  names: [Text],
  gained: Gain,
  fix: Fix,
  build: Build,
  players: Map<Text, Player>,
) -> Bool {
  every name: Text {
    names.has(name)
      == (players.get(name) is some(player) and gain.gain_of(build, player, fix) == some(gained))
  }
}

spec fn helps_anyone(fix: Fix, build: Build, players: Map<Text, Player>) -> Bool {
  any entry in players.entry_list() { gain.gain_of(build, entry.value, fix) is not none }
}

// ## Crediting and ranking

// The profiles that a fix helps, by their positions.
type Helped { finish: BitSet = BitSet(), unknown: BitSet = BitSet(), further: BitSet = BitSet() }

fn Helped.add(edit self, profile: Size, gained: Gain) {
  match gained {
    :finishes => @finish.add(profile)
    :becomes_unknown => @unknown.add(profile)
    :gets_further => @further.add(profile)
  }
}

spec fn Helped.has(self, profile: Int, gained: Gain) -> Bool {
  match gained {
    :finishes => @finish.has(profile)
    :becomes_unknown => @unknown.has(profile)
    :gets_further => @further.has(profile)
  }
}

spec fn is_helped(helped: Map<Fix, Helped>, fix: Fix, profile: Int, gained: Gain) -> Bool {
  helped.get(fix) is some(who) and who.has(profile, gained)
}

// `helped` has just the fixes that help the first `done` players, and what each does for them.
spec fn are_tallied(
  helped: Map<Fix, Helped>,
  done: Size,
  build: Build,
  players: Map<Text, Player>,
) -> Bool {
  entries = players.entry_list()
  done <= entries.size and every fix: Fix {
    helped.has(fix)
        == (trial.is_offered(fix)
          and any n in 0..done { gain.gain_of(build, entries[n].value, fix) is not none })
      and every n: Int {
        every gained: Gain {
          is_helped(helped, fix, n, gained)
            == (0 <= n < done
              and trial.is_offered(fix)
              and gain.gain_of(build, entries[n].value, fix) == some(gained))
        }
      }
  }
}

fn credit(edit helped: Map<Fix, Helped>, profile: Size, gains: Map<Fix, Gain>) {
  claim every fix: Fix { helped.has(fix) == ((old helped).has(fix) or gains.has(fix)) }
  claim every fix: Fix {
    every n: Int {
      every gained: Gain {
        is_helped(helped, fix, n, gained)
          == (is_helped(old helped, fix, n, gained)
            or (n == profile and gains.get(fix) == some(gained)))
      }
    }
  }

  for helpful, its_gain in gains {
    invariant every fix: Fix {
      every n: Int {
        every gained: Gain {
          is_helped(helped, fix, n, gained)
            == (is_helped(old helped, fix, n, gained)
              or (n == profile and gains.get(fix) == some(gained) and not _rest.has(fix)))
        }
      }
    }

    helped.get_or_insert(helpful, Helped {}).add(profile, its_gain)
  }
}

fn best_fixes(
  helped: Map<Fix, Helped>,
  max_fixes: Size,
  build: Build,
  players: Map<Text, Player>,
) -> List<RankedFix> {
  proved require are_tallied(helped, players.size, build, players)
  claim every listed in result {
    any fix: Fix {
      is_named(listed, fix, build)
        and is_credited(listed, fix, build, players)
        and helps_anyone(fix, build, players)
    }
  }

  claim result.size <= max_fixes and every fix: Fix {
    if helped.has(fix) {
      result.size == max_fixes or any listed in result { is_named(listed, fix, build) }
    }
  }

  names = players.keys()
  ranked = helped.entry_list().sorted_by(entry => (entry.value.rank(), tie_breaker(entry.key)))
  best = ranked.first_items(max_fixes)
  fixes = best.map(entry => describe(entry.key, entry.value, build, names))
  prove every k, entry in best {
    is_named(fixes[k], entry.key, build)
      and is_credited(fixes[k], entry.key, build, players)
      and helps_anyone(entry.key, build, players)
  } by {
    prove helped.get(entry.key) is some(who) and identical(who, entry.value)
    numbers_are_gainers(
      fixes[k].would_finish,
      entry.value.finish,
      :finishes,
      entry.key,
      build,
      players,
    )
    numbers_are_gainers(
      fixes[k].would_be_unknown,
      entry.value.unknown,
      :becomes_unknown,
      entry.key,
      build,
      players,
    )
    numbers_are_gainers(
      fixes[k].would_get_further,
      entry.value.further,
      :gets_further,
      entry.key,
      build,
      players,
    )
  }

  fixes
}

// The better fix has the lower rank. What counts most is how many verdicts it changes.
fn Helped.rank(self) -> (Int, Int, Int) {
  finishers = @finish.count()
  (-(finishers + @unknown.count()), -finishers, -@further.count())
}

// Of fixes that help equally, the smaller goes first, and then the one that's earlier in the game.
fn tie_breaker(fix: Fix) -> (Int, Size, Text) {
  match fix {
    :drop_demand(at, ability) => (0, at, ability)
    :skip_scenes(at, _) => (1, at, "")
    :drop_everywhere(ability) => (2, 0, ability)
  }
}

fn describe(fix: Fix, helped: Helped, build: Build, names: [Text]) -> RankedFix {
  claim if trial.is_offered(fix) { is_named(result, fix, build) }
  claim are_names(result.would_finish, helped.finish, names)
    and are_names(result.would_be_unknown, helped.unknown, names)
    and are_names(result.would_get_further, helped.further, names)

  (kind, scene, ability): (FixKind, Text?, Text?) = match fix {
    :drop_demand(at, dropped) => (:drop_demand, build.scenes[at].name, dropped)
    :skip_scenes(at, _) => (:skip_scene, build.scenes[at].name, none)
    :drop_everywhere(dropped) => (:drop_everywhere, none, dropped)
  }

  RankedFix {
    kind,
    scene,
    ability,
    would_finish: names_of(helped.finish, names),
    would_be_unknown: names_of(helped.unknown, names),
    would_get_further: names_of(helped.further, names),
  }
}

fn names_of(profiles: BitSet, names: [Text]) -> List<Text> {
  claim are_names(result, profiles, names)

  profiles.list().map(number => names[number])
}

spec fn are_names(listed: [Text], profiles: BitSet, names: [Text]) -> Bool {
  every name: Text {
    listed.has(name) == any n, each in names { profiles.has(n) and each == name }
  }
}

proof fn numbers_are_gainers(
  listed: [Text],
  profiles: BitSet,
  gained: Gain,
  fix: Fix,
  build: Build,
  players: Map<Text, Player>,
) {
  require are_names(listed, profiles, players.keys())
  require every n, entry in players.entry_list() {
    profiles.has(n) == (gain.gain_of(build, entry.value, fix) == some(gained))
  }

  claim are_gainers(listed, gained, fix, build, players)
}
