// The producers' roadmap: whose work list to do first, whose next, and who else each would help.

import bitset { BitSet }
import json { Json }
import ./advice { Verdict }
import ./cost
import ./game { Build, Demand, Player }
import ./shortest
import ./work { Relief }

// `still_blocked` and `still_unknown` go by each profile's verdict after the last step.
pub data Roadmap is Json {
  steps: List<Step>,
  still_blocked: List<Text>,
  still_unknown: List<Text>,
  cut_short: Bool?,
}

pub data Step {
  profile: Text,
  drop: List<Dropped>,
  would_finish: List<Text>,
  would_be_unknown: List<Text>,
}

pub Step is Json { profile as "for" }

pub data Dropped { chapter: Text, scene: Text, ability: Text }

// Each list of profiles is in the order of `players`, which also settles ties.
pub fn plan(build: Build, players: Map<Text, Player>, max_steps: Size) -> Roadmap {
  claim result.steps.size <= max_steps
  claim result.steps.size == max_steps or result.still_blocked.is_empty()
  claim any future: Future { is_roadmap(result, future, build, players) }

  var eased = copy build, steps = List<Step>(), is_cut_short = false
  var prospects = players.values().map(player => prospect_of(build, player, :blocked))
  spec var builds: List<Build> = [build]
  while steps.size < max_steps {
    invariant are_steps(steps, builds, is_cut_short, players) and steps.size <= max_steps
    invariant identical(builds[0], build) and identical(builds[steps.size], eased)
    invariant are_true(prospects, eased, players.values())

    next = easiest(eased, players.values(), prospects) else break
    if next.is_cut_short { is_cut_short = true }

    steps.push(take_step(next, eased, players, edit prospects))
    eased = next.relief.eased
    spec builds = builds + [eased]
  }

  still_blocked = names_where(players, n => prospects[n].verdict is :blocked)
  still_unknown = names_where(players, n => prospects[n].verdict is :unknown)
  roadmap = Roadmap { steps, still_blocked, still_unknown, cut_short: advice.mark(is_cut_short) }
  prove is_roadmap(roadmap, Future { builds }, build, players)
  roadmap
}

// Brings the prospects up to date with the step, and credits it with those that change.
fn take_step(
  next: Choice,
  build: Build,
  players: Map<Text, Player>,
  edit prospects: List<Prospect>,
) -> Step {
  proved require are_true(prospects, build, players.values())
    and next.is_easiest(build, players.values())
  claim are_true(prospects, next.relief.eased, players.values())
  claim is_step(result, build, next.relief.eased, next.is_cut_short, players)

  (relief, people) = (next.relief, players.values())
  before = prospects.map(prospect => prospect.verdict)
  prove every player in people {
    is_no_worse(advice.true_verdict(relief.eased, player), advice.true_verdict(build, player))
  } by {
    dropping_does_no_harm(relief.eased, relief.dropped, build, player)
  }

  prospects = List.filled_by(people.size, n => prospect_of(relief.eased, people[n], before[n]))
  step = Step {
    profile: players.keys()[next.profile],
    drop: relief.dropped.map(demand => name_of(demand, build)),
    would_finish: names_where(players, n => becomes(:can_finish, before[n], prospects[n].verdict)),
    would_be_unknown: names_where(players, n => becomes(:unknown, before[n], prospects[n].verdict)),
  }

  prove is_credited(step, build, relief.eased, players)
  prove is_named(step, next, build, players)
  step
}

fn name_of(demand: Demand, build: Build) -> Dropped {
  scene = build.scenes[demand.at]
  Dropped { chapter: scene.chapter, scene: scene.name, ability: demand.ability }
}

fn names_where(players: Map<Text, Player>, is_wanted: pure fn(Size) -> Bool) -> List<Text> {
  claim every name: Text {
    result.has(name) == any n, entry in players.entry_list() { entry.key == name and is_wanted(n) }
  }

  names = players.keys()
  var wanted = List<Text>()
  for number, name in names {
    if is_wanted(number) { wanted.push(name) }
  }

  wanted
}

// A player's verdict, and a length that their work list can't be under.
data Prospect { verdict: Verdict, fewest_drops: Size }

fn becomes(verdict: Verdict, before: Verdict, after: Verdict) -> Bool {
  before != verdict and after == verdict
}

// Dropping demands never makes a verdict worse than it was `before`. A search is too slow to make
// for each player at each step, so it's only made if the verdict could have got better.
fn prospect_of(build: Build, player: Player, before: Verdict) -> Prospect {
  proved require is_no_worse(advice.true_verdict(build, player), before)
  claim result.is_true(build, player)

  proof work.nothing_to_drop(build, player)
  if before is :can_finish { return Prospect { verdict: before, fewest_drops: 0 } }

  least = cost.at_least(build, player)
  is_stuck = least.drops > 0 or (before is :unknown and least.unknowns > 0)
  verdict = if is_stuck { before } else { advice.verdict_for(build, player) }
  Prospect { verdict, fewest_drops: least.drops }
}

// It's cut short if any of the lists that were compared is.
data Choice { profile: Size, relief: Relief, is_cut_short: Bool }

// Returns the first of the blocked players whose list is shortest, or none if nobody is blocked.
fn easiest(build: Build, players: [Player], prospects: [Prospect]) -> Choice? {
  proved require are_true(prospects, build, players)
  claim match result {
    some(choice) => choice.is_easiest(build, players)
    none => every prospect in prospects { prospect.verdict is not :blocked }
  }

  var hopefuls = List<(Size, Size)>()
  for number, prospect in prospects {
    invariant every hopeful in hopefuls {
      hopeful.1 < number
        and prospects[hopeful.1].verdict is :blocked
        and hopeful.0 == prospects[hopeful.1].fewest_drops
    }

    invariant every n in 0..number {
      prospects[n].verdict is not :blocked or any hopeful in hopefuls { hopeful.1 == n }
    }

    if prospect.verdict is :blocked { hopefuls.push((prospect.fewest_drops, number)) }
  }

  // The likeliest goes first, so that few other lists have to be made.
  hopefuls.sort()
  (_, first) = try hopefuls.first()
  var profile = first, best = work.relief_for(build, players[first])
  var is_cut_short = best.is_cut_short
  for k in 1..hopefuls.size {
    invariant profile < players.size and prospects[profile].verdict is :blocked
    invariant best.is_right(build, players[profile]) and (is_cut_short or not best.is_cut_short)
    invariant is_cut_short or every j in 0..k {
      comes_after(hopefuls[j].1, best.dropped.size, profile, build, players)
    }

    (fewest_drops, number) = hopefuls[k]
    too_long = best.dropped.size + if number < profile { 1 } else { 0 }
    if fewest_drops >= too_long or shortest.needs_at_least(too_long, build, players[number]) {
      continue
    }

    relief = work.relief_for(build, players[number])
    if relief.is_cut_short { is_cut_short = true }
    if relief.dropped.size < too_long {
      profile = number
      best = relief
    }
  }

  Choice { profile, relief: best, is_cut_short }
}

// ## The rules

// The build as it is today, and then as it would be after each step.
spec data Future { builds: List<Build> }

spec fn is_roadmap(
  roadmap: Roadmap,
  future: Future,
  build: Build,
  players: Map<Text, Player>,
) -> Bool {
  are_steps(roadmap.steps, future.builds, roadmap.cut_short == some(true), players)
    and identical(future.builds[0], build)
    and are_just(roadmap.still_blocked, :blocked, future.builds[roadmap.steps.size], players)
    and are_just(roadmap.still_unknown, :unknown, future.builds[roadmap.steps.size], players)
    and others_finish(
      roadmap.still_blocked + roadmap.still_unknown,
      future.builds[roadmap.steps.size],
      players,
    )
}

// A producer takes silence for good news, so everyone who isn't `named` has to be able to finish.
spec fn others_finish(named: [Text], build: Build, players: Map<Text, Player>) -> Bool {
  every entry in players.entry_list() {
    named.has(entry.key) or advice.true_verdict(build, entry.value) is :can_finish
  }
}

// Each step leads from one of the builds to the next.
spec fn are_steps(
  steps: [Step],
  builds: [Build],
  is_cut_short: Bool,
  players: Map<Text, Player>,
) -> Bool {
  builds.size == steps.size + 1 and every k, step in steps {
    is_step(step, builds[k], builds[k + 1], false, players)
      or (is_cut_short and is_step(step, builds[k], builds[k + 1], true, players))
  }
}

spec fn is_step(
  step: Step,
  before: Build,
  after: Build,
  is_cut_short: Bool,
  players: Map<Text, Player>,
) -> Bool {
  opaque

  is_credited(step, before, after, players) and any choice: Choice {
    is_named(step, choice, before, players)
      and choice.is_easiest(before, players.values())
      and choice.is_cut_short == is_cut_short
      and identical(choice.relief.eased, after)
  }
}

// Each profile whose verdict changes is listed under its new one, and no other is listed.
spec fn is_credited(step: Step, before: Build, after: Build, players: Map<Text, Player>) -> Bool {
  every name: Text {
    if players.get(name) is some(player) {
      (was, now) = (advice.true_verdict(before, player), advice.true_verdict(after, player))
      step.would_finish.has(name) == (now != was and now is :can_finish)
        and step.would_be_unknown.has(name) == (now != was and now is not :can_finish)
        and (not step.would_be_unknown.has(name) or (was is :blocked and now is :unknown))
    } else {
      not step.would_finish.has(name) and not step.would_be_unknown.has(name)
    }
  }
}

// The names are those of all the profiles with this verdict, and no others.
spec fn are_just(
  names: [Text],
  verdict: Verdict,
  build: Build,
  players: Map<Text, Player>,
) -> Bool {
  every name: Text {
    names.has(name)
      == (players.get(name) is some(player) and advice.true_verdict(build, player) == verdict)
  }
}

spec fn is_named(step: Step, choice: Choice, build: Build, players: Map<Text, Player>) -> Bool {
  players.keys().get(choice.profile) == some(step.profile)
    and step.drop.size == choice.relief.dropped.size
    and every k, demand in choice.relief.dropped {
      demand.at < build.scenes.size
        and step.drop[k].chapter == build.scenes[demand.at].chapter
        and step.drop[k].scene == build.scenes[demand.at].name
        and step.drop[k].ability == demand.ability
    }
}

// It's a blocked player's work list. Unless it's cut short, no other blocked player could do with
// a shorter one, and no earlier player with one as short.
spec fn Choice.is_easiest(self, build: Build, players: [Player]) -> Bool {
  @profile < players.size
    and advice.true_verdict(build, players[@profile]) is :blocked
    and @relief.is_right(build, players[@profile])
    and (@is_cut_short or every n, player in players {
      advice.true_verdict(build, player) is not :blocked
        or comes_after(n, @relief.dropped.size, @profile, build, players)
    })
    and (@is_cut_short or not @relief.is_cut_short)
}

spec fn comes_after(n: Size, length: Int, chosen: Size, build: Build, players: [Player]) -> Bool {
  n < players.size
    and cost.is_unbeaten(if n < chosen { length + 1 } else { length }, 0, build, players[n])
}

// ## Why the prospects are right

spec fn Prospect.is_true(self, build: Build, player: Player) -> Bool {
  @verdict == advice.true_verdict(build, player)
    and cost.is_unbeaten(@fewest_drops, 0, build, player)
}

spec fn are_true(prospects: [Prospect], build: Build, players: [Player]) -> Bool {
  prospects.size == players.size
    and every n, player in players { prospects[n].is_true(build, player) }
}

spec fn is_no_worse(now: Verdict, was: Verdict) -> Bool {
  now == was or now is :can_finish or was is :blocked
}

proof fn dropping_does_no_harm(eased: Build, dropped: [Demand], build: Build, player: Player) {
  require eased.is_eased(build, dropped)
  claim is_no_worse(advice.true_verdict(eased, player), advice.true_verdict(build, player))

  work.same_ways(eased, dropped, build, player)
  work.nothing_to_drop(build, player)
  prove every settings: BitSet {
    every route: List<Size> {
      if advice.gets_through(build, player, settings, route) {
        advice.gets_through(eased, player, settings, route)
      }
    }
  }
}
