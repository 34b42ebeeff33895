// The producers' roadmap: whose work list to do first, whose next, and who else each would help.

import json { Json }
import ./advice { Verdict }
import ./cost
import ./game { Build, Demand, Player }
import ./shortest
import ./work { Relief }

pub data Roadmap is Json { steps: List<Step>, still_blocked: List<Text>, cut_short: Bool? }

pub data Step {
  profile: Text,
  drop: List<Dropped>,
  would_finish: List<Text>,
  would_be_unknown: List<Text>,
}

pub Step is Json { profile as "for" }

pub data Dropped { chapter: Text, scene: Text, ability: Text }

// Each list of profiles is in the order of `players`, which also settles ties.
pub fn plan(build: Build, players: Map<Text, Player>, max_steps: Size) -> Roadmap {
  (names, people) = (players.keys(), players.values())
  var eased = copy build, steps = List<Step>(), is_cut_short = false
  var standings = people.map(player => standing_of(build, player, :blocked))
  while steps.size < max_steps {
    next = easiest(eased, people, standings) else break
    if next.is_cut_short { is_cut_short = true }

    eased = next.relief.eased
    after = List.filled_by(people.size, n => standing_of(eased, people[n], standings[n].verdict))
    steps.push(Step {
      profile: names[next.profile],
      drop: next.relief.dropped.map(demand => name_of(demand, build)),
      would_finish: names_where(names, n => becomes(:can_finish, standings[n], after[n])),
      would_be_unknown: names_where(names, n => becomes(:unknown, standings[n], after[n])),
    })

    standings = after
  }

  Roadmap {
    steps,
    still_blocked: names_where(names, n => standings[n].verdict is :blocked),
    cut_short: advice.mark(is_cut_short),
  }
}

fn name_of(demand: Demand, build: Build) -> Dropped {
  scene = build.scenes[demand.at]
  Dropped { chapter: scene.chapter, scene: scene.name, ability: demand.ability }
}

fn names_where(names: [Text], is_wanted: pure fn(Size) -> Bool) -> List<Text> {
  var wanted = List<Text>()
  for number, name in names {
    if is_wanted(number) { wanted.push(name) }
  }

  wanted
}

// A player's verdict, and a length that their work list can't be under.
data Standing { verdict: Verdict, fewest_drops: Size }

fn becomes(verdict: Verdict, before: Standing, after: Standing) -> Bool {
  before.verdict != verdict and after.verdict == verdict
}

// Dropping demands never makes a verdict worse than it was `before`. A search is too slow to make
// for each player at each step, so it's only made if the verdict could have got better.
fn standing_of(build: Build, player: Player, before: Verdict) -> Standing {
  if before is :can_finish { return Standing { verdict: before, fewest_drops: 0 } }

  least = cost.at_least(build, player)
  is_stuck = least.drops > 0 or (before is :unknown and least.unknowns > 0)
  verdict = if is_stuck { before } else { advice.verdict_for(build, player) }
  Standing { verdict, fewest_drops: least.drops }
}

// It's cut short if any of the lists that were compared is.
data Choice { profile: Size, relief: Relief, is_cut_short: Bool }

// Returns the first of the blocked players whose list is shortest, or none if nobody is blocked.
fn easiest(build: Build, players: [Player], standings: [Standing]) -> Choice? {
  var hopefuls = List<(Size, Size)>()
  for number, standing in standings {
    if standing.verdict is :blocked { hopefuls.push((standing.fewest_drops, number)) }
  }

  // The likeliest goes first, so that few other lists have to be made.
  hopefuls.sort()
  (_, first) = try hopefuls.first()
  var profile = first, best = work.relief_for(build, players[first])
  var is_cut_short = best.is_cut_short
  for (fewest_drops, number) in hopefuls[1..] {
    too_long = best.dropped.size + if number < profile { 1 } else { 0 }
    if fewest_drops >= too_long or shortest.needs_at_least(too_long, build, players[number]) {
      continue
    }

    relief = work.relief_for(build, players[number])
    if relief.is_cut_short { is_cut_short = true }
    if relief.dropped.size < too_long {
      profile = number
      best = relief
    }
  }

  Choice { profile, relief: best, is_cut_short }
}
