// What it would take to get a player to the end of a game with given settings.

import bitset { BitSet }
import ./advice
import ./game { Build, Demand, Player, follows_links }
import ./menu { is_within }

// How many demands would have to be dropped from a route, and how many untested scenes it has.
pub data Cost { drops: Size, unknowns: Size }

pub fn Cost.is_below(self, other: Cost) -> Bool {
  @drops < other.drops or (@drops == other.drops and @unknowns < other.unknowns)
}

// The route ends with the end of the game.
pub data Crossing { route: List<Size>, cost: Cost }

pub fn cheapest(build: Build, player: Player, settings: BitSet) -> Crossing {
  claim result.fits(build, player, settings) and result.cost.is_floor(build, player, settings)

  onward = costs_onward(build, player, settings)
  proof onward_is_floor(onward, build, player, settings)
  var route: List<Size> = [0], at: Size = 0
  while at < build.scenes.size {
    invariant follows_links(route, build.scenes)
      and route[route.size - 1] == at
      and at <= build.scenes.size
    invariant drops_on(route[..route.size - 1], build, player, settings) + onward[at].drops
      == onward[0].drops
    invariant advice.untested_on(route[..route.size - 1], build) + onward[at].unknowns
      == onward[0].unknowns

    at = best_link(build.scenes[at].next, onward)
    route.push(at)
  }

  Crossing { route, cost: onward[0] }
}

// No settings cost less than all of the suitable options would, if none of them had rivals.
pub fn at_least(build: Build, player: Player) -> Cost {
  claim result.is_least(build, player)

  suitable = build.menu_for(player).suitable
  least = cheapest(build, player, suitable).cost
  proof fewer_options_cost_no_less(least, build, player, suitable)
  proof floor_is_least(least, build, player)
  least
}

// Returns the least cost from each scene to the end. Links only lead onward, so one pass backward
// settles them all.
fn costs_onward(build: Build, player: Player, settings: BitSet) -> List<Cost> {
  claim are_settled(result, 0, build, player, settings)

  var onward = List.filled(build.scenes.size + 1, Cost { drops: 0, unknowns: 0 })
  for at, scene in reverse build.scenes {
    // The later scenes are settled, and they're all that this one can lead to.
    invariant are_settled(onward, at, build, player, settings)

    rest = onward[best_link(scene.next, onward)]
    onward[at] = Cost {
      drops: rest.drops + build.count_left(at, player, settings),
      unknowns: rest.unknowns + if scene.demands is none { 1 } else { 0 },
    }
  }

  onward
}

fn best_link(next: [Size], onward: [Cost]) -> Size {
  claim next.has(result) and every to in next { not onward[to].is_below(onward[result]) }

  var best = next[0]
  for to in next {
    if onward[to].is_below(onward[best]) { best = to }
  }

  best
}

// The demands on the route that would stop the player, in order of scene and then of ability.
pub fn in_the_way(route: [Size], build: Build, player: Player, settings: BitSet) -> List<Demand> {
  proved require crosses(route, build)
  claim result.size == drops_on(route, build, player, settings)
  claim covers(result, route, build, player, settings)
  claim every demand in result { is_in_the_way(demand, route, build, player, settings) }

  var demands = List<Demand>()
  passed = route[..route.size - 1]
  for k, at in passed {
    invariant demands.size == drops_on(passed[..k], build, player, settings)
    invariant covers(demands, passed[..k], build, player, settings)
    invariant every demand in demands { is_in_the_way(demand, route, build, player, settings) }

    abilities = build.hurdles_left(at, player, settings).map(hurdle => hurdle.ability)
    demands.append(abilities.sorted().map(ability => Demand { at, ability }))
  }

  demands
}

// ## The rules

// The settings are safe, and the route would take the player to the end if these demands were gone.
pub spec fn is_enough(
  dropped: [Demand],
  build: Build,
  player: Player,
  settings: BitSet,
  route: [Size],
) -> Bool {
  build.is_safe(settings, player)
    and crosses(route, build)
    and covers(dropped, route, build, player, settings)
}

// No list that's enough is shorter, or as short with fewer untested scenes on its route.
pub spec fn is_unbeaten(length: Int, untested: Int, build: Build, player: Player) -> Bool {
  every dropped: List<Demand> {
    every settings: BitSet {
      every route: List<Size> {
        if is_enough(dropped, build, player, settings, route) {
          length < dropped.size
            or (length == dropped.size and untested <= advice.untested_on(route, build))
        }
      }
    }
  }
}

pub spec fn Cost.is_least(self, build: Build, player: Player) -> Bool {
  is_unbeaten(@drops, @unknowns, build, player)
}

pub spec fn Cost.is_at_most(self, drops: Int, unknowns: Int) -> Bool {
  @drops < drops or (@drops == drops and @unknowns <= unknowns)
}

pub spec fn crosses(route: [Size], build: Build) -> Bool {
  follows_links(route, build.scenes) and route[route.size - 1] == build.scenes.size
}

// The list has every demand of these scenes that would stop the player.
pub spec fn covers(
  dropped: [Demand],
  scenes: [Size],
  build: Build,
  player: Player,
  settings: BitSet,
) -> Bool {
  every at in scenes {
    every ability in build.left_in(at, player, settings) { game.has_demand(dropped, at, ability) }
  }
}

// It's on the route, the player doesn't meet it, and the settings don't replace it there.
pub spec fn is_in_the_way(
  demand: Demand,
  route: [Size],
  build: Build,
  player: Player,
  settings: BitSet,
) -> Bool {
  route.has(demand.at) and build.left_in(demand.at, player, settings).has(demand.ability)
}

// ## The same, for given settings

pub spec fn drops_on(route: [Size], build: Build, player: Player, settings: BitSet) -> Int {
  route.sum(at => build.left_in(at, player, settings).size)
}

// With these settings, the route costs no more than it says.
pub spec fn Crossing.fits(self, build: Build, player: Player, settings: BitSet) -> Bool {
  crosses(@route, build)
    and drops_on(@route, build, player, settings) <= @cost.drops
    and advice.untested_on(@route, build) == @cost.unknowns
}

// With these settings, no route costs less.
pub spec fn Cost.is_floor(self, build: Build, player: Player, settings: BitSet) -> Bool {
  every route: List<Size> {
    if crosses(route, build) {
      @is_at_most(drops_on(route, build, player, settings), advice.untested_on(route, build))
    }
  }
}

// From `first` on, each scene costs its own share and that of its cheapest link.
spec fn are_settled(
  onward: [Cost],
  first: Size,
  build: Build,
  player: Player,
  settings: BitSet,
) -> Bool {
  onward.size == build.scenes.size + 1
    and onward[build.scenes.size].drops == 0
    and onward[build.scenes.size].unknowns == 0
    and every at in first..build.scenes.size {
      drops = build.left_in(at, player, settings).size
      unknowns = if build.scenes[at].demands is none { 1 } else { 0 }
      (every to in build.scenes[at].next {
        onward[at].is_at_most(drops + onward[to].drops, unknowns + onward[to].unknowns)
      })
        and any to in build.scenes[at].next {
          onward[at].drops == drops + onward[to].drops
            and onward[at].unknowns == unknowns + onward[to].unknowns
        }
    }
}

// ## Lemmas

proof fn onward_is_floor(onward: [Cost], build: Build, player: Player, settings: BitSet) {
  require are_settled(onward, 0, build, player, settings)
  claim onward[0].is_floor(build, player, settings)

  prove every route: List<Size> {
    if crosses(route, build) {
      onward[0].is_at_most(
        drops_on(route, build, player, settings),
        advice.untested_on(route, build),
      )
    }
  } by {
    no_start_is_cheaper(route, onward, build, player, settings)
  }
}

proof fn no_start_is_cheaper(
  route: [Size],
  onward: [Cost],
  build: Build,
  player: Player,
  settings: BitSet,
) {
  require are_settled(onward, 0, build, player, settings) and follows_links(route, build.scenes)

  spec passed = route[..route.size - 1]
  spec stop = route[route.size - 1]
  claim stop < onward.size
    and onward[0].is_at_most(
      drops_on(passed, build, player, settings) + onward[stop].drops,
      advice.untested_on(passed, build) + onward[stop].unknowns,
    )

  if route.size > 1 { no_start_is_cheaper(passed, onward, build, player, settings) }
}

// Settings that leave no more of a route's demands need no more dropped.
pub proof fn fewer_left(
  route: [Size],
  build: Build,
  player: Player,
  better: BitSet,
  worse: BitSet,
) {
  require every at in route {
    every ability in build.left_in(at, player, better) {
      build.left_in(at, player, worse).has(ability)
    }
  }

  claim drops_on(route, build, player, better) <= drops_on(route, build, player, worse)

  prove every at in route {
    build.left_in(at, player, better).size <= build.left_in(at, player, worse).size
  } by {
    pigeonhole(
      build.left_in(at, player, better),
      ability => ability,
      build.left_in(at, player, worse),
    )
  }
}

pub proof fn fewer_options_cost_no_less(
  floor: Cost,
  build: Build,
  player: Player,
  allowed: BitSet,
) {
  require floor.is_floor(build, player, allowed)
  claim every settings: BitSet {
    if is_within(settings, allowed) { floor.is_floor(build, player, settings) }
  }

  prove every settings: BitSet {
    every route: List<Size> {
      if is_within(settings, allowed) {
        drops_on(route, build, player, allowed) <= drops_on(route, build, player, settings)
      }
    }
  } by {
    if is_within(settings, allowed) { fewer_left(route, build, player, allowed, settings) }
  }
}

// A route visits no scene twice, so each demand that it needs dropped takes an entry of its own.
pub proof fn entries_are_needed(
  dropped: [Demand],
  route: [Size],
  build: Build,
  player: Player,
  settings: BitSet,
) {
  require follows_links(route, build.scenes) and covers(dropped, route, build, player, settings)
  claim drops_on(route, build, player, settings)
    <= dropped.count(demand => demand.at <= route[route.size - 1])

  stop = route[route.size - 1]
  here = dropped.filter(demand => demand.at == stop).map(demand => demand.ability)
  pigeonhole(build.left_in(stop, player, settings), ability => ability, here)
  if route.size > 1 {
    entries_are_needed(dropped, route[..route.size - 1], build, player, settings)
  }
}

pub proof fn floor_is_least(floor: Cost, build: Build, player: Player) {
  require every settings: BitSet {
    if build.is_safe(settings, player) { floor.is_floor(build, player, settings) }
  }

  claim floor.is_least(build, player)

  prove every dropped: List<Demand> {
    every settings: BitSet {
      every route: List<Size> {
        if is_enough(dropped, build, player, settings, route) {
          drops_on(route, build, player, settings) <= dropped.size
        }
      }
    }
  } by {
    if is_enough(dropped, build, player, settings, route) {
      entries_are_needed(dropped, route, build, player, settings)
    }
  }
}
