// What it would take to get a player to the end of a game with given settings.

import bitset { BitSet }
import ./game { Build, Demand, Player }

// How many demands would have to be dropped from a route, and how many untested scenes it has.
pub data Cost { drops: Size, unknowns: Size }

pub fn Cost.is_below(self, other: Cost) -> Bool {
  @drops < other.drops or (@drops == other.drops and @unknowns < other.unknowns)
}

// The route ends with the end of the game.
pub data Crossing { route: List<Size>, cost: Cost }

pub fn cheapest(build: Build, player: Player, settings: BitSet) -> Crossing {
  onward = costs_onward(build, player, settings)
  var route: List<Size> = [0], at: Size = 0
  while at < build.scenes.size {
    at = best_link(build.scenes[at].next, onward)
    route.push(at)
  }

  Crossing { route, cost: onward[0] }
}

// No settings cost less than all of the suitable options would, if none of them had rivals.
pub fn at_least(build: Build, player: Player) -> Cost {
  cheapest(build, player, build.menu_for(player).suitable).cost
}

// Returns the least cost from each scene to the end. Links only lead onward, so one pass backward
// settles them all.
fn costs_onward(build: Build, player: Player, settings: BitSet) -> List<Cost> {
  var onward = List.filled(build.scenes.size + 1, Cost { drops: 0, unknowns: 0 })
  for at, scene in reverse build.scenes {
    rest = onward[best_link(scene.next, onward)]
    onward[at] = Cost {
      drops: rest.drops + build.count_left(at, player, settings),
      unknowns: rest.unknowns + if scene.demands is none { 1 } else { 0 },
    }
  }

  onward
}

fn best_link(next: [Size], onward: [Cost]) -> Size {
  var best = next[0]
  for to in next {
    if onward[to].is_below(onward[best]) { best = to }
  }

  best
}

// The demands on the route that would stop the player, in order of scene and then of ability.
pub fn in_the_way(route: [Size], build: Build, player: Player, settings: BitSet) -> List<Demand> {
  var demands = List<Demand>()
  for at in route[..route.size - 1] {
    abilities = build.barriers_left(at, player, settings).map(barrier => barrier.ability)
    demands.append(abilities.sorted().map(ability => Demand { at, ability }))
  }

  demands
}
