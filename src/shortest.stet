// Finds the compatible settings with which the fewest demands would have to be dropped.
//
// It works as search.stet does. Turning on an option that suits the player never makes a route
// cost more, so the cheapest one with all of them on is a bound. If the options that it needs
// clash, the search splits on one of them, until its patience runs out.

import bitset { BitSet }
import ./cost { Cost, Crossing }
import ./game { Build, Demand, Player }
import ./search { Menu, Picks, Splits }

// If the search was cut short, a shorter list may do, or one that leaves fewer untested scenes.
pub data Shortest { demands: List<Demand>, is_cut_short: Bool }

// Returns demands without which the player would get to the end.
pub fn find(build: Build, player: Player) -> Shortest {
  hunt = run(build, player, none)
  Shortest {
    demands: cost.in_the_way(hunt.best.way.route, build, player, hunt.best.options),
    is_cut_short: hunt.patience == 0,
  }
}

// Returns true only if every list that would do has at least this length. That's often far quicker
// to show than finding the shortest.
pub fn needs_at_least(length: Size, build: Build, player: Player) -> Bool {
  hunt = run(build, player, Cost { drops: length, unknowns: 0 })
  hunt.patience > 0 and hunt.to_beat.drops >= length
}

// Searches for the least cost, or only for one that's below `limit`.
fn run(build: Build, player: Player, limit: Cost?) -> Hunt {
  (unaided, menu) = (bound_for(BitSet(), build, player), build.menu_for(player))
  to_beat = if limit is some(most) and most.is_below(unaided.way.cost) {
    most
  } else {
    unaided.way.cost
  }

  var hunt = Hunt { best: unaided, to_beat, patience: search.usual_patience }
  hunt.explore(bound_for(menu.suitable, build, player), build, player, menu)
  hunt
}

// The cheapest way with these options on, which no choice from them can beat.
data Bound { options: BitSet, way: Crossing }

fn bound_for(take options: BitSet, build: Build, player: Player) -> Bound {
  way = cost.cheapest(build, player, options)
  Bound { options, way }
}

// The options of `best` are compatible. `patience` is how many more splits it may make.
type Hunt { best: Bound, to_beat: Cost, patience: Size, splits: Splits = Map() }

fn Hunt.explore(edit self, bound: Bound, build: Build, player: Player, menu: Menu) {
  proved require search.is_within(bound.options, menu.suitable)
  claim terminates
  decreases search.count_among(menu, bound.options)

  if not bound.way.cost.is_below(@to_beat) { return }

  picks = picks_for(bound, build, player, menu)
  option = picks.next_split(menu, @splits) else {
    @best = Bound { options: picks.settings, way: bound.way }
    @to_beat = bound.way.cost
    return
  }

  if @patience == 0 { return }

  @patience -= 1
  @splits.increment(option)
  (without_rivals, without_option) = search.split(option, menu, bound.options)
  var first = bound_for(without_rivals, build, player)
  var second = bound_for(without_option, build, player)

  // The better side goes first, since there may be no patience left for the other.
  if second.way.cost.is_below(first.way.cost) { swap(edit first, edit second) }

  // allow(deep-input): each call has fewer options, and a build has a limited number.
  @explore(first, build, player, menu)
  @explore(second, build, player, menu)
}

// Picks options that do all that the bound's do on its route. They may clash.
fn picks_for(bound: Bound, build: Build, player: Player, menu: Menu) -> Picks {
  claim search.is_within(result.settings, bound.options)

  route = bound.way.route
  var picks = Picks {}
  for at in route[..route.size - 1] {
    var barriers = build.barriers_left(at, player, picks.settings)
    barriers.retain(barrier => barrier.removed_by.has_any(bound.options))

    // So a tie doesn't depend on the order in which a tester listed the demands.
    barriers.sort_by(barrier => barrier.ability[..])
    for barrier in barriers { picks.cover(barrier.removed_by, menu, bound.options) }
  }

  picks
}
