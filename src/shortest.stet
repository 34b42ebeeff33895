// Finds the compatible settings with which the fewest demands would have to be dropped.
//
// It works as search.stet does. Turning on an option that suits the player never makes a route
// cost more, so the cheapest one with all of them on is a floor. If the options that it needs
// clash, the search splits on one of them, until its patience runs out.

import bitset { BitSet }
import ./advice
import ./cost { Cost, Crossing }
import ./game { Build, Demand, Player }
import ./menu { Menu, Splits, count_among, is_within, split, usual_patience }
import ./picks { Picks }

// If the search was cut short, a shorter list may do, or one that leaves fewer untested scenes.
pub data Shortest { demands: List<Demand>, is_cut_short: Bool }

// Some settings and route get the player to the end once the demands are dropped. Unless it was cut
// short, no other list is shorter, or as short with fewer untested scenes.
pub spec fn Shortest.is_right(self, build: Build, player: Player) -> Bool {
  any settings: BitSet {
    any route: List<Size> {
      cost.is_enough(@demands, build, player, settings, route)
        and (@is_cut_short
          or cost.is_unbeaten(@demands.size, advice.untested_on(route, build), build, player))
    }
  }
}

// Returns demands without which the player would get to the end.
pub fn find(build: Build, player: Player) -> Shortest {
  claim result.is_right(build, player)

  hunt = run(build, player, none)
  Shortest {
    demands: cost.in_the_way(hunt.best.way.route, build, player, hunt.best.settings),
    is_cut_short: hunt.patience == 0,
  }
}

// Returns true only if every list that would do has at least this length. That's often far quicker
// to show than finding the shortest.
pub fn needs_at_least(length: Size, build: Build, player: Player) -> Bool {
  claim if result { cost.is_unbeaten(length, 0, build, player) }

  hunt = run(build, player, Cost { drops: length, unknowns: 0 })
  hunt.patience > 0 and hunt.to_beat.drops >= length
}

// Searches for the least cost, or only for one that's below `limit`.
fn run(build: Build, player: Player, limit: Cost?) -> Hunt {
  claim result.best.works(build, player)
  claim limit is not none or result.to_beat == result.best.way.cost
  claim result.patience == 0 or result.to_beat.is_least(build, player)

  unaided = Solution { settings: BitSet(), way: cost.cheapest(build, player, BitSet()) }
  menu = build.menu_for(player)
  to_beat = if limit is some(most) and most.is_below(unaided.way.cost) {
    most
  } else {
    unaided.way.cost
  }

  var hunt = Hunt { best: unaided, to_beat, patience: usual_patience }
  hunt.explore(floor_for(menu.suitable, build, player), build, player, menu)
  if hunt.patience > 0 {
    proof cost.floor_is_least(hunt.to_beat, build, player)
  }

  hunt
}

// The cheapest way with these options on, even if they clash. No choice from them costs less.
data Floor { options: BitSet, way: Crossing }

spec fn Floor.holds(self, build: Build, player: Player) -> Bool {
  @way.fits(build, player, @options) and @way.cost.is_floor(build, player, @options)
}

fn floor_for(take options: BitSet, build: Build, player: Player) -> Floor {
  claim identical(result.options, old options) and result.holds(build, player)

  way = cost.cheapest(build, player, options)
  Floor { options, way }
}

// Settings that the player can really use, and a way to the end with them.
data Solution { settings: BitSet, way: Crossing }

spec fn Solution.works(self, build: Build, player: Player) -> Bool {
  @way.fits(build, player, @settings) and build.is_safe(@settings, player)
}

// `patience` is how many more splits it may make.
type Hunt { best: Solution, to_beat: Cost, patience: Size, splits: Splits = Map() }

fn Hunt.explore(edit self, floor: Floor, build: Build, player: Player, menu: Menu) {
  proved require is_within(floor.options, menu.suitable) and floor.holds(build, player)
  proved require @best.works(build, player) and build.has_menu(menu, player)

  claim @best.works(build, player) and @patience <= old @patience
  claim not (old @to_beat).is_below(@to_beat)
  claim if old @to_beat == old @best.way.cost { @to_beat == @best.way.cost }

  // Unless its patience ran out, no compatible choice from the floor's options costs less.
  claim @patience == 0 or every settings: BitSet {
    if is_within(settings, floor.options) and menu.is_compatible(settings) {
      @to_beat.is_floor(build, player, settings)
    }
  }

  claim terminates
  decreases count_among(menu, floor.options)

  proof cost.fewer_options_cost_no_less(floor.way.cost, build, player, floor.options)
  if not floor.way.cost.is_below(@to_beat) { return }

  picks = picks_for(floor, build, player, menu)
  option = picks.next_split(menu, @splits) else {
    @best = Solution { settings: picks.settings, way: floor.way }
    @to_beat = floor.way.cost
    return
  }

  if @patience == 0 { return }

  @patience -= 1
  @splits.increment(option)
  (without_rivals, without_option) = split(option, menu, floor.options)
  var first = floor_for(without_rivals, build, player)
  var second = floor_for(without_option, build, player)

  // The better side goes first, since there may be no patience left for the other.
  if second.way.cost.is_below(first.way.cost) { swap(edit first, edit second) }

  // allow(deep-input): each call has fewer options, and a build has a limited number.
  @explore(first, build, player, menu)
  @explore(second, build, player, menu)
}

// Picks options that do all that the floor's do on its route. They may clash.
fn picks_for(floor: Floor, build: Build, player: Player, menu: Menu) -> Picks {
  proved require floor.way.fits(build, player, floor.options)
  claim is_within(result.settings, floor.options)
  claim floor.way.fits(build, player, result.settings)

  route = floor.way.route
  var picks = Picks {}
  for k in 0..route.size - 1 {
    invariant every j in 0..k {
      does_as_much(picks.settings, floor.options, route[j], build, player)
    }

    pick_in(route[k], edit picks, floor.options, build, player, menu)
  }

  proof cost.fewer_left(route, build, player, picks.settings, floor.options)
  picks
}

fn pick_in(at: Size, edit picks: Picks, allowed: BitSet, build: Build, player: Player, menu: Menu) {
  proved require at < build.scenes.size and is_within(picks.settings, allowed)
  claim is_within(old picks.settings, picks.settings) and is_within(picks.settings, allowed)
  claim does_as_much(picks.settings, allowed, at, build, player)

  left = build.hurdles_left(at, player, picks.settings)
  var hurdles = left.filter(hurdle => hurdle.removed_by.has_any(allowed))

  // So a tie doesn't depend on the order in which a tester listed the demands.
  hurdles.sort_by(hurdle => hurdle.ability[..])
  for k, hurdle in hurdles {
    invariant is_within(old picks.settings, picks.settings) and is_within(picks.settings, allowed)
    invariant every j in 0..k { hurdles[j].removed_by.has_any(picks.settings) }

    picks.cover(hurdle.removed_by, menu, allowed)
  }

  prove every hurdle in left {
    if hurdle.removed_by.has_any(allowed) { hurdle.removed_by.has_any(picks.settings) }
  }

  prove every ability in build.left_in(at, player, picks.settings) {
    build.left_in(at, player, old picks.settings).has(ability)
  }

  prove every ability in build.left_in(at, player, old picks.settings) {
    any hurdle in left { hurdle.ability == ability }
  }
}

// The settings leave no demand in the scene that all of `allowed` would replace.
spec fn does_as_much(
  settings: BitSet,
  allowed: BitSet,
  at: Size,
  build: Build,
  player: Player,
) -> Bool {
  every ability in build.left_in(at, player, settings) {
    build.left_in(at, player, allowed).has(ability)
  }
}
