// Finds the compatible settings that get a player furthest.
//
// Turning on an option that suits the player never closes a route. So the best route with all of
// them on is a bound. If the options that this route needs are compatible, it's the answer. If not,
// the search splits on one of them, and tries again both with it and without it.
//
// Of the routes that give the same verdict, it prefers one with fewer untested scenes. That can be
// far harder to settle than the verdict, so it only gets a limited number of splits.

import bitset { BitSet }
import ./course { Course, Score, Way }

// The options that suit the player, and for each of the game's options, those that it can't be on
// together with.
pub type Menu { pub readonly suitable: BitSet, pub readonly rivals: List<BitSet> }
  claim every option: Int {
    if @suitable.has(option) { 0 <= option < @rivals.size }
  }

pub fn Menu.new(take suitable: BitSet, take rivals: List<BitSet>) -> Menu {
  proved require every option: Int {
    if suitable.has(option) { 0 <= option < rivals.size }
  }

  Menu { suitable, rivals }
}

pub fn Menu.clashes(self, option: Size, settings: BitSet) -> Bool {
  option < @rivals.size and @rivals[option].has_any(settings)
}

fn Menu.clashing(self, settings: BitSet) -> List<Size> {
  settings.list().filter(option => @clashes(option, settings))
}

pub spec fn Menu.is_compatible(self, settings: BitSet) -> Bool {
  every option: Size {
    if settings.has(option) { not @clashes(option, settings) }
  }
}

pub spec fn is_within(part: BitSet, whole: BitSet) -> Bool {
  every option: Int {
    if part.has(option) { whole.has(option) }
  }
}

pub data Plan { settings: BitSet, way: Way }

pub spec fn Plan.works(self, course: Course, menu: Menu) -> Bool {
  is_within(@settings, menu.suitable)
    and menu.is_compatible(@settings)
    and course.is_route(@way.route, @settings)
    and course.is_score(@way.score, @way.route)
    and not course.is_open(@way.score.stop, @settings)
}

// No compatible choice from `allowed` opens a route with a better score.
pub spec fn is_best(score: Score, course: Course, menu: Menu, allowed: BitSet) -> Bool {
  every settings: BitSet {
    if is_within(settings, allowed) and menu.is_compatible(settings) {
      course.is_unbeaten(score, settings)
    }
  }
}

// `walls` has each scene that the search ran into. Removing barriers from other scenes alone can't
// change the verdict or the stop, since it would change none of the bounds that it stopped at.
// `patience` is how many more splits it may make that could only lead to fewer untested scenes.
pub type Search {
  pub readonly best: Plan,
  pub readonly walls: BitSet,
  pub readonly patience: Size,
  splits: Splits = Map(),
}

// If so, another route that gets as far may have fewer untested scenes.
pub fn Search.is_cut_short(self) -> Bool { @patience == 0 }

// The score that a route has to beat to be worth searching for.
fn Search.to_beat(self, course: Course) -> Score {
  if @patience > 0 { @best.way.score } else { course.ceiling(@best.way.score) }
}

// Each compatible choice from `allowed` is part of some bound, whose routes do no better than the
// score, and whose walls are all known.
pub spec fn is_bounded(
  score: Score,
  walls: BitSet,
  course: Course,
  menu: Menu,
  allowed: BitSet,
) -> Bool {
  every settings: BitSet {
    if is_within(settings, allowed) and menu.is_compatible(settings) {
      any bound: BitSet {
        is_within(settings, bound)
          and course.is_unbeaten(score, bound)
          and course.has_walls(walls, bound)
      }
    }
  }
}

// A report may spend this on each of 500 profiles. Each side of a split has at least one option
// fewer, and it takes two to clash, so nine options with rivals can't need more than 255 splits.
pub const usual_patience = 500

pub fn run(course: Course, menu: Menu, patience: Size = usual_patience) -> Search {
  claim result.best.works(course, menu)
  claim is_best(course.ceiling(result.best.way.score), course, menu, menu.suitable)
  claim is_bounded(course.ceiling(result.best.way.score), result.walls, course, menu, menu.suitable)
  claim if result.patience > 0 { is_best(result.best.way.score, course, menu, menu.suitable) }

  // This is only a plan to beat. It's no bound, so its walls don't count.
  var unaided_walls = BitSet()
  unaided = Plan { settings: BitSet(), way: course.best_way(BitSet(), edit unaided_walls) }
  var search = Search { best: unaided, walls: BitSet(), patience }
  everything = bound_for(menu.suitable, course, edit search.walls)
  search.explore(course, menu, everything)
  search
}

// The best way with all of `allowed` on, which no compatible choice from them can beat.
data Bound { allowed: BitSet, way: Way }

spec fn Bound.holds(self, walls: BitSet, course: Course) -> Bool {
  course.is_route(@way.route, @allowed)
    and course.is_score(@way.score, @way.route)
    and not course.is_open(@way.score.stop, @allowed)
    and course.is_unbeaten(@way.score, @allowed)
    and course.has_walls(walls, @allowed)
}

fn bound_for(take allowed: BitSet, course: Course, edit walls: BitSet) -> Bound {
  claim identical(result.allowed, old allowed) and result.holds(walls, course)
  claim is_within(old walls, walls)

  way = course.best_way(allowed, edit walls)
  Bound { allowed, way }
}

fn Search.explore(edit self, course: Course, menu: Menu, bound: Bound) {
  proved require @best.works(course, menu) and is_within(bound.allowed, menu.suitable)
  proved require bound.holds(@walls, course)
  claim @best.works(course, menu) and not (old self).to_beat(course).beats(@to_beat(course))
  claim is_best(@to_beat(course), course, menu, bound.allowed)
  claim is_within(old @walls, @walls)
    and is_bounded(@to_beat(course), @walls, course, menu, bound.allowed)
  claim terminates
  decreases count_among(menu, bound.allowed)

  Bound { allowed, way } = bound
  proof fewer_options_do_no_better(course, menu, way.score, allowed)
  if not way.score.beats(@to_beat(course)) { return }

  settings = options_for(way.route, course, menu, allowed)

  // A clash that can't be resolved comes up in every branch. Taking the commonest first finds that
  // out once, and not once for each way of resolving the unrelated ones.
  option = menu.clashing(settings).max_by(each => @splits.get(each) else 0) else {
    @best = Plan { settings, way }
    return
  }

  if not way.score.beats(course.ceiling(@best.way.score)) { @patience -= 1 }

  @splits.increment(option)
  (without_rivals, without_option) = split(option, menu, allowed)
  var first = bound_for(without_rivals, course, edit @walls)
  var second = bound_for(without_option, course, edit @walls)

  // The better side goes first, since there may be no patience left for the other.
  if second.way.score.beats(first.way.score) { swap(edit first, edit second) }

  // allow(deep-input): each call has fewer options, and a build has a limited number.
  @explore(course, menu, first)
  @explore(course, menu, second)
}

// How often a search has split on each option.
pub type Splits = Map<Size, Int>

// Returns what's allowed without the option's rivals, and what's allowed without the option itself.
pub fn split(option: Size, menu: Menu, allowed: BitSet) -> (BitSet, BitSet) {
  proved require allowed.has(option) and menu.clashes(option, allowed)
  proved require is_within(allowed, menu.suitable)
  claim is_smaller(menu, result.0, allowed) and is_smaller(menu, result.1, allowed)

  // The split misses nothing: compatible settings lack either the option or all of its rivals.
  claim every other: BitSet {
    if is_within(other, allowed) and menu.is_compatible(other) {
      is_within(other, result.0) or is_within(other, result.1)
    }
  }

  var without_rivals = copy allowed, without_option = copy allowed
  without_rivals.remove_all(menu.rivals[option])
  without_option.remove(option)
  proof one_fewer(menu, without_rivals, allowed)
  (without_rivals, without_option)
}

// Picks an option for each barrier that the route passes. They may clash, though it tries not to.
fn options_for(route: [Size], course: Course, menu: Menu, allowed: BitSet) -> BitSet {
  proved require course.is_route(route, allowed)
  claim is_within(result, allowed) and course.is_route(route, result)

  var settings = BitSet()
  for k in 0..route.size - 1 { open_scene(route[k], edit settings, course, menu, allowed) }

  settings
}

fn open_scene(at: Size, edit settings: BitSet, course: Course, menu: Menu, allowed: BitSet) {
  proved require course.is_open(at, allowed) and is_within(settings, allowed)
  claim course.is_open(at, settings)
  claim is_within(old settings, settings) and is_within(settings, allowed)

  barriers = course.stages[at].barriers
  for barrier in barriers {
    if course.is_removed(at, barrier, settings) { continue }

    settings.add(pick(barrier.removed_by, settings, menu, allowed))
  }
}

// Returns one of the options that's allowed, and if it can, one that doesn't clash.
fn pick(options: BitSet, settings: BitSet, menu: Menu, allowed: BitSet) -> Size {
  claim options.has(result) and allowed.has(result)

  choices = options.list().filter(option => allowed.has(option))
  choice = choices.first_where(option => not menu.clashes(option, settings)) else choices.first()
  choice else panic("one of the options is allowed")
}

// An option that was picked for one barrier may have been made needless by a later one.
pub fn without_spare_options(plan: Plan, course: Course, menu: Menu) -> Plan {
  proved require plan.works(course, menu)
  claim result.works(course, menu) and result.way == plan.way

  route = plan.way.route
  var settings = copy plan.settings
  for option in plan.settings.list() {
    var fewer = copy settings
    fewer.remove(option)
    if route[..route.size - 1].all(at => course.is_open(at, fewer)) { settings = fewer }
  }

  Plan { settings, way: plan.way }
}

// ## Settings for one scene

// To get to a scene by any route, with one option on from each of `needs`.
pub data Goal { at: Size, needs: List<BitSet> }

pub spec fn Goal.is_met(self, settings: BitSet, course: Course) -> Bool {
  course.reaches(@at, settings) and every options in @needs { options.has_any(settings) }
}

// `found` is a compatible choice from `allowed` that meets the goal, or none if there's no such.
pub spec fn Goal.is_answer(
  self,
  found: BitSet?,
  allowed: BitSet,
  course: Course,
  menu: Menu,
) -> Bool {
  match found {
    some(settings) =>
      is_within(settings, allowed) and menu.is_compatible(settings) and @is_met(settings, course)
    none => every settings: BitSet {
      if is_within(settings, allowed) and menu.is_compatible(settings) {
        not @is_met(settings, course)
      }
    }
  }
}

// Returns a route to the goal's scene, or none if these settings don't meet the goal.
fn Goal.route_with(self, settings: BitSet, course: Course) -> List<Size>? {
  claim (result is not none) == @is_met(settings, course)
  claim if result is some(route) {
    course.is_route(route, settings) and route[route.size - 1] == @at
  }

  if not @needs.all(options => options.has_any(settings)) { return none }
  course.way_to(@at, settings)
}

// Returns compatible settings from `allowed` that meet the goal, or none if there aren't any.
pub fn Goal.settings_from(self, allowed: BitSet, course: Course, menu: Menu) -> BitSet? {
  proved require is_within(allowed, menu.suitable) and course.supposed is none
  claim @is_answer(result, allowed, course, menu)

  var splits = Splits()
  @explore(course, menu, allowed, edit splits)
}

fn Goal.explore(self, course: Course, menu: Menu, allowed: BitSet, edit splits: Splits) -> BitSet? {
  proved require is_within(allowed, menu.suitable) and course.supposed is none
  claim @is_answer(result, allowed, course, menu)
  claim terminates
  decreases count_among(menu, allowed)

  picks = @picks_for(try @route_with(allowed, course), course, menu, allowed)
  option = picks.next_split(menu, splits) else return picks.settings
  splits.increment(option)
  (without_rivals, without_option) = split(option, menu, allowed)

  // allow(deep-input): each call has fewer options, and a build has a limited number.
  @explore(course, menu, without_rivals, edit splits)
    else @explore(course, menu, without_option, edit splits)
}

// `choices` says how many options each of the settings was picked from.
pub data Picks { settings: BitSet = BitSet(), choices: Map<Size, Size> = Map() }

// Returns an option that clashes, if any does. As in Search.explore, a common clash goes first. So
// does an option with few alternatives, which shows a dead end before other choices have been piled
// on top of it.
pub fn Picks.next_split(self, menu: Menu, splits: Splits) -> Size? {
  claim match result {
    some(option) => @settings.has(option) and menu.clashes(option, @settings)
    none => menu.is_compatible(@settings)
  }

  menu.clashing(@settings).max_by(each => F64(1 + (splits.get(each) else 0)) / F64(@choices[each]))
}

// Picks an option for each of the goal's needs, and each barrier on the way. They may clash.
fn Goal.picks_for(self, route: [Size], course: Course, menu: Menu, allowed: BitSet) -> Picks {
  proved require course.is_route(route, allowed) and course.supposed is none
  claim is_within(result.settings, allowed) and course.is_route(route, result.settings)
  claim every options in @needs { options.has_any(result.settings) }

  var picks = Picks {}
  for options in @needs { picks.cover(options, menu, allowed) }
  for k in 0..route.size - 1 { picks.open(route[k], course, menu, allowed) }

  picks
}

fn Picks.open(edit self, at: Size, course: Course, menu: Menu, allowed: BitSet) {
  proved require at < course.stages.size and is_within(@settings, allowed)
  claim course.is_open(at, @settings)
  claim is_within(old @settings, @settings) and is_within(@settings, allowed)

  for barrier in course.stages[at].barriers { @cover(barrier.removed_by, menu, allowed) }
}

pub fn Picks.cover(edit self, options: BitSet, menu: Menu, allowed: BitSet) {
  claim options.has_any(@settings) and is_within(old @settings, @settings)
  claim if is_within(old @settings, allowed) { is_within(@settings, allowed) }

  if options.has_any(@settings) { return }

  option = pick(options, @settings, menu, allowed)
  @settings.add(option)
  @choices[option] = options.count_shared(allowed)
}

// No choice from the settings meets the goal without this option.
pub spec fn Goal.needs_option(self, option: Int, settings: BitSet, course: Course) -> Bool {
  every other: BitSet {
    if is_within(other, settings) and @is_met(other, course) { other.has(option) }
  }
}

// Leaves out each option that the goal can be met without, even if that takes another route.
pub fn Goal.needed_of(self, settings: BitSet, course: Course) -> BitSet {
  proved require @is_met(settings, course)
  claim is_within(result, settings) and @is_met(result, course)
  claim every option: Int {
    if result.has(option) { @needs_option(option, result, course) }
  }

  var needed = copy settings
  options = settings.list()
  for k, option in options {
    invariant every j in 0..k {
      if needed.has(options[j]) { @needs_option(options[j], needed, course) }
    }

    var fewer = copy needed
    fewer.remove(option)
    if @route_with(fewer, course) is not none { needed = fewer }
  }

  needed
}

// ## Lemmas

proof fn fewer_options_do_no_better(course: Course, menu: Menu, score: Score, allowed: BitSet) {
  require course.is_unbeaten(score, allowed)
  claim is_best(score, course, menu, allowed)
}

pub spec fn count_among(menu: Menu, chosen: BitSet) -> Int {
  range_list(0, menu.rivals.size).count(option => chosen.has(option))
}

spec fn is_smaller(menu: Menu, fewer: BitSet, more: BitSet) -> Bool {
  is_within(fewer, more) and 0 <= count_among(menu, fewer) < count_among(menu, more)
}

proof fn one_fewer(menu: Menu, fewer: BitSet, more: BitSet) {
  require is_within(fewer, more)
  require any option in 0..menu.rivals.size { more.has(option) and not fewer.has(option) }
  claim is_smaller(menu, fewer, more)
}
