// Finds the compatible settings that get a player furthest.
//
// Turning on an option that suits the player never closes a route. So the best route with all of
// them on is a bound. If the options that this route needs are compatible, it's the answer. If not,
// the search splits on one of them, and tries again both with it and without it.
//
// Of the routes that give the same verdict, it prefers one with fewer untested scenes. That can be
// far harder to settle than the verdict, so it only gets a limited number of splits.

import bitset { BitSet }
import ./course { Course, Score, Way }
import ./menu { Menu, Splits, count_among, is_within, split, usual_patience }
import ./picks { pick }

pub data Plan { settings: BitSet, way: Way }

pub spec fn Plan.works(self, course: Course, menu: Menu) -> Bool {
  menu.allows(@settings)
    and course.is_route(@way.route, @settings)
    and course.is_score(@way.score, @way.route)
    and not course.is_open(@way.score.stop, @settings)
}

// No compatible choice from `allowed` opens a route with a better score.
pub spec fn is_best(score: Score, course: Course, menu: Menu, allowed: BitSet) -> Bool {
  every settings: BitSet {
    if is_within(settings, allowed) and menu.is_compatible(settings) {
      course.is_unbeaten(score, settings)
    }
  }
}

// `walls` has each scene that the search ran into. Removing hurdles from other scenes alone can't
// change the verdict or the stop, since it would change none of the bounds that it stopped at.
// `patience` is how many more splits it may make that could only lead to fewer untested scenes.
pub type Search {
  pub readonly best: Plan,
  pub readonly walls: BitSet,
  pub readonly patience: Size,
  splits: Splits = Map(),
}

// If so, another route that gets as far may have fewer untested scenes.
pub fn Search.is_cut_short(self) -> Bool { @patience == 0 }

// The score that a route has to beat to be worth searching for.
fn Search.to_beat(self, course: Course) -> Score {
  if @patience > 0 { @best.way.score } else { course.ceiling(@best.way.score) }
}

// Each compatible choice from `allowed` is part of some bound, whose routes do no better than the
// score, and whose walls are all known.
pub spec fn is_bounded(
  score: Score,
  walls: BitSet,
  course: Course,
  menu: Menu,
  allowed: BitSet,
) -> Bool {
  every settings: BitSet {
    if is_within(settings, allowed) and menu.is_compatible(settings) {
      any bound: BitSet {
        is_within(settings, bound)
          and course.is_unbeaten(score, bound)
          and course.has_walls(walls, bound)
      }
    }
  }
}

pub fn run(course: Course, menu: Menu, patience: Size = usual_patience) -> Search {
  claim result.best.works(course, menu)
  claim is_best(course.ceiling(result.best.way.score), course, menu, menu.suitable)
  claim is_bounded(course.ceiling(result.best.way.score), result.walls, course, menu, menu.suitable)
  claim if result.patience > 0 { is_best(result.best.way.score, course, menu, menu.suitable) }

  // This is only a plan to beat. It's no bound, so its walls don't count.
  var unaided_walls = BitSet()
  unaided = Plan { settings: BitSet(), way: course.best_way(BitSet(), edit unaided_walls) }
  var search = Search { best: unaided, walls: BitSet(), patience }
  everything = bound_for(menu.suitable, course, edit search.walls)
  search.explore(course, menu, everything)
  search
}

// The best way with all of `allowed` on, which no compatible choice from them can beat.
data Bound { allowed: BitSet, way: Way }

spec fn Bound.holds(self, walls: BitSet, course: Course) -> Bool {
  course.is_route(@way.route, @allowed)
    and course.is_score(@way.score, @way.route)
    and not course.is_open(@way.score.stop, @allowed)
    and course.is_unbeaten(@way.score, @allowed)
    and course.has_walls(walls, @allowed)
}

fn bound_for(take allowed: BitSet, course: Course, edit walls: BitSet) -> Bound {
  claim identical(result.allowed, old allowed) and result.holds(walls, course)
  claim is_within(old walls, walls)

  way = course.best_way(allowed, edit walls)
  Bound { allowed, way }
}

fn Search.explore(edit self, course: Course, menu: Menu, bound: Bound) {
  proved require @best.works(course, menu) and is_within(bound.allowed, menu.suitable)
  proved require bound.holds(@walls, course)
  claim @best.works(course, menu) and not (old self).to_beat(course).beats(@to_beat(course))
  claim is_best(@to_beat(course), course, menu, bound.allowed)
  claim is_within(old @walls, @walls)
    and is_bounded(@to_beat(course), @walls, course, menu, bound.allowed)
  claim terminates
  decreases count_among(menu, bound.allowed)

  Bound { allowed, way } = bound
  proof fewer_options_do_no_better(course, menu, way.score, allowed)
  if not way.score.beats(@to_beat(course)) { return }

  settings = options_for(way.route, course, menu, allowed)

  // A clash that can't be resolved comes up in every branch. Taking the commonest first finds that
  // out once, and not once for each way of resolving the unrelated ones. Picks.next_split goes in
  // another order, so using it here would change which answer is given in a tie or when cut short.
  option = menu.clashing(settings).max_by(each => @splits.get(each) else 0) else {
    @best = Plan { settings, way }
    return
  }

  if not way.score.beats(course.ceiling(@best.way.score)) { @patience -= 1 }

  @splits.increment(option)
  (without_rivals, without_option) = split(option, menu, allowed)
  var first = bound_for(without_rivals, course, edit @walls)
  var second = bound_for(without_option, course, edit @walls)

  // The better side goes first, since there may be no patience left for the other.
  if second.way.score.beats(first.way.score) { swap(edit first, edit second) }

  // allow(deep-input): each call has fewer options, and a build has a limited number.
  @explore(course, menu, first)
  @explore(course, menu, second)
}

// Picks an option for each hurdle that the route passes. They may clash, though it tries not to.
//
// This differs from filling a Picks in two ways, and both matter. It picks nothing for a hurdle
// that the supposed fix removes, which may have no option. And it doesn't count each pick's
// alternatives, which `explore` has no use for, and which would slow a report.
fn options_for(route: [Size], course: Course, menu: Menu, allowed: BitSet) -> BitSet {
  proved require course.is_route(route, allowed)
  claim is_within(result, allowed) and course.is_route(route, result)

  var settings = BitSet()
  for k in 0..route.size - 1 { open_scene(route[k], edit settings, course, menu, allowed) }

  settings
}

fn open_scene(at: Size, edit settings: BitSet, course: Course, menu: Menu, allowed: BitSet) {
  proved require course.is_open(at, allowed) and is_within(settings, allowed)
  claim course.is_open(at, settings)
  claim is_within(old settings, settings) and is_within(settings, allowed)

  hurdles = course.stages[at].hurdles
  for hurdle in hurdles {
    if course.is_removed(at, hurdle, settings) { continue }

    settings.add(pick(hurdle.removed_by, settings, menu, allowed))
  }
}

// An option that was picked for one hurdle may have been made needless by a later one.
pub fn without_spare_options(plan: Plan, course: Course, menu: Menu) -> Plan {
  proved require plan.works(course, menu)
  claim result.works(course, menu) and result.way == plan.way

  route = plan.way.route
  var settings = copy plan.settings
  for option in plan.settings.list() {
    var fewer = copy settings
    fewer.remove(option)
    if route[..route.size - 1].all(at => course.is_open(at, fewer)) { settings = fewer }
  }

  Plan { settings, way: plan.way }
}

// ## Lemmas

proof fn fewer_options_do_no_better(course: Course, menu: Menu, score: Score, allowed: BitSet) {
  require course.is_unbeaten(score, allowed)
  claim is_best(score, course, menu, allowed)
}
