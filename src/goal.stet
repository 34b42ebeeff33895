// Finds compatible settings that get a player to one scene, and replace some of its demands there.
//
// It splits on clashing options as search.stet does, but any settings that meet the goal will do.
// So it stops at the first that it finds, and is never cut short.

import bitset { BitSet }
import ./course { Course }
import ./menu { Menu, Splits, count_among, is_within, split }
import ./picks { Picks }

// To get to a scene by any route, with one option on from each of `needs`.
pub data Goal { at: Size, needs: List<BitSet> }

pub spec fn Goal.is_met(self, settings: BitSet, course: Course) -> Bool {
  course.reaches(@at, settings) and every options in @needs { options.has_any(settings) }
}

// `found` is a compatible choice from `allowed` that meets the goal, or none if there's no such.
pub spec fn Goal.is_answer(
  self,
  found: BitSet?,
  allowed: BitSet,
  course: Course,
  menu: Menu,
) -> Bool {
  match found {
    some(settings) =>
      is_within(settings, allowed) and menu.is_compatible(settings) and @is_met(settings, course)
    none => every settings: BitSet {
      if is_within(settings, allowed) and menu.is_compatible(settings) {
        not @is_met(settings, course)
      }
    }
  }
}

// Returns compatible settings from `allowed` that meet the goal, or none if there aren't any.
pub fn Goal.settings_from(self, allowed: BitSet, course: Course, menu: Menu) -> BitSet? {
  proved require is_within(allowed, menu.suitable) and course.supposed is none
  claim @is_answer(result, allowed, course, menu)

  var splits = Splits()
  @explore(course, menu, allowed, edit splits)
}

fn Goal.explore(self, course: Course, menu: Menu, allowed: BitSet, edit splits: Splits) -> BitSet? {
  proved require is_within(allowed, menu.suitable) and course.supposed is none
  claim @is_answer(result, allowed, course, menu)
  claim terminates
  decreases count_among(menu, allowed)

  picks = @picks_for(try @route_with(allowed, course), course, menu, allowed)
  option = picks.next_split(menu, splits) else return picks.settings
  splits.increment(option)
  (without_rivals, without_option) = split(option, menu, allowed)

  // allow(deep-input): each call has fewer options, and a build has a limited number.
  @explore(course, menu, without_rivals, edit splits)
    else @explore(course, menu, without_option, edit splits)
}

// Returns a route to the goal's scene, or none if these settings don't meet the goal.
fn Goal.route_with(self, settings: BitSet, course: Course) -> List<Size>? {
  claim (result is not none) == @is_met(settings, course)
  claim if result is some(route) {
    course.is_route(route, settings) and route[route.size - 1] == @at
  }

  if not @needs.all(options => options.has_any(settings)) { return none }
  course.way_to(@at, settings)
}

// Picks an option for each of the goal's needs, and each hurdle on the way. They may clash.
fn Goal.picks_for(self, route: [Size], course: Course, menu: Menu, allowed: BitSet) -> Picks {
  proved require course.is_route(route, allowed) and course.supposed is none
  claim is_within(result.settings, allowed) and course.is_route(route, result.settings)
  claim every options in @needs { options.has_any(result.settings) }

  var picks = Picks {}
  for options in @needs { picks.cover(options, menu, allowed) }
  for k in 0..route.size - 1 { picks.open(route[k], course, menu, allowed) }

  picks
}

// ## Leaving out needless options

// No choice from the settings meets the goal without this option.
pub spec fn Goal.needs_option(self, option: Int, settings: BitSet, course: Course) -> Bool {
  every other: BitSet {
    if is_within(other, settings) and @is_met(other, course) { other.has(option) }
  }
}

// Leaves out each option that the goal can be met without, even if that takes another route.
pub fn Goal.needed_of(self, settings: BitSet, course: Course) -> BitSet {
  proved require @is_met(settings, course)
  claim is_within(result, settings) and @is_met(result, course)
  claim every option: Int {
    if result.has(option) { @needs_option(option, result, course) }
  }

  var needed = copy settings
  options = settings.list()
  for k, option in options {
    invariant every j in 0..k {
      if needed.has(options[j]) { @needs_option(options[j], needed, course) }
    }

    var fewer = copy needed
    fewer.remove(option)
    if @route_with(fewer, course) is not none { needed = fewer }
  }

  needed
}
