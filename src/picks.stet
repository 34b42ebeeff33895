// Picks the options that a route needs, and says which to split on if some of them clash.

import bitset { BitSet }
import ./course { Course }
import ./menu { Menu, Splits, is_within }

// Returns one of the options that's allowed, and if it can, one that doesn't clash.
pub fn pick(options: BitSet, settings: BitSet, menu: Menu, allowed: BitSet) -> Size {
  claim options.has(result) and allowed.has(result)

  choices = options.list().filter(option => allowed.has(option))
  choice = choices.first_where(option => not menu.clashes(option, settings)) else choices.first()
  choice else panic("one of the options is allowed")
}

// `choices` says how many options each of the settings was picked from.
pub data Picks { settings: BitSet = BitSet(), choices: Map<Size, Size> = Map() }

// Picks one of the options, unless one is on already.
pub fn Picks.cover(edit self, options: BitSet, menu: Menu, allowed: BitSet) {
  claim options.has_any(@settings) and is_within(old @settings, @settings)
  claim if is_within(old @settings, allowed) { is_within(@settings, allowed) }

  if options.has_any(@settings) { return }

  option = pick(options, @settings, menu, allowed)
  @settings.add(option)
  @choices[option] = options.count_shared(allowed)
}

// Covers each of the scene's hurdles, even one that a supposed fix would remove.
pub fn Picks.open(edit self, at: Size, course: Course, menu: Menu, allowed: BitSet) {
  proved require at < course.stages.size and is_within(@settings, allowed)
  claim course.is_open(at, @settings)
  claim is_within(old @settings, @settings) and is_within(@settings, allowed)

  for hurdle in course.stages[at].hurdles { @cover(hurdle.removed_by, menu, allowed) }
}

// Returns an option that clashes, if any does. As in Search.explore, a common clash goes first. So
// does an option with few alternatives, which shows a dead end before other choices have been piled
// on top of it.
pub fn Picks.next_split(self, menu: Menu, splits: Splits) -> Size? {
  claim match result {
    some(option) => @settings.has(option) and menu.clashes(option, @settings)
    none => menu.is_compatible(@settings)
  }

  menu.clashing(@settings).max_by(each => F64(1 + (splits.get(each) else 0)) / F64(@choices[each]))
}
