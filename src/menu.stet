// The options that a player can choose from, and how a search splits them when two clash.
// Options are known here by their positions. search.stet, goal.stet and shortest.stet all use this.

import bitset { BitSet }

// The options that suit the player, and for each of the game's options, those that it can't be on
// together with.
pub type Menu { pub readonly suitable: BitSet, pub readonly rivals: List<BitSet> }
  claim every option: Int {
    if @suitable.has(option) { 0 <= option < @rivals.size }
  }

pub fn Menu.new(take suitable: BitSet, take rivals: List<BitSet>) -> Menu {
  proved require every option: Int {
    if suitable.has(option) { 0 <= option < rivals.size }
  }

  Menu { suitable, rivals }
}

pub fn Menu.clashes(self, option: Size, settings: BitSet) -> Bool {
  option < @rivals.size and @rivals[option].has_any(settings)
}

pub fn Menu.clashing(self, settings: BitSet) -> List<Size> {
  settings.list().filter(option => @clashes(option, settings))
}

pub spec fn Menu.is_compatible(self, settings: BitSet) -> Bool {
  every option: Size {
    if settings.has(option) { not @clashes(option, settings) }
  }
}

// Each of the settings suits the player, and no two of them clash.
pub spec fn Menu.allows(self, settings: BitSet) -> Bool {
  is_within(settings, @suitable) and @is_compatible(settings)
}

pub spec fn is_within(part: BitSet, whole: BitSet) -> Bool {
  every option: Int {
    if part.has(option) { whole.has(option) }
  }
}

// ## Splitting

// How often a search has split on each option.
pub type Splits = Map<Size, Int>

// How many splits a search may make before its answer is cut short.
//
// A report may spend this on each of 500 profiles. Each side of a split has at least one option
// fewer, and it takes two to clash, so nine options with rivals can't need more than 255 splits.
pub const usual_patience = 500

// Returns what's allowed without the option's rivals, and what's allowed without the option itself.
pub fn split(option: Size, menu: Menu, allowed: BitSet) -> (BitSet, BitSet) {
  proved require allowed.has(option) and menu.clashes(option, allowed)
  proved require is_within(allowed, menu.suitable)
  claim is_smaller(menu, result.0, allowed) and is_smaller(menu, result.1, allowed)

  // The split misses nothing: compatible settings lack either the option or all of its rivals.
  claim every other: BitSet {
    if is_within(other, allowed) and menu.is_compatible(other) {
      is_within(other, result.0) or is_within(other, result.1)
    }
  }

  var without_rivals = copy allowed, without_option = copy allowed
  without_rivals.remove_all(menu.rivals[option])
  without_option.remove(option)
  proof one_fewer(menu, without_rivals, allowed)
  (without_rivals, without_option)
}

// ## Why a search ends

pub spec fn count_among(menu: Menu, chosen: BitSet) -> Int {
  range_list(0, menu.rivals.size).count(option => chosen.has(option))
}

spec fn is_smaller(menu: Menu, fewer: BitSet, more: BitSet) -> Bool {
  is_within(fewer, more) and 0 <= count_among(menu, fewer) < count_among(menu, more)
}

proof fn one_fewer(menu: Menu, fewer: BitSet, more: BitSet) {
  require is_within(fewer, more)
  require any option in 0..menu.rivals.size { more.has(option) and not fewer.has(option) }
  claim is_smaller(menu, fewer, more)
}
