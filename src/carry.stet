// What a new build takes from the one that it's started from.

import ./game { Option }

// `scenes` are the new build's. An option that loses all of its scenes keeps an empty `only_in`,
// since with none it would work everywhere.
pub fn options(take older: List<Option>, scenes: Set<Text>) -> List<Option> {
  for edit option in older {
    if edit option.only_in is some(listed) { listed.retain(name => scenes.has(name)) }
  }

  older
}
