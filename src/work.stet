// A player's work list: the fewest demands that would have to go for them to be no longer blocked.

import bitset { BitSet }
import json { Json }
import ./advice { Advice }
import ./cost
import ./finding { Finding }
import ./game { Build, Demand, Level, Player, Scene }
import ./shortest { Shortest }

pub data WorkList is Json { work: List<Entry>, after: Finding, cut_short: Bool? }
pub data Entry { chapter: Text, scene: Text, ability: Text, demanded: Level, player_has: Level }

pub fn list_for(build: Build, player: Player) -> WorkList {
  claim any relief: Relief {
    relief.is_right(build, player) and shows(result, relief, build, player)
  }

  claim result.after.verdict is not :blocked
  claim result.work.is_empty() == (advice.true_verdict(build, player) is not :blocked)

  relief = relief_for(build, player)
  WorkList {
    work: relief.dropped.map(demand => entry_for(demand, build, player)),
    after: finding.describe(relief.given, relief.eased, player),
    cut_short: advice.mark(relief.is_cut_short),
  }
}

fn entry_for(demand: Demand, build: Build, player: Player) -> Entry {
  claim is_entry(result, demand, build, player)

  scene = build.scenes[demand.at]
  demands = scene.demands else panic("only a tested scene has demands")
  Entry {
    chapter: scene.chapter,
    scene: scene.name,
    ability: demand.ability,
    demanded: demands[demand.ability],
    player_has: player.level(demand.ability),
  }
}

// `eased` is the build without the dropped demands, and `given` is what a check of it advises.
pub data Relief { dropped: List<Demand>, eased: Build, given: Advice, is_cut_short: Bool }

pub fn relief_for(build: Build, player: Player) -> Relief {
  claim result.is_right(build, player)
  claim advice.advise(result.eased, player) returns _
  claim identical(result.given, advice.advise(result.eased, player))
  claim result.dropped.is_empty() == (advice.true_verdict(build, player) is not :blocked)

  // A search that's cut short might find work for a player who needs none.
  var listed = if is_blocked(build, player) {
    shortest.find(build, player)
  } else {
    Shortest { demands: [], is_cut_short: false }
  }

  proof nothing_to_drop(build, player)

  // It may also list a demand that a check of the eased build then does without. Leaving that out
  // may change the check's route again, but the list gets shorter each time.
  loop {
    invariant listed.demands.is_empty() == (advice.true_verdict(build, player) is not :blocked)
    invariant listed.demands.is_empty() or listed.is_right(build, player)

    eased = build.without(listed.demands)
    given = advice.advise(eased, player)
    proof same_ways(eased, listed.demands, build, player)
    proof check_keeps_to_list(given, eased, listed, build, player)
    needed = cost.in_the_way(given.route, build, player, given.settings)
    is_cut_short = listed.is_cut_short or given.is_cut_short
    if needed == listed.demands {
      return Relief { dropped: needed, eased, given, is_cut_short }
    }

    listed = Shortest { demands: needed, is_cut_short }
    prove cost.is_enough(listed.demands, build, player, given.settings, given.route)
  }
}

fn is_blocked(build: Build, player: Player) -> Bool {
  claim result == (advice.true_verdict(build, player) is :blocked)

  proof nothing_to_drop(build, player)
  cost.at_least(build, player).drops > 0 or advice.verdict_for(build, player) is :blocked
}

// ## The rules

pub spec fn Relief.is_right(self, build: Build, player: Player) -> Bool {
  (settings, route) = (@given.settings, @given.route)
  @eased.is_eased(build, @dropped)
    and advice.gets_through(@eased, player, settings, route)
    and (every demand in @dropped { cost.is_in_the_way(demand, route, build, player, settings) })
    and (@is_cut_short
      or cost.is_unbeaten(@dropped.size, advice.untested_on(route, build), build, player))
}

// The answer names the relief's demands, and `after` is a check of its eased build.
spec fn shows(answer: WorkList, relief: Relief, build: Build, player: Player) -> Bool {
  answer.work.size == relief.dropped.size
    and (every k, demand in relief.dropped { is_entry(answer.work[k], demand, build, player) })
    and answer.cut_short == (if relief.is_cut_short { some(true) } else { none })
    and (if advice.advise(relief.eased, player) returns given { identical(given, relief.given) })
    and if finding.find(relief.eased, player) returns checked { answer.after == checked }
}

spec fn is_entry(entry: Entry, demand: Demand, build: Build, player: Player) -> Bool {
  scene = build.scenes.get(demand.at) else return false
  entry.chapter == scene.chapter
    and entry.scene == scene.name
    and entry.ability == demand.ability
    and game.level_in(scene, demand.ability) == some(entry.demanded)
    and entry.player_has == (player.abilities.get(demand.ability) else 0)
}

// ## Lemmas

// A list is enough in just the ways that the build without it lets the player through.
pub proof fn same_ways(eased: Build, dropped: [Demand], build: Build, player: Player) {
  require eased.is_eased(build, dropped)
  claim every settings: BitSet {
    every route: List<Size> {
      advice.gets_through(eased, player, settings, route)
        == cost.is_enough(dropped, build, player, settings, route)
    }
  }

  claim every route: List<Size> {
    advice.untested_on(route, eased) == advice.untested_on(route, build)
  }

  prove every settings: BitSet {
    every at, scene in eased.scenes {
      eased.blocks(scene, player, settings) == any ability in build.left_in(at, player, settings) {
        not game.has_demand(dropped, at, ability)
      }
    }
  }
}

// The empty list is enough for just those who aren't blocked.
pub proof fn nothing_to_drop(build: Build, player: Player) {
  claim every settings: BitSet {
    every route: List<Size> {
      advice.gets_through(build, player, settings, route)
        == cost.is_enough([], build, player, settings, route)
    }
  }

  same_ways(build, [], build, player)
}

proof fn check_keeps_to_list(
  given: Advice,
  eased: Build,
  listed: Shortest,
  build: Build,
  player: Player,
) {
  require eased.is_eased(build, listed.demands)
  require if listed.demands.is_empty() {
    advice.true_verdict(build, player) is not :blocked
  } else {
    listed.is_right(build, player)
  }

  require given.verdict == advice.true_verdict(eased, player)
  require given.verdict is :blocked
    or advice.gets_through(eased, player, given.settings, given.route)
  require given.is_cut_short or advice.is_best_tested(given.route, eased, player)
  claim given.verdict is not :blocked
    and cost.is_enough(listed.demands, build, player, given.settings, given.route)
  claim cost.drops_on(given.route, build, player, given.settings) <= listed.demands.size
  claim listed.is_cut_short
    or given.is_cut_short
    or cost.is_unbeaten(listed.demands.size, advice.untested_on(given.route, build), build, player)

  same_ways(eased, listed.demands, build, player)
  nothing_to_drop(build, player)
  prove given.verdict is not :blocked
  cost.entries_are_needed(listed.demands, given.route, build, player, given.settings)
}
