// A player's work list: the fewest demands that would have to go for them to be no longer blocked.

import json { Json }
import ./advice { Advice }
import ./cost
import ./finding { Finding }
import ./game { Build, Demand, Level, Player }
import ./shortest { Shortest }

pub data WorkList is Json { work: List<Entry>, after: Finding, cut_short: Bool? }
pub data Entry { chapter: Text, scene: Text, ability: Text, demanded: Level, player_has: Level }

pub fn list_for(build: Build, player: Player) -> WorkList {
  relief = relief_for(build, player)
  WorkList {
    work: relief.dropped.map(demand => entry_for(demand, build, player)),
    after: finding.describe(relief.given, relief.eased, player),
    cut_short: advice.mark(relief.is_cut_short),
  }
}

fn entry_for(demand: Demand, build: Build, player: Player) -> Entry {
  scene = build.scenes[demand.at]
  demands = scene.demands else panic("only a tested scene has demands")
  Entry {
    chapter: scene.chapter,
    scene: scene.name,
    ability: demand.ability,
    demanded: demands[demand.ability],
    player_has: player.level(demand.ability),
  }
}

// `eased` is the build without the dropped demands, and `given` is what a check of it advises.
pub data Relief { dropped: List<Demand>, eased: Build, given: Advice, is_cut_short: Bool }

pub fn relief_for(build: Build, player: Player) -> Relief {
  // A search that's cut short might find work for a player who needs none.
  found = if is_blocked(build, player) {
    shortest.find(build, player)
  } else {
    Shortest { demands: [], is_cut_short: false }
  }

  // It may also list a demand that a check of the eased build then does without. Leaving that out
  // may change the check's route again, but the list gets shorter each time.
  var dropped = copy found.demands
  loop {
    eased = build.without(dropped)
    given = advice.advise(eased, player)
    needed = cost.in_the_way(given.route, build, player, given.settings)
    if needed.size == dropped.size {
      return Relief {
        dropped: needed,
        eased,
        given,
        is_cut_short: found.is_cut_short or given.is_cut_short,
      }
    }

    dropped = needed
  }
}

fn is_blocked(build: Build, player: Player) -> Bool {
  cost.at_least(build, player).drops > 0 or advice.verdict_for(build, player) is :blocked
}
