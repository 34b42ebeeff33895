// One player's way through a build as it is today, and which fixes would help them.

import ./advice { Verdict }
import ./course { Course, Fix }
import ./gain { Gain }
import ./game { Build, Player }
import ./menu { Menu }
import ./search { Search }

pub type Trial {
  pub readonly build: ProofOnly<Build>,
  pub readonly player: ProofOnly<Player>,
  seen: Course,
  menu: Menu,
  today: Search,
}
  claim @seen.supposed is none and gain.is_view(@seen.stages, @menu, @build, @player)
  claim gain.is_outlook(@today.best.way.score, @build, @player, none)
  claim search.is_bounded(
    @seen.ceiling(@today.best.way.score),
    @today.walls,
    @seen,
    @menu,
    @menu.suitable,
  )

pub fn Trial.new(build: Build, player: Player) -> Trial {
  claim identical(result.build, build) and identical(result.player, player)
  claim if advice.advise(build, player) returns given {
    result.route() == given.route
      and result.verdict() == given.verdict
      and result.is_cut_short() == given.is_cut_short
  }

  (seen, menu) = (build.course_for(player), build.menu_for(player))
  today = search.run(seen, menu)
  proof gain.best_score_is_outlook(today.best, seen, menu, build, player)
  Trial { build: proof_only(build), player: proof_only(player), seen, menu, today }
}

pub fn Trial.route(self) -> [Size] { @today.best.way.route }
pub fn Trial.verdict(self) -> Verdict { advice.verdict_of(@today.best.way.score, @seen) }
pub fn Trial.is_cut_short(self) -> Bool { @today.is_cut_short() }

// A skip of several scenes is only tried to rule out the fixes within it.
pub spec fn is_offered(fix: Fix) -> Bool {
  not (fix is :skip_scenes(first, last) and first != last)
}

// Only a fix at one of the search's walls can help.
pub fn Trial.helpful_fixes(edit self) -> Map<Fix, Gain> {
  claim every fix: Fix {
    result.get(fix)
      == if is_offered(fix) { gain.gain_of(old @build, old @player, fix) } else { none }
  }

  var gains = Map<Fix, Gain>()
  if @verdict() is :can_finish { return gains }

  walls = @today.walls.list()
  @add_scene_fixes(edit gains, walls)
  @add_helpful(edit gains, @drops_everywhere(walls))
  prove every fix: Fix {
    if is_offered(fix) { @is_accounted_for(fix, gains) }
  } by {
    gain.only_walls_matter(fix, @today.best.way.score, @today.walls, @seen, @menu, @build, @player)
  }

  gains
}

// If skipping a whole run of scenes doesn't help, then no fix within it does. So this halves the
// walls until it has single scenes, which are the only skips that it reports.
fn Trial.add_scene_fixes(edit self, edit gains: Map<Fix, Gain>, walls: [Size]) {
  proved require @verdict() is not :can_finish and @are_true(gains)
  proved require every at in walls { @today.walls.has(at) }
  proved require every j in 0..walls.size {
    every i in 0..j { walls[i] < walls[j] }
  }

  claim identical(self, old self) and @are_true(gains) and keeps(old gains, gains)
  claim every fix: Fix {
    if scene_of(fix) is some(at) and walls.has(at) { @is_accounted_for(fix, gains) }
  }

  first = walls.first() else return
  skip = Fix.skip_scenes(first, walls[walls.size - 1])
  gained = @gain_from(skip) else {
    prove every fix: Fix {
      if scene_of(fix) is some(at) and walls.has(at) { gain.gain_of(@build, @player, fix) is none }
    } by {
      if scene_of(fix) is some(at) and walls.has(at) {
        gain.part_helps_no_more(fix, skip, @build, @player)
      }
    }

    return
  }

  if walls.size > 1 {
    // allow(may-not-terminate): each call has half as many walls.
    @add_scene_fixes(edit gains, walls[..walls.size / 2])
    @add_scene_fixes(edit gains, walls[walls.size / 2..])
    return
  }

  gains[skip] = gained
  @add_helpful(edit gains, @enough_to_drop(first).map(ability => Fix.drop_demand(first, ability)))
  prove every fix: Fix {
    if scene_of(fix) == some(first) { @is_accounted_for(fix, gains) }
  } by {
    gain.only_walls_matter(fix, @today.best.way.score, @today.walls, @seen, @menu, @build, @player)
  }
}

fn Trial.add_helpful(edit self, edit gains: Map<Fix, Gain>, fixes: [Fix]) {
  proved require @verdict() is not :can_finish
    and @are_true(gains)
    and every fix in fixes { is_offered(fix) and @is_worth_trying(fix) }
  claim identical(self, old self) and @are_true(gains) and keeps(old gains, gains)
  claim every fix in fixes { @is_accounted_for(fix, gains) }

  for fix in fixes { gains[fix] = @gain_from(fix) else continue }
}

// A fix for each ability that it may be enough to drop at any of these scenes.
fn Trial.drops_everywhere(self, walls: [Size]) -> List<Fix> {
  proved require every at in walls { @today.walls.has(at) }
  claim every fix in result { fix is :drop_everywhere(_) and @is_worth_trying(fix) }
  claim every at in walls {
    at < @seen.stages.size and every hurdle in @seen.stages[at].hurdles {
      if gain.could_open(:drop_everywhere(hurdle.ability), at, @seen.stages, @menu) {
        result.has(:drop_everywhere(hurdle.ability))
      }
    }
  }

  var fixes = Set<Fix>()
  for k, at in walls {
    invariant every fix in fixes { fix is :drop_everywhere(_) and @is_worth_trying(fix) }
    invariant every done in walls[..k] {
      done < @seen.stages.size and every hurdle in @seen.stages[done].hurdles {
        if gain.could_open(:drop_everywhere(hurdle.ability), done, @seen.stages, @menu) {
          fixes.has(:drop_everywhere(hurdle.ability))
        }
      }
    }

    for ability in @enough_to_drop(at) { fixes.add(:drop_everywhere(ability)) }
  }

  fixes.keys()
}

// Returns each of the scene's hurdles without which all the others have a suitable option.
fn Trial.enough_to_drop(self, at: Size) -> List<Text> {
  claim every ability in result {
    gain.could_open(:drop_everywhere(ability), at, @seen.stages, @menu)
  }

  claim at < @seen.stages.size and every hurdle in @seen.stages[at].hurdles {
    if gain.could_open(:drop_everywhere(hurdle.ability), at, @seen.stages, @menu) {
      result.has(hurdle.ability)
    }
  }

  hurdles = @seen.stages[at].hurdles
  stuck = hurdles.filter(hurdle => not hurdle.removed_by.has_any(@menu.suitable))
  abilities = hurdles.map(hurdle => hurdle.ability)
  abilities.filter(ability => stuck.all(hurdle => hurdle.ability == ability))
}

// A search is costly, so it's only made for a fix that could open one of the walls.
spec fn Trial.is_worth_trying(self, fix: Fix) -> Bool {
  any at: Size {
    @today.walls.has(at) and gain.could_open(fix, at, @seen.stages, @menu)
  }
}

fn Trial.gain_from(edit self, fix: Fix) -> Gain? {
  proved require @verdict() is not :can_finish and @is_worth_trying(fix)
  claim identical(self, old self) and result == gain.gain_of(@build, @player, fix)

  @seen.supposed = fix
  best = search.run(@seen, @menu, patience: 0).best  // The route isn't shown.
  proof gain.best_score_is_outlook(best, @seen, @menu, @build, @player)
  @seen.supposed = none

  after = best.way.score
  proof gain.gain_from_outlooks(@today.best.way.score, after, @build, @player, fix)
  is_further = after.stop > @today.best.way.score.stop
  match advice.verdict_of(after, @seen) {
    :can_finish => :finishes
    :unknown if is_further => :becomes_unknown
    :blocked if is_further => :gets_further
    :unknown | :blocked => none
  }
}

// ## What's known of the gains so far

spec fn Trial.are_true(self, gains: Map<Fix, Gain>) -> Bool {
  every fix: Fix {
    if gains.has(fix) {
      is_offered(fix) and gains.get(fix) == gain.gain_of(@build, @player, fix)
    }
  }
}

// The fix has been found, or wouldn't help.
spec fn Trial.is_accounted_for(self, fix: Fix, gains: Map<Fix, Gain>) -> Bool {
  gains.has(fix) or gain.gain_of(@build, @player, fix) is none
}

spec fn keeps(before: Map<Fix, Gain>, after: Map<Fix, Gain>) -> Bool {
  every fix: Fix {
    if before.has(fix) { after.has(fix) }
  }
}

spec fn scene_of(fix: Fix) -> Size? {
  match fix {
    :drop_demand(at, _) => at
    :skip_scenes(first, last) if first == last => first
    :skip_scenes(_, _) | :drop_everywhere(_) => none
  }
}
