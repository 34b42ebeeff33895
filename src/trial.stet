// One player's way through a build as it is today, and which fixes would help them.

import ./advice { Verdict }
import ./course { Course, Fix }
import ./gain { Gain }
import ./game { Build, Player }
import ./search { Menu, Search }

pub type Trial { seen: Course, menu: Menu, today: Search }

pub fn Trial.new(build: Build, player: Player) -> Trial {
  claim if advice.advise(build, player) returns given {
    result.route() == given.route and result.verdict() == given.verdict
  }

  (seen, menu) = (build.course_for(player), build.menu_for(player))
  Trial { today: search.run(seen, menu), seen, menu }
}

pub fn Trial.route(self) -> [Size] { @today.best.way.route }
pub fn Trial.verdict(self) -> Verdict { advice.verdict_of(@today.best.way.score, @seen) }

// Only a fix at one of the search's walls can help.
pub fn Trial.helpful_fixes(edit self) -> Map<Fix, Gain> {
  var gains = Map<Fix, Gain>()
  if @verdict() is :can_finish { return gains }

  walls = @today.walls.list()
  @add_scene_fixes(edit gains, walls)
  for ability in Set.of(walls.flat_map(at => @abilities_at(at))) {
    fix = Fix.drop_everywhere(ability)
    gains[fix] = @gain_from(fix) else continue
  }

  gains
}

// If skipping a whole run of scenes doesn't help, then no fix within it does. So this halves the
// walls until it has single scenes, which are the only skips that it reports.
fn Trial.add_scene_fixes(edit self, edit gains: Map<Fix, Gain>, walls: [Size]) {
  first = walls.first() else return
  skip = Fix.skip_scenes(first, walls[walls.size - 1])
  gained = @gain_from(skip) else return
  if walls.size > 1 {
    // allow(may-not-terminate): each call has half as many walls.
    @add_scene_fixes(edit gains, walls[..walls.size / 2])
    @add_scene_fixes(edit gains, walls[walls.size / 2..])
    return
  }

  gains[skip] = gained
  for ability in @abilities_at(first) {
    fix = Fix.drop_demand(first, ability)
    gains[fix] = @gain_from(fix) else continue
  }
}

fn Trial.abilities_at(self, at: Size) -> List<Text> {
  @seen.stages[at].barriers.map(barrier => barrier.ability)
}

fn Trial.gain_from(edit self, fix: Fix) -> Gain? {
  @seen.supposed = fix
  after = search.run(@seen, @menu).best.way.score
  @seen.supposed = none

  is_further = after.stop > @today.best.way.score.stop
  match advice.verdict_of(after, @seen) {
    :can_finish => :finishes
    :unknown if is_further => :becomes_unknown
    :blocked if is_further => :gets_further
    :unknown | :blocked => none
  }
}
