// A game as one player meets it, and how far they get through it with given settings.
// Scenes and options are known here by their positions, and settings are a set of options.

import bitset { BitSet }

// A demand that the player doesn't meet, with the options that replace it in its scene. A check
// only lists it as a barrier if it would have to be dropped (diagnosis.stet).
pub data Hurdle { ability: Text, removed_by: BitSet }

// `next` lists the scenes that the player may go on to. A scene that hasn't been tested has no
// known hurdles, so routes may run through it, but they're charged for it (see Score).
pub data Stage { is_tested: Bool, hurdles: List<Hurdle>, next: List<Size> }

// A change that the game's makers could make. `drop_demand` takes one demand out of one scene,
// `skip_scenes` lets players skip each scene from the first to the last, and `drop_everywhere`
// takes a demand out of every scene.
pub type Fix = drop_demand(Size, Text) | skip_scenes(Size, Size) | drop_everywhere(Text)

fn Fix.removes(self, at: Size, hurdle: Hurdle) -> Bool {
  match self {
    :drop_demand(scene, ability) => scene == at and ability == hurdle.ability
    :skip_scenes(first, last) => first <= at <= last
    :drop_everywhere(ability) => ability == hurdle.ability
  }
}

// Play begins at scene 0, and `stages.size` stands for the end of the game. While `supposed` has a
// fix, the course is as it would be after that fix.
pub type Course { pub readonly stages: List<Stage>, pub supposed: Fix? = none }
  claim leads_onward(@stages)

pub spec fn leads_onward(stages: [Stage]) -> Bool {
  every at, stage in stages {
    stage.next.size > 0 and every to in stage.next { at < to <= stages.size }
  }
}

pub fn Course.new(take stages: List<Stage>) -> Course {
  proved require leads_onward(stages)

  Course { stages }
}

// Returns true if `at` is a scene with no known hurdle that the settings leave in place.
pub fn Course.is_open(self, at: Size, settings: BitSet) -> Bool {
  at < @stages.size and @stages[at].hurdles.all(hurdle => @is_removed(at, hurdle, settings))
}

pub fn Course.is_removed(self, at: Size, hurdle: Hurdle, settings: BitSet) -> Bool {
  hurdle.removed_by.has_any(settings) or (@supposed is some(fix) and fix.removes(at, hurdle))
}

pub fn Course.is_unknown(self, at: Size) -> Bool { at < @stages.size and not @stages[at].is_tested }

// A route lists scenes from the start to where it stops, which may be the end of the game.
pub spec fn Course.is_route(self, route: [Size], settings: BitSet) -> Bool {
  route.size > 0 and route[0] == 0 and every k in 1..route.size {
    @is_open(route[k - 1], settings) and @stages[route[k - 1]].next.has(route[k])
  }
}

pub spec fn Course.reaches(self, at: Size, settings: BitSet) -> Bool {
  any route: List<Size> { @is_route(route, settings) and route[route.size - 1] == at }
}

// How good a route is: where it stops, and how many untested scenes it has.
pub data Score { stop: Size, unknowns: Size }

pub fn Score.beats(self, other: Score) -> Bool {
  @stop > other.stop or (@stop == other.stop and @unknowns < other.unknowns)
}

// The best score with the same stop and the same verdict. To beat it, a route has to get further,
// or be the first to reach the end with no untested scene.
pub fn Course.ceiling(self, score: Score) -> Score {
  is_unknown = score.stop >= @stages.size and score.unknowns > 0
  Score { stop: score.stop, unknowns: if is_unknown { 1 } else { 0 } }
}

pub spec fn Course.is_score(self, score: Score, route: [Size]) -> Bool {
  route.size > 0
    and score.stop == route[route.size - 1]
    and score.unknowns == route.count(at => @is_unknown(at))
}

// No route that these settings open has a better score.
pub spec fn Course.is_unbeaten(self, score: Score, settings: BitSet) -> Bool {
  every route: List<Size> {
    if @is_route(route, settings) {
      route[route.size - 1] < score.stop
        or (route[route.size - 1] == score.stop
          and route.count(at => @is_unknown(at)) >= score.unknowns)
    }
  }
}

// `walls` has each scene that the player can get to with these settings, and can't pass.
pub spec fn Course.has_walls(self, walls: BitSet, settings: BitSet) -> Bool {
  every route: List<Size> {
    if @is_route(route, settings) {
      stop = route[route.size - 1]
      stop >= @stages.size or @is_open(stop, settings) or walls.has(stop)
    }
  }
}

pub data Way { route: List<Size>, score: Score }

// Returns the route that gets furthest, and of those, one with the fewest untested scenes.
// Adds to `walls` each scene that the player can get to and can't pass.
pub fn Course.best_way(self, settings: BitSet, edit walls: BitSet) -> Way {
  claim @is_route(result.route, settings) and @is_score(result.score, result.route)
  claim @is_unbeaten(result.score, settings) and not @is_open(result.score.stop, settings)
  claim @has_walls(walls, settings) and every at: Int { walls.has(at) or not (old walls).has(at) }

  arrivals = @arrivals(settings, edit walls)
  var stop = @stages.size
  while arrivals[stop] is none { stop -= 1 }

  arrival = arrivals[stop] else panic("the loop stops at an arrival")
  score = Score { stop, unknowns: arrival.unknowns }
  prove @is_unbeaten(score, settings) and @has_walls(walls, settings) by {
    prove every route: List<Size> {
      if @is_route(route, settings) { @covers(arrivals, route) }
    } by {
      every_route_is_covered(self, settings, arrivals, route)
    }
  }

  prove not @is_open(stop, settings)

  Way { route: @route_to(stop, arrivals, settings), score }
}

// Returns a route that stops at this scene, or none if the settings don't get the player there.
pub fn Course.way_to(self, at: Size, settings: BitSet) -> List<Size>? {
  require at < @stages.size
  claim if result is some(route) { @is_route(route, settings) and route[route.size - 1] == at }
  claim (result is not none) == @reaches(at, settings)

  var walls = BitSet()
  arrivals = @arrivals(settings, edit walls)
  if arrivals[at] is none { return none }
  @route_to(at, arrivals, settings)
}

// The best route to a scene comes from `previous`, and has this many untested scenes.
data Arrival { previous: Size, unknowns: Size }

fn Course.toll(self, at: Size) -> Size {
  if @is_unknown(at) { 1 } else { 0 }
}

// Returns the best arrival at each scene and at the end, or none where the player can't get there.
// Links only lead onward, so one pass settles them all.
fn Course.arrivals(self, settings: BitSet, edit walls: BitSet) -> List<Arrival?> {
  claim @are_real(result, settings)
  claim every at in 0..@stages.size { @is_followed(result, settings, at) }
  claim every at in 0..@stages.size {
    result[at] is none or @is_open(at, settings) or walls.has(at)
  }

  claim every at: Int { walls.has(at) or not (old walls).has(at) }

  var arrivals = List<Arrival?>.filled(@stages.size + 1, none)
  arrivals[0] = Arrival { previous: 0, unknowns: @toll(0) }
  for at, stage in @stages {
    // Every arrival so far is real.
    invariant @are_real(arrivals, settings)

    // No link from an earlier scene has been missed.
    invariant every done in 0..at { @is_followed(arrivals, settings, done) }
    invariant every to, known in arrivals {
      if to > 0 and known is some(way) { way.previous < at }
    }

    here = arrivals[at] else continue
    if not @is_open(at, settings) {
      walls.add(at)
      continue
    }

    for k, to in stage.next {
      invariant @are_real(arrivals, settings) and arrivals[at] == some(here)
      invariant every done in 0..at { @is_followed(arrivals, settings, done) }

      invariant every j in 0..k { @is_linked(arrivals, here, stage.next[j]) }

      unknowns = here.unknowns + @toll(to)
      if arrivals[to] is some(known) and known.unknowns <= unknowns { continue }
      arrivals[to] = Arrival { previous: at, unknowns }
    }
  }

  arrivals
}

fn Course.route_to(self, at: Size, arrivals: [Arrival?], settings: BitSet) -> List<Size> {
  proved require @are_real(arrivals, settings) and at < arrivals.size and arrivals[at] is not none
  claim @is_route(result, settings) and result[result.size - 1] == at
  claim arrivals[at] is some(own) and own.unknowns == result.count(scene => @is_unknown(scene))
  claim terminates
  decreases at

  if at == 0 { return [0] }

  arrival = arrivals[at] else panic("a route only leads to an arrival")

  // allow(deep-input): each call is for an earlier scene, and a build has a limited number.
  var route = @route_to(arrival.previous, arrivals, settings)
  route.push(at)
  route
}

// ## Why the arrivals are right

// Each arrival follows a link from an open scene that has an arrival too.
spec fn Course.are_real(self, arrivals: [Arrival?], settings: BitSet) -> Bool {
  arrivals.size == @stages.size + 1
    and (arrivals[0] is some(start) and start.unknowns == @toll(0))
    and every at in 1..arrivals.size {
      if arrivals[at] is some(arrival) {
        arrival.previous < at
          and @is_open(arrival.previous, settings)
          and @stages[arrival.previous].next.has(at)
          and arrivals[arrival.previous] is some(before)
          and arrival.unknowns == before.unknowns + @toll(at)
      }
    }
}

// The arrival at `to` is at least as good as going on from `here`.
spec fn Course.is_linked(self, arrivals: [Arrival?], here: Arrival, to: Size) -> Bool {
  to < arrivals.size and arrivals[to] is some(there) and there.unknowns <= here.unknowns + @toll(to)
}

// If the player can pass this scene, each of its links has been taken into account.
spec fn Course.is_followed(self, arrivals: [Arrival?], settings: BitSet, at: Size) -> Bool {
  if at < arrivals.size and arrivals[at] is some(here) and @is_open(at, settings) {
    every to in @stages[at].next { @is_linked(arrivals, here, to) }
  } else {
    true
  }
}

// The route's last scene has an arrival that's at least as good as the route.
spec fn Course.covers(self, arrivals: [Arrival?], route: [Size]) -> Bool {
  route.last() is some(stop)
    and stop < arrivals.size
    and arrivals[stop] is some(arrival)
    and arrival.unknowns <= route.count(at => @is_unknown(at))
}

proof fn every_route_is_covered(
  course: Course,
  settings: BitSet,
  arrivals: [Arrival?],
  route: [Size],
) {
  require course.are_real(arrivals, settings) and course.is_route(route, settings)
  require every at in 0..course.stages.size { course.is_followed(arrivals, settings, at) }
  claim course.covers(arrivals, route)

  if route.size > 1 {
    every_route_is_covered(course, settings, arrivals, route[..route.size - 1])
  }
}
