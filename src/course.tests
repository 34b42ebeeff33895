import ./samples { barred, clear }

fn untested(next: [Size]) -> Stage { Stage { ..clear(next), is_tested: false } }

fn way(course: Course, settings: BitSet) -> Way {
  var walls = BitSet()
  course.best_way(settings, edit walls)
}

test "a hurdle stops the route until one of its options is on" {
  course = Course([clear([1]), barred([2, 3], [2]), clear([3])])
  expect way(course, BitSet.of([0, 1])).route == [0, 1]
  expect way(course, BitSet.of([3])).route == [0, 1, 2, 3]
}

test "a route goes around a hurdle" {
  course = Course([clear([1, 2]), barred([], [3]), clear([3])])
  expect way(course, BitSet()).route == [0, 2, 3]
}

test "a long tested route is better than a short untested one" {
  course = Course([clear([1, 2]), untested([4]), clear([3]), clear([4])])
  expect way(course, BitSet()) == Way { route: [0, 2, 3, 4], score: Score { stop: 4, unknowns: 0 } }
}

test "untested scenes that can't be avoided are counted" {
  course = Course([untested([1]), untested([2]), barred([], [3])])
  expect way(course, BitSet()).score == Score { stop: 2, unknowns: 2 }
}

test "the walls are the barred scenes that the player can get to" {
  var walls = BitSet()
  course = Course([clear([1, 3]), barred([], [2]), barred([], [4]), barred([], [4])])
  _ = course.best_way(BitSet(), edit walls)
  expect walls.list() == [1, 3]
}

test "a supposed fix opens just what it names" {
  var course = Course([barred([], [1]), barred([], [2])])
  course.supposed = :drop_demand(0, "sight")
  expect way(course, BitSet()).score.stop == 0
  course.supposed = each(Fix.drop_demand(0, "hearing"), Fix.skip_scenes(0, 0))
  expect way(course, BitSet()).score.stop == 1
  course.supposed = :drop_everywhere("hearing")
  expect way(course, BitSet()).score.stop == 2
}
