import random
import ./course { Stage }
import ./samples { barred, clear, menu_of }

fn best_plan(course: Course, menu: Menu) -> Plan {
  without_spare_options(run(course, menu).best, course, menu)
}

test "an early choice is undone for the sake of a later scene" {
  plan = best_plan(Course([barred([0, 1], [1]), barred([2], [2])]), menu_of(3, [(0, 2)]))
  expect plan.settings.list() == [1, 2] and plan.way.route == [0, 1, 2]
}

test "two scenes that need rival options stop the player at the second" {
  plan = best_plan(Course([barred([0], [1]), barred([1], [2])]), menu_of(2, [(0, 1)]))
  expect plan.settings.list() == [0] and plan.way.route == [0, 1]
}

test "an option that doesn't suit the player isn't used" {
  menu = Menu(BitSet.of([1]), [BitSet(), BitSet()])
  expect best_plan(Course([barred([0], [1])]), menu).way.route == [0]
}

test "an option that a later one makes needless is left out" {
  plan = best_plan(Course([barred([0, 1], [1]), barred([1], [2])]), menu_of(2, []))
  expect plan.settings.list() == [1]
}

// Each fork has an untested way, and one that needs its own option.
fn forks(options: [Size]) -> Course {
  var stages = List<Stage>()
  for option in options {
    at = stages.size
    stages.push(clear([at + 1, at + 2]))
    stages.push(barred([option], [at + 3]))
    stages.push(Stage { ..clear([at + 3]), is_tested: false })
  }

  Course(stages)
}

test "only the count of untested scenes is limited by patience" {
  (course, menu) = (forks([0, 1, 1]), menu_of(2, [(0, 1)]))
  expect run(course, menu, patience: 1).best.way.score == Score { stop: 9, unknowns: 1 }
  expect run(course, menu, patience: 0).best.way.score == Score { stop: 9, unknowns: 3 }
  expect run(forks([1, 1]), menu, patience: 0).best.way.score == Score { stop: 6, unknowns: 0 }
}

test "unrelated pairs of rivals are each settled for the best, however many there are" (seed: u64) {
  // In each pair, one option avoids two untested scenes, and the other avoids one.
  var rng = random.new(seed), needed = List<Size>()
  pairs: List<(Size, Size)> = List.filled_by(40, pair => (2 * pair, 2 * pair + 1))
  for (a, b) in pairs {
    needed += [a, b, if rng.below(2) == 0 { a } else { b }]
  }

  rng.shuffle(edit needed)
  expect best_plan(forks(needed), menu_of(80, pairs)).way.score.unknowns == 40
}

// Trying every combination would take 2^60 steps.
test "a clash that can't be resolved is found behind sixty that can" {
  var stages = List<Stage>(), clashes = List<(Size, Size)>()
  for fork in 0..60 {
    // Each of two rivals opens one of two scenes, and either may be left for a way that needs 122.
    (at, a, b) = (fork * 5, fork * 2, fork * 2 + 1)
    stages.push(barred([122], [at + 1, at + 2]))
    stages.push(barred([a], [at + 3, at + 4]))
    stages.push(barred([122], [at + 3, at + 4]))
    stages.push(barred([b], [at + 5]))
    stages.push(barred([122], [at + 5]))
    clashes.push((a, b))
  }

  stages.push(barred([120], [301]))
  stages.push(barred([121], [302]))
  clashes.push((120, 121))
  expect best_plan(Course(stages), menu_of(123, clashes)).way.score.stop == 301
}

test "a search among nine options with rivals is never cut short" (seed: u64) {
  var rng = random.new(seed), clashes = List<(Size, Size)>()
  odds = 1 + rng.below(5)
  for b in 0..9 {
    for a in 0..b {
      if rng.below(odds) == 0 { clashes.push((a, b)) }
    }
  }

  needed: List<Size> = List.filled_by(60, _ => rng.below(20))
  expect not run(forks(needed), menu_of(20, clashes)).is_cut_short()
}
