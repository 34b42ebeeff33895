import ./samples { barred, menu_of }

test "a goal is met by another route, if the first one's option is in the way" {
  course = Course([barred([0], [1, 2]), barred([1], [3]), barred([2], [3]), barred([], [4])])
  menu = menu_of(5, [(1, 3), (0, 4)])
  goal = Goal { at: 3, needs: [BitSet.of([3])] }
  expect goal.settings_from(menu.suitable, course, menu)?.list() == some([0, 2, 3])
  expect Goal { at: 3, needs: [BitSet.of([4])] }.settings_from(menu.suitable, course, menu) is none
}

test "a goal doesn't need an option that another route does without" {
  course = Course([barred([0], [1, 2]), barred([1], [3]), barred([0], [3]), barred([], [4])])
  goal = Goal { at: 3, needs: [BitSet.of([2])] }
  expect goal.needed_of(BitSet.of([0, 1, 2]), course).list() == [0, 2]
}
