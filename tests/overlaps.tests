// Worked examples of dependencies with kinds and lags.

import crashing { Chain, Change, Plan }
import ./helpers/answers { refusal_of, steps_of }
import ./helpers/samples { curve_of, ff, fs, linked, sf, ss }

test "concrete cures" {
  curve = curve_of(linked([(5, 3, 100), (4, 2, 300)], [(0, fs, 7, 1)]))
  expect steps_of(curve) == [(16, 14, 0, 100), (14, 12, 200, 300)]
  expect curve.plan_for_deadline(13)
    == Plan { durations: [3, 3], starts: [0, 10], finish: 13, cost: 500 }

  refusal = refusal_of(curve, 11)
  expect refusal.chain == Chain { tasks: [0, 1], dependencies: [0], length: 12 }
  expect "{refusal}" == "can't finish by 11: tasks [0, 1] take 12 even at full speed"
}

test "a lead stops at time 0" {
  curve = curve_of(linked([(6, 2, 10), (5, 4, 50)], [(0, fs, -4, 1)]))
  expect steps_of(curve) == [(7, 5, 0, 10), (5, 4, 20, 50)]
  expect curve.plan_for_deadline(4)
    == Plan { durations: [4, 4], starts: [0, 0], finish: 4, cost: 70 }
  expect refusal_of(curve, 3).chain == Chain { tasks: [1], dependencies: [], length: 4 }
}

test "the pipeline" {
  links = [(0, ss, 2, 1), (0, ff, 2, 1), (1, ss, 1, 2), (1, ff, 1, 2)]
  curve = curve_of(linked([(10, 6, 100), (8, 5, 300), (9, 6, 50)], links))
  expect curve.plan_for_budget(0).starts == [0, 4, 5]
  expect steps_of(curve) == [(14, 13, 0, 50), (13, 11, 50, 100), (11, 9, 250, 450)]
  expect curve.plan_for_budget(699)
    == Plan { durations: [8, 8, 8], starts: [0, 2, 3], finish: 11, cost: 250 }
  expect curve.plan_for_deadline(9)
    == Plan { durations: [6, 6, 6], starts: [0, 2, 3], finish: 9, cost: 1150 }
  expect refusal_of(curve, 8).chain == Chain { tasks: [0, 1, 2], dependencies: [0, 2], length: 9 }
}

test "hurrying does harm, even for free" {
  curve = curve_of(linked([(10, 8, 100), (4, 1, 0), (6, 5, 200)], [(0, ff, 0, 1), (1, ss, 0, 2)]))
  expect steps_of(curve) == [(12, 10, 0, 100), (10, 9, 200, 200)]
  expect curve.plan_for_deadline(9)
    == Plan { durations: [8, 4, 5], starts: [0, 4, 4], finish: 9, cost: 400 }

  refusal = refusal_of(curve, 8)
  expect refusal.chain
    == Chain { tasks: [0, 1, 2], dependencies: [0, 1], backward_tasks: [1], length: 9 }
  expect "{refusal}"
    == "can't finish by 8: tasks [0, 1, 2] take at least 9, and hurrying task 1 wouldn't help"
}

test "a refusal names each task whose duration was subtracted, even if that was 0" {
  tasks = [(9, 9, 0), (4, 1, 5), (7, 7, 0), (0, 0, 0), (3, 2, 1)]
  curve = curve_of(linked(tasks, [(0, ff, 0, 1), (1, ss, 0, 2), (2, ff, 0, 3), (3, ss, 0, 4)]))
  expect "{refusal_of(curve, 13)}"
    == "can't finish by 13: tasks [0, 1, 2, 3, 4] take at least 14, "
      + "and hurrying task 1 or task 3 wouldn't help"
}

test "a speedup is undone" {
  tasks = [(4, 2, 30), (7, 7, 0), (4, 3, 10), (7, 7, 0), (4, 2, 30)]
  curve = curve_of(linked(tasks, [(0, fs, 0, 2), (1, ff, 0, 2), (2, ss, 0, 3), (2, fs, 0, 4)]))
  expect steps_of(curve) == [(12, 11, 0, 10), (11, 10, 10, 50)]
  expect curve.changes(curve.steps[0]) == [Change { task: 2, by: -1 }]
  expect curve.changes(curve.steps[1])
    == [Change { task: 0, by: -1 }, Change { task: 2, by: 1 }, Change { task: 4, by: -1 }]
  expect refusal_of(curve, 9).chain
    == Chain { tasks: [1, 2, 3], dependencies: [1, 2], backward_tasks: [2], length: 10 }
}

test "start-to-finish, and an earlier task that ends last" {
  curve = curve_of(linked([(4, 2, 10), (3, 1, 7), (5, 3, 30)], [(0, fs, 0, 1), (1, sf, 2, 2)]))
  expect curve.plan_for_budget(0)
    == Plan { durations: [4, 3, 5], starts: [0, 4, 1], finish: 7, cost: 0 }
  expect steps_of(curve) == [(7, 6, 0, 7), (6, 5, 7, 10), (5, 4, 17, 40)]
  expect curve.plan_for_deadline(4)
    == Plan { durations: [2, 2, 4], starts: [0, 2, 0], finish: 4, cost: 57 }
  expect refusal_of(curve, 3).chain == Chain { tasks: [0, 1, 2], dependencies: [0, 1], length: 4 }
}

test "a cycle is refused, though starting both tasks at 0 would keep it" {
  expect curve_of(linked([(5, 5, 0); 2], [(0, ss, 0, 1), (1, ff, -3, 0)])) fails :cycle([0, 1])
}

test "of several dependencies, the one that binds changes" {
  curve = curve_of(linked([(5, 3, 10), (4, 2, 20)], [(0, fs, 1, 1), (0, fs, 3, 1), (0, ss, 7, 1)]))
  expect steps_of(curve) == [(12, 11, 0, 10), (11, 9, 10, 20)]
  expect curve.plan_for_deadline(9)
    == Plan { durations: [4, 2], starts: [0, 7], finish: 9, cost: 50 }
  expect refusal_of(curve, 8).chain == Chain { tasks: [0, 1], dependencies: [2], length: 9 }
}
