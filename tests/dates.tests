// Worked examples of tasks that wait for a date.

import crashing { Chain, Change, Plan }
import ./helpers/answers { refusal_of, steps_of }
import ./helpers/samples { curve_of, ff, fs, linked, sample, ss }

test "the steel" {
  curve = curve_of(linked([(10, 6, 100), (8, 5, 300)], [(0, fs, 0, 1)]).with_dates([0, 8]))
  expect steps_of(curve) == [(18, 16, 0, 100), (16, 13, 200, 300)]
  expect curve.changes(curve.steps[0]) == [Change { task: 0, by: -2 }]
  expect curve.plan_for_deadline(14)
    == Plan { durations: [8, 6], starts: [0, 8], finish: 14, cost: 800 }
  expect curve.plan_for_budget(499)
    == Plan { durations: [8, 8], starts: [0, 8], finish: 16, cost: 200 }
  expect refusal_of(curve, 12).chain == Chain { tasks: [1], not_before: 8, length: 13 }
}

test "a date holds up the normal plan, and a free task isn't hurried just to wait for it" {
  curve = curve_of(linked([(10, 6, 0), (8, 5, 300)], [(0, fs, 0, 1)]).with_dates([0, 12]))
  expect curve.plan_for_budget(0).starts == [0, 12]
  expect steps_of(curve) == [(20, 17, 0, 300)]
  expect curve.plan_for_deadline(18)
    == Plan { durations: [10, 6], starts: [0, 12], finish: 18, cost: 600 }
}

test "dates that hold nothing up" {
  (tasks, links) = ([(10, 6, 100), (8, 5, 300)], [(0, fs, 0, 1)])

  // At full speed, a date of 6 ties with the dependency.
  curve = curve_of(linked(tasks, links).with_dates([-5, each(3, 6)]))
  expect steps_of(curve) == [(18, 14, 0, 100), (14, 11, 400, 300)]
  expect curve.plan_for_deadline(12)
    == Plan { durations: [6, 6], starts: [0, 6], finish: 12, cost: 1000 }
  expect refusal_of(curve, 10) == refusal_of(curve_of(linked(tasks, links)), 10)
}

test "a task on its own" {
  curve = curve_of(sample([(10, 7, 50), (6, 2, 20)]).with_dates([0, 6]))
  expect steps_of(curve) == [(12, 10, 0, 20), (10, 8, 40, 70)]
  expect curve.plan_for_deadline(9)
    == Plan { durations: [9, 3], starts: [0, 6], finish: 9, cost: 110 }
}

test "a lead stops at the date" {
  curve = curve_of(linked([(6, 2, 10), (5, 4, 50)], [(0, fs, -4, 1)]).with_dates([0, 1]))
  expect steps_of(curve) == [(7, 6, 0, 10), (6, 5, 10, 50)]
  expect curve.plan_for_deadline(5)
    == Plan { durations: [5, 4], starts: [0, 1], finish: 5, cost: 60 }
}

test "the pipe comes late" {
  links = [(0, ss, 2, 1), (0, ff, 2, 1), (1, ss, 1, 2), (1, ff, 1, 2)]
  curve = curve_of(linked([(10, 6, 100), (8, 5, 300), (9, 6, 50)], links).with_dates([0, 5, 0]))
  expect curve.plan_for_budget(0).starts == [0, 5, 6]
  expect steps_of(curve) == [(15, 14, 0, 50), (14, 13, 50, 350), (13, 12, 400, 450)]
  expect curve.plan_for_deadline(13)
    == Plan { durations: [10, 7, 7], starts: [0, 5, 6], finish: 13, cost: 400 }
}

test "time counts from 0 though every date is later, and a lead may start before another's date" {
  curve = curve_of(linked([(4, 4, 0), (0, 0, 0)], [(0, ss, -7, 1)]).with_dates([10, 2]))
  expect curve.plan_for_budget(0)
    == Plan { durations: [4, 0], starts: [10, 3], finish: 14, cost: 0 }
}

test "a refusal names the date that its chain waits for, and the time that it takes from then" {
  curve = curve_of(linked([(10, 6, 100), (8, 5, 300)], [(0, fs, 0, 1)]).with_dates([0, 8]))
  expect "{refusal_of(curve, 12)}"
    == "can't finish by 12: task 1 can't start before 8, "
      + "and then tasks [1] take 5 even at full speed"
}

test "a chain that waits for a date can cross a task backward" {
  tasks = [(10, 8, 100), (4, 1, 0), (6, 5, 200)]
  given = linked(tasks, [(0, ff, 0, 1), (1, ss, 0, 2)]).with_dates([3, 1, 2])
  refusal = refusal_of(curve_of(given), 11)
  expect refusal.chain == Chain {
    tasks: [0, 1, 2],
    dependencies: [0, 1],
    backward_tasks: [1],
    not_before: 3,
    length: 12,
  }

  expect "{refusal}"
    == "can't finish by 11: task 0 can't start before 3, and then tasks [0, 1, 2] take at least 9, "
      + "and hurrying task 1 wouldn't help"
}

test "a refusal doesn't name a date that has already come" {
  curve = curve_of(sample([(10, 6, 100)]).with_dates([each(Int.min_value(), -5, 0)]))
  expect "{refusal_of(curve, 5)}" == "can't finish by 5: tasks [0] take 6 even at full speed"
}
