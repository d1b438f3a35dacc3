// Worked examples of a curve's steps, and of what each step changes.

import crashing { Change, ImpossibleDeadline, Plan, Step }
import ./helpers/answers { steps_of }
import ./helpers/generators { bridge, in_a_row, phase, with_side_tasks }
import ./helpers/samples { curve_of, sample }

test "a speedup that's no longer needed is refunded" {
  expect curve_of(bridge()).steps == [
    Step { from: 12, to: 11, cost: 0, price: 1 },
    Step { from: 11, to: 10, cost: 1, price: 3 + 3 - 1 },
    Step { from: 10, to: 8, cost: 6, price: 3 + 3 },
    Step { from: 8, to: 7, cost: 18, price: 10 + 10 },
  ]
}

test "a project that can't be hurried has no steps" {
  curve = curve_of(each(sample([]), sample([(3, 3, 9)])))
  expect curve.steps.is_empty() and curve.fastest_finish() == curve.normal_finish
  expect curve.cost_for_deadline(curve.normal_finish) == 0
  expect curve.cost_for_deadline(curve.normal_finish - 1) fails ImpossibleDeadline { .. }
}

test "two phases take turns" {
  curve = curve_of(in_a_row([phase(3, 2), phase(3, 3)]))
  expect steps_of(curve) == [(6, 5, 0, 2), (5, 4, 2, 3), (4, 3, 5, 4), (3, 1, 9, 6), (1, 0, 21, 9)]
  expect curve.changes(curve.steps[3]) == [0, 1, 2, 5, 6].map(task => Change { task, by: -1 })

  plan = curve.plan_for_deadline(2)
  expect plan.durations == [1, 1, 1, 0, 1, 1, 1] and plan.cost == 15
}

test "a chain with side tasks" {
  curve = curve_of(with_side_tasks([1, 4, 3, 2]))
  expect steps_of(curve) == [(40, 35, 0, 1), (35, 20, 5, 5)]

  plan = curve.plan_for_deadline(28)
  expect plan.durations == [5, 5, 8, 10, 23, 18, 10, 0] and plan.cost == 40
}

test "a step says which tasks it hurries and which it relaxes" {
  curve = curve_of(bridge())
  expect curve.changes(curve.steps[0]) == [Change { task: 2, by: -1 }]
  expect curve.changes(curve.steps[1])
    == [Change { task: 0, by: -1 }, Change { task: 2, by: 1 }, Change { task: 4, by: -1 }]
  expect curve.plan_for_deadline(10)
    == Plan { durations: [3, 7, 4, 7, 3], starts: [0, 0, 3, 3, 7], finish: 10, cost: 6 }
}

test "a step that isn't the curve's own covers only the part of the curve that it leads down" {
  curve = curve_of(sample([(6, 3, 1)]))
  (least, most) = (Int.min_value(), Int.max_value())
  spans = [(least, 0), (0, most), (least, most), (4, 5), (5, 4), (4, least), (most, least)]
  changes = spans.map(((from, to)) => curve.changes(Step { from, to, cost: 0, price: 0 }))
  expect changes.map(list => list.map(change => change.by)) == [[], [], [], [], [-1], [-1], [-3]]
}

test "a speedup that's undone within a span isn't listed" {
  expect curve_of(bridge()).changes(Step { from: 12, to: 10, cost: 0, price: 0 })
    == [Change { task: 0, by: -1 }, Change { task: 4, by: -1 }]
}
