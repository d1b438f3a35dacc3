// Projects whose prices take turns along the curve, so that many tasks are hurried on and off.

import ./crashing { Change, Curve, Dependency }
import ./examples { steps_of }
import ./test/shapes { Shape, in_a_row, phase, with_side_tasks }

fn curve_of(given: Shape) -> Curve { crashing.cost_curve(given.tasks, given.dependencies) }

test "two phases take turns" {
  curve = curve_of(in_a_row([phase(3, 2), phase(3, 3)]))
  expect steps_of(curve) == [(6, 5, 0, 2), (5, 4, 2, 3), (4, 3, 5, 4), (3, 1, 9, 6), (1, 0, 21, 9)]
  expect curve.changes(curve.steps[3]) == [0, 1, 2, 5, 6].map(task => Change { task, by: -1 })

  plan = curve.plan_for_deadline(2)
  expect plan.durations == [1, 1, 1, 0, 1, 1, 1] and plan.cost == 15
}

test "a chain with side tasks" {
  curve = curve_of(with_side_tasks([1, 4, 3, 2]))
  expect steps_of(curve) == [(40, 35, 0, 1), (35, 20, 5, 5)]

  plan = curve.plan_for_deadline(28)
  expect plan.durations == [5, 5, 8, 10, 23, 18, 10, 0] and plan.cost == 40
}

test "a milestone changes no cost" {
  phases = [phase(3, 10), phase(3, 11), phase(3, 12)]
  var dependencies = List<Dependency>()
  for then in 3..9 {
    for place in 0..3 {
      dependencies.push(Dependency { first: 3 * (then / 3 - 1) + place, then })
    }
  }

  task_by_task = curve_of(Shape { tasks: phases.flat_map(members => members), dependencies })
  curve = curve_of(in_a_row(phases))
  expect curve.steps == task_by_task.steps
  expect curve.steps.map(step => (step.from, step.to)) == List.filled_by(9, at => (9 - at, 8 - at))
  expect curve.steps.map(step => step.price) == [10, 11, 12, 20, 22, 24, 30, 33, 36]
  expect curve.cost_for_deadline(4) == 75
}
