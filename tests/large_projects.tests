// Projects of thousands of tasks, and the work and memory that they take. The scripts in test/ run
// the ones that are too slow for here.

import crashing { Step, Task }
import ./helpers/answers { refusal_of, steps_of }
import ./helpers/generators { Family, random_turns }
import ./helpers/measures { weighed_curve, work_in }
import ./helpers/samples { Sample, curve_of, ff, linked, sample, ss }

test "a very long chain and a very wide project are solved" {
  count = 20_000
  tasks = List.filled_by(count, task => (3, 1, 1 + task % 2))
  chain = curve_of(sample(tasks, List.filled_by(count - 1, task => (task, task + 1))))
  expect chain.steps == [
    Step { from: 60_000, to: 40_000, cost: 0, price: 1 },
    Step { from: 40_000, to: 20_000, cost: 20_000, price: 2 },
  ]

  expect chain.plan_for_budget(20_003).finish == 39_999
  expect curve_of(sample(tasks)).steps == [Step { from: 3, to: 1, cost: 0, price: 30_000 }]
}

test "a very long chain is solved, with a date on every task" {
  count = 20_000
  links = List.filled_by(count - 1, task => (task, task + 1))
  given = sample(List.filled(count, (3, 1, 1)), links)
  curve = curve_of(given.with_dates(List.filled_by(count, task => min(2 * task, task + 100))))
  expect curve.steps == [Step { from: 60_000, to: 20_100, cost: 0, price: 1 }]
  expect curve.plan_for_deadline(20_100).starts[100] == 200
}

test "a pipeline of thousands of tasks is solved" {
  count = 2000
  tasks = List.filled_by(count, task => (10, 6, 1 + task % 2))
  links = List.filled_by(2 * (count - 1), at => (at / 2, [ss, ff][at % 2], 2, at / 2 + 1))
  expect steps_of(curve_of(linked(tasks, links))) == [(4008, 4004, 0, 3000)]
}

test "a chain can cross thousands of tasks backward" {
  count = 20_001
  tasks = List.filled_by(count, task => if task % 2 == 0 { (5, 4, 1) } else { (2, 0, 0) })
  links = List.filled_by(count - 1, task => (task, [ff, ss][task % 2], 0, task + 1))
  curve = curve_of(linked(tasks, links))
  expect steps_of(curve) == [(30_005, 20_004, 0, 1)]
  expect refusal_of(curve, 20_003).chain.backward_tasks.size == 10_000
}

// The yardstick is the same project with nothing to hurry, whose curve has no steps.
test "a curve's memory and a plan's work go with the project's size, however prices take turns" {
  set_time_limit(120s)
  given = random_turns(each(Family.all), 1200, each(0..4))
  fixed = Sample { ..given, tasks: given.tasks.map(task => Task { ..task, shortest: task.normal }) }
  (curve, bytes) = weighed_curve(given)
  (plain, plain_bytes) = weighed_curve(fixed)
  allowed = 4 * work_in(() => _ = plain.plan_for_budget(0))
  for at in 0..curve.steps.size by curve.steps.size / 20 {
    step = curve.steps[at]
    expect work_in(() => _ = curve.plan_for_deadline(step.to)) <= allowed
    expect work_in(() => _ = curve.plan_for_budget(step.cost)) <= allowed
    expect work_in(() => _ = curve.changes(step)) <= 2 * allowed
  }

  expect plain_bytes > 0 and bytes <= 10 * plain_bytes + 200 * curve.steps.size
}
