// Projects whose prices take turns along the curve, so that many tasks are hurried on and off.

import runtime
import tasks as running
import ./crashing { Change, Curve, Dependency, Task }
import ./examples { steps_of }
import ./tests/helpers/flow_model { FlowModel }
import ./tests/helpers/model { outcome_of }
import ./tests/helpers/generators { Family, in_a_row, phase, random_turns, with_side_tasks }
import ./tests/helpers/samples { Sample, curve_of }
import ./tests/helpers/varieties { dated, mixed }

test "two phases take turns" {
  curve = curve_of(in_a_row([phase(3, 2), phase(3, 3)]))
  expect steps_of(curve) == [(6, 5, 0, 2), (5, 4, 2, 3), (4, 3, 5, 4), (3, 1, 9, 6), (1, 0, 21, 9)]
  expect curve.changes(curve.steps[3]) == [0, 1, 2, 5, 6].map(task => Change { task, by: -1 })

  plan = curve.plan_for_deadline(2)
  expect plan.durations == [1, 1, 1, 0, 1, 1, 1] and plan.cost == 15
}

test "a chain with side tasks" {
  curve = curve_of(with_side_tasks([1, 4, 3, 2]))
  expect steps_of(curve) == [(40, 35, 0, 1), (35, 20, 5, 5)]

  plan = curve.plan_for_deadline(28)
  expect plan.durations == [5, 5, 8, 10, 23, 18, 10, 0] and plan.cost == 40
}

test "a milestone changes no cost" {
  phases = [phase(3, 10), phase(3, 11), phase(3, 12)]
  var dependencies = List<Dependency>()
  for then in 3..9 {
    for place in 0..3 {
      dependencies.push(Dependency { first: 3 * (then / 3 - 1) + place, then })
    }
  }

  task_by_task = curve_of(Sample { tasks: phases.flat_map(members => members), dependencies })
  curve = curve_of(in_a_row(phases))
  expect curve.steps == task_by_task.steps
  expect curve.steps.map(step => (step.from, step.to)) == List.filled_by(9, at => (9 - at, 8 - at))
  expect curve.steps.map(step => step.price) == [10, 11, 12, 20, 22, 24, 30, 33, 36]
  expect curve.cost_for_deadline(4) == 75
}

test "where prices take turns, plans are the cheapest, and changes lead between them" (seed: Int) {
  plain = random_turns(each(Family.phases, :side_tasks, :spanning_tasks), 48, seed)
  given = each(plain, dated(plain, seed), mixed(plain, seed))
  (curve, flows) = (curve_of(given), FlowModel(given))
  var durations = given.tasks.map(task => task.normal)
  for step in curve.steps {
    middle = (step.from + step.to) / 2
    expect outcome_of(given, curve.plan_for_deadline(middle).durations) == flows.best_at(middle)
    for change in curve.changes(step) { durations[change.task] += change.by }
    expect outcome_of(given, durations) == flows.best_at(step.to)
  }
}

// Counts the runtime's steps, which are the same on every machine.
fn work_in<E>(call: fn() fails E) -> Int {
  before = runtime.read(:test_steps) else panic("steps aren't counted")
  call()
  (runtime.read(:test_steps) else panic("steps aren't counted")) - before
}

// A project's curve, and the bytes that it holds.
fn weighed_curve(given: Sample) -> (Curve, Int) {
  running.isolated(limits: running.Limits { memory: 1 << 30 }, () => {
    before = runtime.read(:memory_left) else panic("memory isn't counted")
    curve = curve_of(given)
    (curve, before - (runtime.read(:memory_left) else panic("memory isn't counted")))
  })
}

// The yardstick is the same project with nothing to hurry, whose curve has no steps.
test "a curve's memory and a plan's work go with the project's size, however prices take turns" {
  set_time_limit(120s)
  given = random_turns(each(Family.all), 1200, each(0..4))
  fixed = Sample { ..given, tasks: given.tasks.map(task => Task { ..task, shortest: task.normal }) }
  (curve, bytes) = weighed_curve(given)
  (plain, plain_bytes) = weighed_curve(fixed)
  allowed = 4 * work_in(() => _ = plain.plan_for_budget(0))
  for at in 0..curve.steps.size by curve.steps.size / 20 {
    step = curve.steps[at]
    expect work_in(() => _ = curve.plan_for_deadline(step.to)) <= allowed
    expect work_in(() => _ = curve.plan_for_budget(step.cost)) <= allowed
    expect work_in(() => _ = curve.changes(step)) <= 2 * allowed
  }

  expect plain_bytes > 0 and bytes <= 10 * plain_bytes + 200 * curve.steps.size
}
