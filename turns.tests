// Projects whose prices take turns along the curve, so that many tasks are hurried on and off.

import runtime
import tasks as running
import ./crashing { Curve, Task }
import ./tests/helpers/flow_model { FlowModel }
import ./tests/helpers/generators { Family, random_turns }
import ./tests/helpers/model { outcome_of }
import ./tests/helpers/samples { Sample, curve_of }
import ./tests/helpers/varieties { dated, mixed }

test "where prices take turns, plans are the cheapest, and changes lead between them" (seed: Int) {
  plain = random_turns(each(Family.phases, :side_tasks, :spanning_tasks), 48, seed)
  given = each(plain, dated(plain, seed), mixed(plain, seed))
  (curve, flows) = (curve_of(given), FlowModel(given))
  var durations = given.tasks.map(task => task.normal)
  for step in curve.steps {
    middle = (step.from + step.to) / 2
    expect outcome_of(given, curve.plan_for_deadline(middle).durations) == flows.best_at(middle)
    for change in curve.changes(step) { durations[change.task] += change.by }
    expect outcome_of(given, durations) == flows.best_at(step.to)
  }
}

// Counts the runtime's steps, which are the same on every machine.
fn work_in<E>(call: fn() fails E) -> Int {
  before = runtime.read(:test_steps) else panic("steps aren't counted")
  call()
  (runtime.read(:test_steps) else panic("steps aren't counted")) - before
}

// A project's curve, and the bytes that it holds.
fn weighed_curve(given: Sample) -> (Curve, Int) {
  running.isolated(limits: running.Limits { memory: 1 << 30 }, () => {
    before = runtime.read(:memory_left) else panic("memory isn't counted")
    curve = curve_of(given)
    (curve, before - (runtime.read(:memory_left) else panic("memory isn't counted")))
  })
}

// The yardstick is the same project with nothing to hurry, whose curve has no steps.
test "a curve's memory and a plan's work go with the project's size, however prices take turns" {
  set_time_limit(120s)
  given = random_turns(each(Family.all), 1200, each(0..4))
  fixed = Sample { ..given, tasks: given.tasks.map(task => Task { ..task, shortest: task.normal }) }
  (curve, bytes) = weighed_curve(given)
  (plain, plain_bytes) = weighed_curve(fixed)
  allowed = 4 * work_in(() => _ = plain.plan_for_budget(0))
  for at in 0..curve.steps.size by curve.steps.size / 20 {
    step = curve.steps[at]
    expect work_in(() => _ = curve.plan_for_deadline(step.to)) <= allowed
    expect work_in(() => _ = curve.plan_for_budget(step.cost)) <= allowed
    expect work_in(() => _ = curve.changes(step)) <= 2 * allowed
  }

  expect plain_bytes > 0 and bytes <= 10 * plain_bytes + 200 * curve.steps.size
}
