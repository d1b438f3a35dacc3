// Checks the helpers themselves: that the models agree, and that the generators often make the hard
// cases that they're meant to.

import ./helpers/answers { refusal_of }
import ./helpers/flow_model { FlowModel }
import ./helpers/generators { FewTasks, random_bridges, random_sample }
import ./helpers/model { all_outcomes, best_by, outcome_of }
import ./helpers/samples { curve_of }
import ./helpers/varieties { dated, each_variety, mixed }

test "the two models agree" (seed: Int, task_count: FewTasks) {
  shape = each(random_sample(seed, task_count, 3), random_bridges(seed, 1))
  given = each_variety(shape, seed)
  (outcomes, flows) = (all_outcomes(given), FlowModel(given))
  expect outcomes.map(outcome => outcome.finish).min() == flows.fastest
  for finish in flows.fastest..=outcome_of(given, given.tasks.map(task => task.normal)).finish {
    expect best_by(outcomes, finish) == flows.best_at(finish)
  }
}

test "most projects of bridges undo a speedup" {
  var undone = 0
  for seed in 0..50 {
    curve = curve_of(random_bridges(seed, 10))
    if curve.steps.any(step => curve.changes(step).any(change => change.by > 0)) { undone += 1 }
  }

  expect undone > 25
}

test "many mixed projects finish sooner than if everything were hurried" {
  var harmed = 0
  for seed in 0..50 {
    given = mixed(random_sample(seed, 40, 9), seed)
    at_full_speed = outcome_of(given, given.tasks.map(task => task.shortest))
    if curve_of(given).fastest_finish() < at_full_speed.finish { harmed += 1 }
  }

  expect harmed > 10
}

test "in many dated projects, a date holds up the fastest finish and not the normal one" {
  var held = 0
  for seed in 0..50 {
    given = random_sample(seed, 40, 9)
    (plain, late) = (curve_of(given), curve_of(dated(given, seed)))
    chain = refusal_of(late, -1).chain
    if late.normal_finish == plain.normal_finish and chain.not_before > 0 { held += 1 }
  }

  expect held > 10
}
