// Short ways to read a curve's answers, and the checks of them that several tests share.

import crashing { Curve, ImpossibleDeadline, Plan }
import ./model { chain_of, outcome_of, starts_of }
import ./samples { Sample, curve_of }

pub fn steps_of(curve: Curve) -> List<(Int, Int, Int, Int)> {
  curve.steps.map(step => (step.from, step.to, step.cost, step.price))
}

pub fn refusal_of(curve: Curve, deadline: Int) -> ImpossibleDeadline {
  _ = curve.plan_for_deadline(deadline) catch refusal { return refusal }
  panic("the deadline was met")
}

pub fn why_refused(given: Sample) -> Text {
  _ = curve_of(given) catch reason { return "{reason}" }
  panic("the project was accepted")
}

// Expects a plan to be within its limits, and to have the starts, finish and cost that the model
// gives its durations.
pub fn expect_sound(given: Sample, plan: Plan) {
  outcome = outcome_of(given, plan.durations)
  expect plan.finish == outcome.finish and plan.cost == outcome.cost
  expect plan.starts == starts_of(given, plan.durations)
  for at, task in given.tasks { expect task.shortest <= plan.durations[at] <= task.normal }
}

// Expects a sound plan at both ends of each step, and a real chain for a deadline that's too soon.
pub fn expect_solved(given: Sample) {
  curve = curve_of(given)
  for finish in [curve.normal_finish] + curve.steps.map(step => step.to) {
    plan = curve.plan_for_deadline(finish)
    expect_sound(given, plan)
    expect plan.finish == finish
  }

  expect curve.plan_for_deadline(-1) fails ImpossibleDeadline { chain, .. }
    and chain_of(given, chain.tasks, chain.dependencies) == chain
}
