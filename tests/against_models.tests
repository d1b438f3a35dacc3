// Compares the package's answers with the two slow models', on generated projects.

import crashing { ImpossibleDeadline }
import ./helpers/answers { expect_sound }
import ./helpers/flow_model { FlowModel }
import ./helpers/generators {
  Family, FewTasks, nested_bridges, random_bridges, random_sample, random_turns,
}
import ./helpers/model { all_outcomes, best_by, chain_of, outcome_of }
import ./helpers/samples { curve_of }
import ./helpers/varieties { dated, each_variety, mixed }

test "every deadline costs what trying all durations finds" (seed: Int, task_count: FewTasks) {
  given = each_variety(random_sample(seed, task_count, 3), seed)
  curve = curve_of(given)
  outcomes = all_outcomes(given)
  expect outcome_of(given, given.tasks.map(task => task.normal)).finish == curve.normal_finish
  expect outcomes.map(outcome => outcome.finish).min() == curve.fastest_finish()
  for deadline in -1..=curve.normal_finish + 1 {
    if best_by(outcomes, deadline) is some(best) {
      plan = curve.plan_for_deadline(deadline)
      expect_sound(given, plan)
      expect plan.finish == min(deadline, curve.normal_finish) and plan.cost == best.cost
      expect outcome_of(given, plan.durations).time_bought == best.time_bought
      expect curve.cost_for_deadline(deadline) == best.cost
    } else {
      expect curve.cost_for_deadline(deadline) fails ImpossibleDeadline { .. }
      expect curve.plan_for_deadline(deadline) fails ImpossibleDeadline { chain, .. }
        and chain_of(given, chain.tasks, chain.dependencies) == chain
        and chain.length == curve.fastest_finish()
        and chain.length > deadline
    }
  }
}

test "every budget buys what trying all durations finds" (seed: Int, task_count: FewTasks) {
  given = each_variety(random_sample(seed, task_count, 3), seed)
  curve = curve_of(given)
  outcomes = all_outcomes(given)
  for budget in 0..=curve.cost_for_deadline(curve.fastest_finish()) + 1 {
    plan = curve.plan_for_budget(budget)
    expect_sound(given, plan)
    affordable = outcomes.filter(outcome => outcome.cost <= budget)
    expect affordable.map(outcome => (outcome.finish, outcome.cost)).min()
      == (plan.finish, plan.cost)
  }
}

test "a larger project's plans are the cheapest, and of those they buy the least time" (seed: Int) {
  shape = each(random_sample(seed, 40, 9), random_bridges(seed, 2), random_bridges(seed, 10))
  given = each_variety(shape, seed)
  (curve, flows) = (curve_of(given), FlowModel(given))
  for deadline in curve.fastest_finish()..=curve.normal_finish {
    plan = curve.plan_for_deadline(deadline)
    expect outcome_of(given, plan.durations) == flows.best_at(deadline)
    afforded = curve.plan_for_budget(plan.cost)
    expect outcome_of(given, afforded.durations) == flows.best_at(afforded.finish)
  }
}

test "the steps of a larger project lead from plan to plan, at rising prices" (seed: Int) {
  shape = each(random_sample(seed, 40, 9), random_bridges(seed, 10))
  given = each_variety(shape, seed)
  curve = curve_of(given)
  var durations = given.tasks.map(task => task.normal), finish = curve.normal_finish, price = -1
  for step in curve.steps {
    expect step.from == finish and step.to < finish and step.price > price
    for change in curve.changes(step) { durations[change.task] += change.by }
    plan = curve.plan_for_deadline(step.to)
    expect_sound(given, plan)
    expect plan.durations == durations and plan.cost == curve.cost_for_deadline(step.to)
    (finish, price) = (step.to, step.price)
  }

  expect finish == FlowModel(given).fastest
}

test "a plan keeps every date, and each unit that it buys is needed for its deadline" (seed: Int) {
  given = each_variety(random_sample(seed, 15, 5), seed)
  curve = curve_of(given)
  for deadline in curve.fastest_finish()..=curve.normal_finish {
    plan = curve.plan_for_deadline(deadline)
    for at, task in given.tasks {
      expect plan.starts[at] >= task.not_before
      if plan.durations[at] == task.normal { continue }

      var relaxed = copy plan.durations
      relaxed[at] += 1
      expect outcome_of(given, relaxed).finish > deadline
    }
  }
}

test "41 tasks can have 2,047 steps, and each leads to the cheapest plan" {
  given = nested_bridges(10)
  (curve, flows) = (curve_of(given), FlowModel(given))
  expect given.tasks.size == 41 and curve.steps.size == 2047
  for step in curve.steps {
    expect outcome_of(given, curve.plan_for_deadline(step.to).durations) == flows.best_at(step.to)
  }
}

test "where prices take turns, plans are the cheapest, and changes lead between them" (seed: Int) {
  plain = random_turns(each(Family.phases, :side_tasks, :spanning_tasks), 48, seed)
  given = each(plain, dated(plain, seed), mixed(plain, seed))
  (curve, flows) = (curve_of(given), FlowModel(given))
  var durations = given.tasks.map(task => task.normal)
  for step in curve.steps {
    middle = (step.from + step.to) / 2
    expect outcome_of(given, curve.plan_for_deadline(middle).durations) == flows.best_at(middle)
    for change in curve.changes(step) { durations[change.task] += change.by }
    expect outcome_of(given, durations) == flows.best_at(step.to)
  }
}
