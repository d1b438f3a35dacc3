import sim
import tasks as running
import ./history { Move }
import ./tests/helpers/flow_model { FlowModel }
import ./tests/helpers/generators { bridge, nested_bridges, random_bridges, random_sample }
import ./tests/helpers/model { all_outcomes, best_by, chain_of, faults_of, outcome_of, starts_of }
import ./tests/helpers/samples { Sample, curve_of, sample }
import ./tests/helpers/varieties { dated, each_variety, mixed }

test "a history that has lost a move gives no wrong plan, and no wrong changes" {
  var forgetful = Recorder(5, 12)
  forgetful.add(2, Move { direction: :hurry, from: 12, to: 11 })
  curve = Curve { ..curve_of(bridge()), history: forgetful.into_history(7) }
  expect curve.changes(curve.steps[0]) == [Change { task: 2, by: -1 }]

  sim.allow_panics(2)
  expect running.isolated(() => curve.plan_for_budget(6)) fails running.StopReport { .. }
  expect running.isolated(() => curve.changes(curve.steps[1])) fails running.StopReport { .. }
}

test "the longest and the dearest projects don't overflow" {
  most = Int.max_value()
  long = curve_of(sample([(most, 0, 1)]))
  expect long.steps == [Step { from: most, to: 0, cost: 0, price: 1 }]
  expect long.plan_for_budget(most).finish == 0 and long.plan_for_budget(0).finish == most

  dear = curve_of(sample([(1, 0, most - 1), (1, 0, 1), (0, 0, most)], [(0, 2), (1, 2)]))
  expect dear.steps == [Step { from: 1, to: 0, cost: 0, price: most }]
  expect dear.plan_for_budget(most).finish == 0 and dear.plan_for_budget(most - 1).finish == 1
}

test "a project whose durations and lags only just fit is solved, whatever its kinds and signs" {
  (quarter, most) = (1 << 61, Int.max_value())
  var given = sample([(quarter, 0, 1), (quarter, 1, 1), (3, 0, 1)], [(0, 1), (1, 2)])
  for at, lag in [quarter, most - 3 * quarter - 3] {
    given.dependencies[at].kind = each(DependencyKind.all)
    given.dependencies[at].lag = lag * each(1, -1)
  }

  expect_solved(given)
}

fn expect_solved(given: Sample) {
  curve = curve_of(given)
  for finish in [curve.normal_finish] + curve.steps.map(step => step.to) {
    plan = curve.plan_for_deadline(finish)
    expect_sound(given, plan)
    expect plan.finish == finish
  }

  expect curve.plan_for_deadline(-1) fails ImpossibleDeadline { chain, .. }
    and chain_of(given, chain.tasks, chain.dependencies) == chain
}

test "a project whose date, durations and lags only just fit is solved, wherever the date is" {
  (eighth, most) = (1 << 60, Int.max_value())
  var given = sample([(eighth, 0, 1), (eighth, 1, 1), (3, 0, 1)], [(0, 1), (1, 2)])
  for edit link in given.dependencies {
    link.kind = each(DependencyKind.all)
    link.lag = eighth * each(1, -1)
  }

  given.tasks[each(0..3)].not_before = most - 4 * eighth - 3
  expect_solved(given)
}

test "a plan that hurries a free task for nothing doesn't pass the check" {
  curve = curve_of(sample([(10, 2, 3), (7, 1, 0)]))
  expect curve.buys_least_time(8, plans.with_durations(curve.project, [8, 7]))
  expect not curve.buys_least_time(8, plans.with_durations(curve.project, [8, 6]))
  expect not curve.buys_least_time(11, plans.with_durations(curve.project, [10, 6]))
}

type FewTasks = Int where 0 <= it <= 7

test "every deadline costs what trying all durations finds" (seed: Int, task_count: FewTasks) {
  given = each_variety(random_sample(seed, task_count, 3), seed)
  curve = curve_of(given)
  outcomes = all_outcomes(given)
  expect outcome_of(given, given.tasks.map(task => task.normal)).finish == curve.normal_finish
  expect outcomes.map(outcome => outcome.finish).min() == curve.fastest_finish()
  for deadline in -1..=curve.normal_finish + 1 {
    if best_by(outcomes, deadline) is some(best) {
      plan = curve.plan_for_deadline(deadline)
      expect_sound(given, plan)
      expect plan.finish == min(deadline, curve.normal_finish) and plan.cost == best.cost
      expect outcome_of(given, plan.durations).time_bought == best.time_bought
      expect curve.cost_for_deadline(deadline) == best.cost
    } else {
      expect curve.cost_for_deadline(deadline) fails ImpossibleDeadline { .. }
      expect curve.plan_for_deadline(deadline) fails ImpossibleDeadline { chain, .. }
        and chain_of(given, chain.tasks, chain.dependencies) == chain
        and chain.length == curve.fastest_finish()
        and chain.length > deadline
    }
  }
}

test "every budget buys what trying all durations finds" (seed: Int, task_count: FewTasks) {
  given = each_variety(random_sample(seed, task_count, 3), seed)
  curve = curve_of(given)
  outcomes = all_outcomes(given)
  for budget in 0..=curve.cost_for_deadline(curve.fastest_finish()) + 1 {
    plan = curve.plan_for_budget(budget)
    expect_sound(given, plan)
    affordable = outcomes.filter(outcome => outcome.cost <= budget)
    expect affordable.map(outcome => (outcome.finish, outcome.cost)).min()
      == (plan.finish, plan.cost)
  }
}

test "the two models agree" (seed: Int, task_count: FewTasks) {
  shape = each(random_sample(seed, task_count, 3), random_bridges(seed, 1))
  given = each_variety(shape, seed)
  (outcomes, flows) = (all_outcomes(given), FlowModel(given))
  expect outcomes.map(outcome => outcome.finish).min() == flows.fastest
  for finish in flows.fastest..=outcome_of(given, given.tasks.map(task => task.normal)).finish {
    expect best_by(outcomes, finish) == flows.best_at(finish)
  }
}

test "a larger project's plans are the cheapest, and of those they buy the least time" (seed: Int) {
  shape = each(random_sample(seed, 40, 9), random_bridges(seed, 2), random_bridges(seed, 10))
  given = each_variety(shape, seed)
  (curve, flows) = (curve_of(given), FlowModel(given))
  for deadline in curve.fastest_finish()..=curve.normal_finish {
    plan = curve.plan_for_deadline(deadline)
    expect outcome_of(given, plan.durations) == flows.best_at(deadline)
    afforded = curve.plan_for_budget(plan.cost)
    expect outcome_of(given, afforded.durations) == flows.best_at(afforded.finish)
  }
}

test "most projects of bridges undo a speedup" {
  var undone = 0
  for seed in 0..50 {
    curve = curve_of(random_bridges(seed, 10))
    if curve.steps.any(step => curve.changes(step).any(change => change.by > 0)) { undone += 1 }
  }

  expect undone > 25
}

test "many mixed projects finish sooner than if everything were hurried" {
  var harmed = 0
  for seed in 0..50 {
    given = mixed(random_sample(seed, 40, 9), seed)
    at_full_speed = outcome_of(given, given.tasks.map(task => task.shortest))
    if curve_of(given).fastest_finish() < at_full_speed.finish { harmed += 1 }
  }

  expect harmed > 10
}

test "in many dated projects, a date holds up the fastest finish and not the normal one" {
  var held = 0
  for seed in 0..50 {
    given = random_sample(seed, 40, 9)
    (plain, late) = (curve_of(given), curve_of(dated(given, seed)))
    if late.normal_finish == plain.normal_finish and late.bottleneck.not_before > 0 { held += 1 }
  }

  expect held > 10
}

test "a plan keeps every date, and each unit that it buys is needed for its deadline" (seed: Int) {
  given = each_variety(random_sample(seed, 15, 5), seed)
  curve = curve_of(given)
  for deadline in curve.fastest_finish()..=curve.normal_finish {
    plan = curve.plan_for_deadline(deadline)
    for at, task in given.tasks {
      expect plan.starts[at] >= task.not_before
      if plan.durations[at] == task.normal { continue }

      var relaxed = copy plan.durations
      relaxed[at] += 1
      expect outcome_of(given, relaxed).finish > deadline
    }
  }
}

test "41 tasks can have 2,047 steps, and each leads to the cheapest plan" {
  given = nested_bridges(10)
  (curve, flows) = (curve_of(given), FlowModel(given))
  expect given.tasks.size == 41 and curve.steps.size == 2047
  for step in curve.steps {
    expect outcome_of(given, curve.plan_for_deadline(step.to).durations) == flows.best_at(step.to)
  }
}

fn expect_sound(given: Sample, plan: Plan) {
  outcome = outcome_of(given, plan.durations)
  expect plan.finish == outcome.finish and plan.cost == outcome.cost
  expect plan.starts == starts_of(given, plan.durations)
  for at, task in given.tasks { expect task.shortest <= plan.durations[at] <= task.normal }
}

test "the steps of a larger project lead from plan to plan, at rising prices" (seed: Int) {
  shape = each(random_sample(seed, 40, 9), random_bridges(seed, 10))
  given = each_variety(shape, seed)
  curve = curve_of(given)
  var durations = given.tasks.map(task => task.normal), finish = curve.normal_finish, price = -1
  for step in curve.steps {
    expect step.from == finish and step.to < finish and step.price > price
    for change in curve.changes(step) { durations[change.task] += change.by }
    plan = curve.plan_for_deadline(step.to)
    expect_sound(given, plan)
    expect plan.durations == durations and plan.cost == curve.cost_for_deadline(step.to)
    (finish, price) = (step.to, step.price)
  }

  expect finish == FlowModel(given).fastest
}

test "changing the units only scales the curve, even to near the limits" (seed: Int) {
  (time_scale, price_scale) = each((1 << 50, 1), (1, 1 << 50), (1 << 25, 1 << 25))
  given = each_variety(random_sample(seed, 30, 9), seed)
  scaled = given.tasks.map(task => Task {
    normal: task.normal * time_scale,
    shortest: task.shortest * time_scale,
    price: task.price * price_scale,
    not_before: task.not_before * time_scale,
  })

  links = given.dependencies.map(link => Dependency { ..link, lag: link.lag * time_scale })
  expect cost_curve(scaled, links).steps == curve_of(given).steps.map(step => Step {
    from: step.from * time_scale,
    to: step.to * time_scale,
    cost: step.cost * time_scale * price_scale,
    price: step.price * price_scale,
  })
}

type Position = Int where -1 <= it <= 4
type Shift = Int where 0 <= it < 63

test "any numbers at all are planned, unless they're refused for a true reason" (
  numbers: [(Int, Int, Int); 4],
  links: List<(Position, Position)>,
  joins: List<(DependencyKind, Int)>,
  dates: [Int; 4],
  budget: Size,
  shift: Shift,
) {
  // Few tasks are valid as they come, so they're also tried with their signs dropped and in order,
  // and then cut down to where the totals only just fit, or only just don't.
  tidied = numbers.map(((a, b, price)) => {
    (first, second) = (a & Int.max_value(), b & Int.max_value())
    (max(first, second), min(first, second), price & Int.max_value())
  })

  smaller = tidied.map(((a, b, price)) => (a >> shift, b >> shift, price >> (63 - shift)))
  pairs = links.map(((first, then)) => (Int(first), Int(then)))
  known = pairs.filter(pair => 0 <= pair.0 < 4 and 0 <= pair.1 < 4)
  var given = sample(
    each(copy numbers[..], tidied, smaller),
    each(pairs, known, known.filter(pair => pair.0 < pair.1)),
  )

  // The lags are cut down too, or all but left out.
  if each(false, true) {
    lag_shift = each(0, shift, 62)
    for at, (kind, lag) in joins.first_items(given.dependencies.size) {
      given.dependencies[at] = Dependency { ..given.dependencies[at], kind, lag: lag >> lag_shift }
    }
  }

  if each(false, true) {
    date_shift = each(0, shift)
    given = given.with_dates(dates.map(date => date >> date_shift))
  }

  curve = curve_of(given) catch reason {
    expect faults_of(given).has(reason)
    return
  }

  expect faults_of(given).is_empty()
  expect_sound(given, curve.plan_for_deadline(curve.fastest_finish()))
  expect_sound(given, curve.plan_for_budget(budget))
}

test "a very long chain and a very wide project are solved" {
  count = 20_000
  tasks = List.filled_by(count, task => (3, 1, 1 + task % 2))
  chain = curve_of(sample(tasks, List.filled_by(count - 1, task => (task, task + 1))))
  expect chain.steps == [
    Step { from: 60_000, to: 40_000, cost: 0, price: 1 },
    Step { from: 40_000, to: 20_000, cost: 20_000, price: 2 },
  ]

  expect chain.plan_for_budget(20_003).finish == 39_999
  expect curve_of(sample(tasks)).steps == [Step { from: 3, to: 1, cost: 0, price: 30_000 }]
}

test "a very long chain is solved, with a date on every task" {
  count = 20_000
  links = List.filled_by(count - 1, task => (task, task + 1))
  given = sample(List.filled(count, (3, 1, 1)), links)
  curve = curve_of(given.with_dates(List.filled_by(count, task => min(2 * task, task + 100))))
  expect curve.steps == [Step { from: 60_000, to: 20_100, cost: 0, price: 1 }]
  expect curve.plan_for_deadline(20_100).starts[100] == 200
}
