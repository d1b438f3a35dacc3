// Durations, prices, lags and dates that only just fit in an Int, or only just don't.

import crashing { Dependency, DependencyKind, Step, Task }
import ./helpers/answers { expect_solved, expect_sound, steps_of }
import ./helpers/generators { random_sample }
import ./helpers/model { faults_of }
import ./helpers/samples { Sample, curve_of, ff, fs, linked, sample, ss }
import ./helpers/varieties { each_variety }

test "the longest and the dearest projects don't overflow" {
  most = Int.max_value()
  long = curve_of(sample([(most, 0, 1)]))
  expect long.steps == [Step { from: most, to: 0, cost: 0, price: 1 }]
  expect long.plan_for_budget(most).finish == 0 and long.plan_for_budget(0).finish == most

  dear = curve_of(sample([(1, 0, most - 1), (1, 0, 1), (0, 0, most)], [(0, 2), (1, 2)]))
  expect dear.steps == [Step { from: 1, to: 0, cost: 0, price: most }]
  expect dear.plan_for_budget(most).finish == 0 and dear.plan_for_budget(most - 1).finish == 1
}

test "the dearest cut can run backward through a task at any price" {
  most = Int.max_value()
  tasks = [(3, 2, most - 1), (1, 1, most), (2, 2, 0)]
  curve = curve_of(linked(tasks, [(0, ff, 0, 1), (1, ss, 0, 2)]))
  expect steps_of(curve) == [(4, 3, 0, most - 1)]
  expect curve.plan_for_budget(most).starts == [0, 1, 1]
}

test "the largest lags" {
  (tasks, most) = ([(1, 1, 0); 2], Int.max_value())
  expect curve_of(linked(tasks, [(0, fs, most - 2, 1)])).normal_finish == most

  lag = each(most - 1, Int.min_value())
  expect curve_of(linked(tasks, [(0, fs, lag, 1)])) fails :durations_and_lags_too_large
}

test "the latest dates" {
  (tasks, least, most) = ([(1, 1, 0); 2], Int.min_value(), Int.max_value())
  expect curve_of(sample(tasks).with_dates([most - 2; 2])).normal_finish == most - 1
  expect curve_of(sample(tasks).with_dates([least; 2])).normal_finish == 1

  (late, other) = (each(most - 1, most), each(least, 0, most - 1))
  dates = each([late, other], [other, late])
  expect curve_of(sample(tasks).with_dates(dates)) fails :date_durations_and_lags_too_large
}

test "a project whose durations and lags only just fit is solved, whatever its kinds and signs" {
  (quarter, most) = (1 << 61, Int.max_value())
  var given = sample([(quarter, 0, 1), (quarter, 1, 1), (3, 0, 1)], [(0, 1), (1, 2)])
  for at, lag in [quarter, most - 3 * quarter - 3] {
    given.dependencies[at].kind = each(DependencyKind.all)
    given.dependencies[at].lag = lag * each(1, -1)
  }

  expect_solved(given)
}

test "a project whose date, durations and lags only just fit is solved, wherever the date is" {
  (eighth, most) = (1 << 60, Int.max_value())
  var given = sample([(eighth, 0, 1), (eighth, 1, 1), (3, 0, 1)], [(0, 1), (1, 2)])
  for edit link in given.dependencies {
    link.kind = each(DependencyKind.all)
    link.lag = eighth * each(1, -1)
  }

  given.tasks[each(0..3)].not_before = most - 4 * eighth - 3
  expect_solved(given)
}

test "changing the units only scales the curve, even to near the limits" (seed: Int) {
  (time_scale, price_scale) = each((1 << 50, 1), (1, 1 << 50), (1 << 25, 1 << 25))
  given = each_variety(random_sample(seed, 30, 9), seed)
  scaled = given.tasks.map(task => Task {
    normal: task.normal * time_scale,
    shortest: task.shortest * time_scale,
    price: task.price * price_scale,
    not_before: task.not_before * time_scale,
  })

  links = given.dependencies.map(link => Dependency { ..link, lag: link.lag * time_scale })
  curve = curve_of(Sample { tasks: scaled, dependencies: links })
  expect curve.steps == curve_of(given).steps.map(step => Step {
    from: step.from * time_scale,
    to: step.to * time_scale,
    cost: step.cost * time_scale * price_scale,
    price: step.price * price_scale,
  })
}

type Position = Int where -1 <= it <= 4
type Shift = Int where 0 <= it < 63

test "any numbers at all are planned, unless they're refused for a true reason" (
  numbers: [(Int, Int, Int); 4],
  links: List<(Position, Position)>,
  joins: List<(DependencyKind, Int)>,
  dates: [Int; 4],
  budget: Size,
  shift: Shift,
) {
  // Few tasks are valid as they come, so they're also tried with their signs dropped and in order,
  // and then cut down to where the totals only just fit, or only just don't.
  tidied = numbers.map(((a, b, price)) => {
    (first, second) = (a & Int.max_value(), b & Int.max_value())
    (max(first, second), min(first, second), price & Int.max_value())
  })

  smaller = tidied.map(((a, b, price)) => (a >> shift, b >> shift, price >> (63 - shift)))
  pairs = links.map(((first, then)) => (Int(first), Int(then)))
  known = pairs.filter(pair => 0 <= pair.0 < 4 and 0 <= pair.1 < 4)
  var given = sample(
    each(copy numbers[..], tidied, smaller),
    each(pairs, known, known.filter(pair => pair.0 < pair.1)),
  )

  // The lags are cut down too, or all but left out.
  if each(false, true) {
    lag_shift = each(0, shift, 62)
    for at, (kind, lag) in joins.first_items(given.dependencies.size) {
      given.dependencies[at] = Dependency { ..given.dependencies[at], kind, lag: lag >> lag_shift }
    }
  }

  if each(false, true) {
    date_shift = each(0, shift)
    given = given.with_dates(dates.map(date => date >> date_shift))
  }

  curve = curve_of(given) catch reason {
    expect faults_of(given).has(reason)
    return
  }

  expect faults_of(given).is_empty()
  expect_sound(given, curve.plan_for_deadline(curve.fastest_finish()))
  expect_sound(given, curve.plan_for_budget(budget))
}
