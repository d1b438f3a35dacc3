// Worked examples of dependencies with kinds and lags.

import ./crashing { Chain, Curve, Dependency, ImpossibleDeadline, Plan }
import ./model { sample }

// Each task is (normal, shortest, price), and each dependency is (first, lag, then).
fn curve_of(tasks: [(Int, Int, Int)], links: [(Int, Int, Int)]) -> Curve {
  dependencies = links.map(((first, lag, then)) => Dependency { first, then, lag })
  crashing.cost_curve(sample(tasks, []).tasks, dependencies)
}

fn steps_of(curve: Curve) -> List<(Int, Int, Int, Int)> {
  curve.steps.map(step => (step.from, step.to, step.cost, step.price))
}

fn refusal_of(curve: Curve, deadline: Int) -> ImpossibleDeadline {
  _ = curve.plan_for_deadline(deadline) catch refusal { return refusal }
  panic("the deadline was met")
}

test "concrete cures" {
  curve = curve_of([(5, 3, 100), (4, 2, 300)], [(0, 7, 1)])
  expect steps_of(curve) == [(16, 14, 0, 100), (14, 12, 200, 300)]
  expect curve.plan_for_deadline(13)
    == Plan { durations: [3, 3], starts: [0, 10], finish: 13, cost: 500 }

  refusal = refusal_of(curve, 11)
  expect refusal.chain == Chain { tasks: [0, 1], dependencies: [0], length: 12 }
  expect "{refusal}" == "can't finish by 11: tasks [0, 1] take 12 even at full speed"
}

test "a lead stops at time 0" {
  curve = curve_of([(6, 2, 10), (5, 4, 50)], [(0, -4, 1)])
  expect steps_of(curve) == [(7, 5, 0, 10), (5, 4, 20, 50)]
  expect curve.plan_for_deadline(4)
    == Plan { durations: [4, 4], starts: [0, 0], finish: 4, cost: 70 }
  expect refusal_of(curve, 3).chain == Chain { tasks: [1], dependencies: [], length: 4 }
}

test "the largest lags" {
  (tasks, most) = ([(1, 1, 0); 2], Int.max_value())
  expect curve_of(tasks, [(0, most - 2, 1)]).normal_finish == most
  expect curve_of(tasks, [
    (0, each(most - 1, Int.min_value()), 1),
  ]) fails :durations_and_lags_too_large
}
