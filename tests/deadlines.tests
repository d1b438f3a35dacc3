// Worked examples of a deadline's cost and plan, and of its refusal.

import crashing { Chain, ImpossibleDeadline, Step }
import ./helpers/generators { bridge }
import ./helpers/samples { curve_of, sample }

test "a parallel chain is paid for once it's as long" {
  curve = curve_of(sample([(10, 2, 3), (7, 4, 5)]))
  expect [11, 10, 8, 7, 6, 4].map(deadline => curve.cost_for_deadline(deadline))
    == [0, 0, 6, 9, 17, 33]
}

test "a free task is only hurried when that helps" {
  curve = curve_of(sample([(10, 2, 3), (7, 1, 0)]))
  expect curve.steps == [Step { from: 10, to: 2, cost: 0, price: 3 }]
  expect curve.plan_for_deadline(8).durations == [8, 7]
  expect curve.plan_for_deadline(5).durations == [5, 5]
}

test "a generous deadline gets the normal plan, and the most negative one is refused" {
  curve = curve_of(bridge())
  expect curve.plan_for_deadline(Int.max_value()).durations == [4, 7, 4, 7, 4]
  expect curve.plan_for_deadline(Int.min_value()) fails ImpossibleDeadline { .. }
}

test "an impossible deadline comes back with a chain" {
  curve = curve_of(sample([(5, 3, 1), (9, 1, 1), (4, 4, 1)], [(2, 0), (2, 1)]))
  refusal = ImpossibleDeadline {
    deadline: 6,
    chain: Chain { tasks: [2, 0], dependencies: [0], length: 7 },
  }

  expect curve.cost_for_deadline(6) fails ImpossibleDeadline { deadline: 6, chain }
    and chain == refusal.chain
  expect "{refusal}" == "can't finish by 6: tasks [2, 0] take 7 even at full speed"
}
