// Worked examples of what a budget buys.

import crashing { NegativeBudget, Plan }
import ./helpers/answers { steps_of }
import ./helpers/generators { bridge }
import ./helpers/samples { curve_of, sample }

test "a budget buys whole units, and what's left over isn't spent" {
  curve = curve_of(bridge())
  bought = [0, 1, 5, 6, 37, 38, Int.max_value()].map(budget => curve.plan_for_budget(budget))
  expect bought.map(plan => (plan.finish, plan.cost))
    == [(12, 0), (11, 1), (11, 1), (10, 6), (8, 18), (7, 38), (7, 38)]
  expect curve.plan_for_budget(-1) fails NegativeBudget { budget: -1 }
  expect "{NegativeBudget { budget: -1 }}" == "a budget of -1 is below zero"
}

test "a budget of 0 buys the free time" {
  curve = curve_of(sample([(10, 6, 0), (8, 5, 300)], [(0, 1)]))
  expect steps_of(curve) == [(18, 14, 0, 0), (14, 11, 0, 300)]
  expect curve.plan_for_budget(each(0, 299))
    == Plan { durations: [6, 8], starts: [0, 6], finish: 14, cost: 0 }
  expect curve.plan_for_budget(300)
    == Plan { durations: [6, 7], starts: [0, 6], finish: 13, cost: 300 }
  expect curve.plan_for_deadline(16)
    == Plan { durations: [8, 8], starts: [0, 8], finish: 16, cost: 0 }
}
