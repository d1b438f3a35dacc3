// Worked examples of what a budget buys.

import crashing { NegativeBudget }
import ./helpers/generators { bridge }
import ./helpers/samples { curve_of }

test "a budget buys whole units, and what's left over isn't spent" {
  curve = curve_of(bridge())
  bought = [0, 1, 5, 6, 37, 38, Int.max_value()].map(budget => curve.plan_for_budget(budget))
  expect bought.map(plan => (plan.finish, plan.cost))
    == [(12, 0), (11, 1), (11, 1), (10, 6), (8, 18), (7, 38), (7, 38)]
  expect curve.plan_for_budget(-1) fails NegativeBudget { budget: -1 }
  expect "{NegativeBudget { budget: -1 }}" == "a budget of -1 is below zero"
}
