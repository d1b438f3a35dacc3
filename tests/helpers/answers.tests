// Short ways to read a curve's answers, and the checks of them that several tests share.

import crashing { Curve, ImpossibleDeadline }

pub fn steps_of(curve: Curve) -> List<(Int, Int, Int, Int)> {
  curve.steps.map(step => (step.from, step.to, step.cost, step.price))
}

pub fn refusal_of(curve: Curve, deadline: Int) -> ImpossibleDeadline {
  _ = curve.plan_for_deadline(deadline) catch refusal { return refusal }
  panic("the deadline was met")
}
