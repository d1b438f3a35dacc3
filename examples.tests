// A short way to write the worked examples.

import ./crashing { Curve, Dependency, DependencyKind, ImpossibleDeadline }
import ./tests/helpers/model { sample }

pub const fs = DependencyKind.finish_to_start
pub const ss = DependencyKind.start_to_start
pub const ff = DependencyKind.finish_to_finish
pub const sf = DependencyKind.start_to_finish

// Each task is (normal, shortest, price), and each dependency is (first, kind, lag, then). The
// dates are the tasks', in order.
pub fn curve_of(
  tasks: [(Int, Int, Int)],
  links: [(Int, DependencyKind, Int, Int)],
  dates: [Int] = [],
) -> Curve {
  dependencies = links.map(((first, kind, lag, then)) => Dependency { first, then, kind, lag })
  given = sample(tasks, [])
  crashing.cost_curve(
    if dates.is_empty() { given.tasks } else { given.with_dates(dates).tasks },
    dependencies,
  )
}

pub fn steps_of(curve: Curve) -> List<(Int, Int, Int, Int)> {
  curve.steps.map(step => (step.from, step.to, step.cost, step.price))
}

pub fn refusal_of(curve: Curve, deadline: Int) -> ImpossibleDeadline {
  _ = curve.plan_for_deadline(deadline) catch refusal { return refusal }
  panic("the deadline was met")
}
