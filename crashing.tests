// Tests that the checks on a curve's plans notice a wrong one, from inside the module. What a
// caller can see is tested in tests/.

import sim
import tasks as running
import ./history { Move }
import ./tests/helpers/generators { bridge }
import ./tests/helpers/samples { curve_of, sample }

test "a history that has lost a move gives no wrong plan, and no wrong changes" {
  var forgetful = Recorder(5, 12)
  forgetful.add(2, Move { direction: :hurry, from: 12, to: 11 })
  curve = Curve { ..curve_of(bridge()), history: forgetful.into_history(7) }
  expect curve.changes(curve.steps[0]) == [Change { task: 2, by: -1 }]

  sim.allow_panics(2)
  expect running.isolated(() => curve.plan_for_budget(6)) fails running.StopReport { .. }
  expect running.isolated(() => curve.changes(curve.steps[1])) fails running.StopReport { .. }
}

test "a plan that hurries a free task for nothing doesn't pass the check" {
  curve = curve_of(sample([(10, 2, 3), (7, 1, 0)]))
  expect curve.buys_least_time(8, plans.with_durations(curve.project, [8, 7]))
  expect not curve.buys_least_time(8, plans.with_durations(curve.project, [8, 6]))
  expect not curve.buys_least_time(11, plans.with_durations(curve.project, [10, 6]))
}
