// Keeps the curve of two phases of 10,000 tasks.

import ./checks { check_curve, ensure }
import ../tests/helpers/generators { in_a_row, phase }

fn main() {
  given = in_a_row([phase(10_000, 2), phase(10_000, 2)])
  check_curve(given, megabytes: 250, curve => {
    plan = curve.plan_for_deadline(10_000)
    ensure(plan.durations == given.tasks.map(task => min(task.normal, 5000)), "a cut to 5,000")
    ensure(plan.cost == 50_010_000, "10,000 to cost 50,010,000")
    ensure(curve.plan_for_deadline(0).cost == 200_020_000, "0 to cost 200,020,000")
  })
}
