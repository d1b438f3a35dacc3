// Lists the changes of a chain of 10,000 tasks, each with a side task.

import ./checks { check_curve, count_changes, ensure }
import ../tests/helpers/generators { scattered_prices, with_side_tasks }

fn main() {
  check_curve(with_side_tasks(scattered_prices(10_000)), megabytes: 100, curve => {
    ensure(curve.steps.size == 7500, "7,500 steps")
    ensure(curve.normal_finish == 100_000 and curve.fastest_finish() == 50_000, "100,000 to 50,000")
    ensure(count_changes(curve) == 43_755_000, "43,755,000 changes")
    ensure(curve.plan_for_deadline(75_000).cost == 166_666_500, "75,000 to cost 166,666,500")
    ensure(curve.plan_for_deadline(50_000).cost == 500_000_000, "50,000 to cost 500,000,000")
  })
}
