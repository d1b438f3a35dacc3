// Lists the changes of wide phases in a row.

import crashing { Change, Step }
import ./checks { check_curve, count_changes, ensure }
import ../tests/helpers/generators { in_a_row, phase }

fn main() {
  check_curve(in_a_row([phase(4000, 2), phase(4000, 2)]), megabytes: 100, curve => {
    ensure(curve.steps.size == 4000, "4,000 steps")
    for at, step in curve.steps {
      k = at + 1
      expected = Step { from: 8002 - 2 * k, to: 8000 - 2 * k, cost: 2 * k * (k - 1), price: 2 * k }
      ensure(step == expected, "step {k} to be {expected}")

      var longest = List<Change>()
      for end in [4000, 8001] {
        for task in end - k..end { longest.push(Change { task, by: -1 }) }
      }

      ensure(curve.changes(step) == longest, "step {k} to hurry the longest of each phase")
    }
  })

  check_curve(in_a_row(List.filled_by(10, at => phase(1000, 10 + at))), megabytes: 50, curve => {
    ensure(curve.steps.size == 6994, "6,994 steps")
    ensure(curve.normal_finish == 10_000 and curve.fastest_finish() == 0, "10,000 to 0")
    ensure(count_changes(curve) == 5_005_000, "5,005,000 changes")
    ensure(curve.plan_for_deadline(5000).cost == 17_425_572, "5,000 to cost 17,425,572")
    ensure(curve.plan_for_deadline(0).cost == 72_572_500, "0 to cost 72,572,500")
  })
}
