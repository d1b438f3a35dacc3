// What the scripts share, to hold a large project to limits on memory and time.

import crashing { Curve }
import tasks
import ../tests/helpers/samples { Sample, curve_of }

pub fn ensure(is_true: Bool, what: Str) {
  if not is_true { panic("expected {what}") }
}

// Works out the curve and passes it to `check`, all within this much memory. To suit any machine,
// `check` is limited to five times as long as the curve took.
pub fn check_curve<E: Copy>(given: Sample, megabytes: Size, check: fn(Curve) fails E) {
  tasks.isolated(limits: tasks.Limits { memory: megabytes * 1_000_000 }, () => {
    start = Clock.monotonic()
    curve = curve_of(given)
    allowed = (Clock.monotonic() - start) * 5
    tasks.isolated(limits: tasks.Limits { cpu: :total(allowed) }, () => check(curve))
  })
}

// Asks for every step's changes, as the demo does.
pub fn count_changes(curve: Curve) -> Int { curve.steps.sum(step => curve.changes(step).size) }
