// Gives any project mixed kinds and lags, or dates.

import crashing { Dependency, DependencyKind }
import random
import ./model { starts_of }
import ./samples { Sample }

// The project with plain or mixed dependencies, and with or without dates.
pub fn each_variety(given: Sample, seed: Int) -> Sample {
  undated = if each(false, true) { mixed(given, seed) } else { given }
  if each(false, true) { dated(undated, seed) } else { undated }
}

// The same project, with dependencies of every kind, and a small lag on most.
pub fn mixed(given: Sample, seed: Int) -> Sample {
  var rng = random.new(~u64.wrap(seed)), dependencies = List<Dependency>()
  for link in given.dependencies {
    kind = DependencyKind.all[rng.below(4)]
    dependencies.push(Dependency { ..link, kind, lag: rng.below(7) - 3 })
  }

  Sample { ..given, dependencies }
}

// The same project, with a date on about half of its tasks. Each is near the task's start at full
// speed or at normal speed, or between them, so it tends to hold for just part of the curve.
pub fn dated(given: Sample, seed: Int) -> Sample {
  var rng = random.new(u64.wrap(seed) ^ 1), dates = List<Int>()
  fast = starts_of(given, given.tasks.map(task => task.shortest))
  for at, slow in starts_of(given, given.tasks.map(task => task.normal)) {
    date = min(fast[at], slow) - 2 + rng.below((slow - fast[at]).abs() + 5)
    dates.push(if rng.below(2) == 0 { date } else { 0 })
  }

  given.with_dates(dates)
}
