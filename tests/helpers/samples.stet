// A project as the tests, the scripts and the benchmark keep it, and short ways to write one.

import crashing { Curve, Dependency, DependencyKind, Task }

pub data Sample { tasks: List<Task>, dependencies: List<Dependency> }

// Makes a project from each task's (normal, shortest, price), and (first, then) pairs.
pub fn sample(tasks: [(Int, Int, Int)], pairs: [(Int, Int)] = []) -> Sample {
  Sample {
    tasks: tasks.map(((normal, shortest, price)) => Task { normal, shortest, price }),
    dependencies: dependencies_of(pairs),
  }
}

pub const fs = DependencyKind.finish_to_start
pub const ss = DependencyKind.start_to_start
pub const ff = DependencyKind.finish_to_finish
pub const sf = DependencyKind.start_to_finish

// Like `sample`, but each dependency is (first, kind, lag, then).
pub fn linked(tasks: [(Int, Int, Int)], links: [(Int, DependencyKind, Int, Int)]) -> Sample {
  dependencies = links.map(((first, kind, lag, then)) => Dependency { first, then, kind, lag })
  Sample { ..sample(tasks), dependencies }
}

// A finish-to-start dependency with no lag, for each (first, then) pair.
pub fn dependencies_of(pairs: [(Int, Int)]) -> List<Dependency> {
  pairs.map(((first, then)) => Dependency { first, then })
}

// The same project, with a date for each task.
pub fn Sample.with_dates(self, dates: [Int]) -> Sample {
  Sample {
    ..self,
    tasks: List.filled_by(@tasks.size, at => Task { ..@tasks[at], not_before: dates[at] }),
  }
}

pub fn curve_of(given: Sample) -> Curve { crashing.cost_curve(given.tasks, given.dependencies) }
