// Times the whole curve on large projects of several shapes.

import crashing { Curve, Dependency, DependencyKind, Task }
import random
import ../tests/helpers/generators { in_a_row, phase, scattered_prices, with_side_tasks }

// Each task waits for `links` others, picked from the `reach` tasks before it.
fn measure(name: Str, task_count: Size, links: Size, reach: Size, longest: Size) {
  var rng = random.new(1), tasks = List<Task>(), dependencies = List<Dependency>()
  for then in 0..task_count {
    normal = 1 + rng.below(longest)
    tasks.push(Task { normal, shortest: rng.below(normal + 1), price: 1 + rng.below(1000) })
    for _ in 0..min(links, then) {
      dependencies.push(Dependency { first: then - 1 - rng.below(min(reach, then)), then })
    }
  }

  curve = time(name, tasks, dependencies)

  // The same project, where a tenth of the tasks have dates that rule out the end of that curve.
  hurried = curve.plan_for_deadline((curve.normal_finish + 3 * curve.fastest_finish()) / 4)
  var dated = copy tasks
  for at in 0..task_count by 10 { dated[at].not_before = hurried.starts[at] }
  _ = time("{name}, dated", dated, dependencies)
  if links == 0 { return }

  // The undated project, with dependencies of every kind, and lags of either sign.
  for edit link in dependencies {
    link.kind = DependencyKind.all[rng.below(4)]
    link.lag = rng.below(longest) - longest / 4
  }

  _ = time("{name}, mixed", tasks, dependencies)
}

fn time(name: Str, tasks: [Task], dependencies: [Dependency]) -> Curve {
  start = Clock.monotonic()
  curve = crashing.cost_curve(tasks, dependencies)
  solved = Clock.monotonic()
  plan = curve.plan_for_deadline(curve.fastest_finish())
  planned = Clock.monotonic()
  size = "{tasks.size} tasks, {dependencies.size} dependencies, {curve.steps.size} steps"
  times = "Curve in {solved - start}, plan in {planned - solved}"
  Console.print("{name}: {size}, up to a cost of {plan.cost}. {times}")
  _ = Stdout.flush()
  curve
}

fn main() {
  measure("in days", 1000, links: 3, reach: 100, longest: 30)
  measure("in days", 10_000, links: 3, reach: 1000, longest: 30)
  measure("in seconds", 10_000, links: 3, reach: 1000, longest: 1_000_000)
  measure("long and narrow", 10_000, links: 3, reach: 20, longest: 30)
  measure("one chain", 10_000, links: 1, reach: 1, longest: 30)
  measure("side by side", 10_000, links: 0, reach: 0, longest: 1_000_000)
  for (name, given) in [
    ("two phases", in_a_row([phase(10_000, 2), phase(10_000, 2)])),
    ("ten phases", in_a_row(List.filled_by(10, at => phase(500, 10 + at)))),
    ("side tasks", with_side_tasks(scattered_prices(10_000))),
  ] {
    _ = time(name, given.tasks, given.dependencies)
  }
}
