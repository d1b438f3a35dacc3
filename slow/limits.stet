// Checks that a project just over either limit on its size is refused, with no memory to spare. Run
// it with `stet run slow/limits.stet`.
//
// Its lists are zeros that are never touched, but they reserve 32 GB, which a smaller machine won't
// allow. So it isn't one of the tests.

import crashing { Dependency, InvalidProject, Task }
import tasks

fn is_refused(task_count: Size, dependency_count: Size) -> Bool {
  given = List.filled(task_count, Task { normal: 0, shortest: 0, price: 0 })
  dependencies = List.filled(dependency_count, Dependency { first: 0, then: 0 })
  tasks.isolated(limits: tasks.Limits { memory: 1 << 20 }, () => {
    _ = crashing.cost_curve(given, dependencies) catch InvalidProject(reason) {
      return reason is :too_many_tasks_or_dependencies
    }

    false
  })
}

fn main() -> u8 {
  for (task_count, dependency_count) in [((1 << 28) + 1, 0), (1, (1 << 30) + 1)] {
    size = "{task_count} tasks and {dependency_count} dependencies"
    if not is_refused(task_count, dependency_count) {
      Log.line("{size} weren't refused as too many")
      return 1
    }

    Console.print("{size} are refused")
  }

  0
}
