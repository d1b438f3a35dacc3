// Projects whose prices take turns along the curve, for the tests and the scripts.

import crashing { Dependency, Task }
import ./samples { Sample }

// Tasks side by side that take from 1 to `count`, and can be hurried to nothing.
pub fn phase(count: Size, price: Int) -> List<Task> {
  List.filled_by(count, at => Task { normal: at + 1, shortest: 0, price })
}

// One phase after another, with a milestone between each and the next.
pub fn in_a_row(phases: [List<Task>]) -> Sample {
  var tasks = List<Task>(), dependencies = List<Dependency>()
  for at, members in phases {
    (start, end, is_last) = (tasks.size, tasks.size + members.size, at == phases.size - 1)
    tasks.extend(members)
    if not is_last { tasks.push(Task { normal: 0, shortest: 0, price: 0 }) }
    for task in start..end {
      if at > 0 {
        dependencies.push(Dependency { first: start - 1, then: task })
      }

      if not is_last { dependencies.push(Dependency { first: task, then: end }) }
    }
  }

  Sample { tasks, dependencies }
}

// A chain at these prices, and then a side task for each, which runs from its end to the project's.
pub fn with_side_tasks(prices: [Int]) -> Sample {
  count = prices.size
  var tasks = prices.map(price => Task { normal: 10, shortest: 5, price })
  var dependencies = List<Dependency>()
  for at in 0..count {
    tasks.push(Task { normal: 10 * (count - 1 - at), shortest: 0, price: 1 })
    if at > 0 { dependencies.push(Dependency { first: at - 1, then: at }) }
    dependencies.push(Dependency { first: at, then: count + at })
  }

  Sample { tasks, dependencies }
}

pub fn scattered_prices(count: Size) -> List<Int> {
  List.filled_by(count, at => 6181 * at % count + 1)
}
