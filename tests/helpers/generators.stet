// Makes the projects that the tests, the scripts and the benchmark share. Their dependencies are
// plain and they have no dates, which varieties.tests can change.

import crashing { Dependency, Task }
import random
import ./samples { Sample, dependencies_of, sample }

// As many tasks as the model can try every choice of durations for.
pub type FewTasks = Int where 0 <= it <= 7

// Its numbers are small, so that ties, free tasks and instant ones are common. The tasks are in no
// particular order, and a dependency may be repeated.
pub fn random_sample(seed: Int, task_count: Size, max_saving: Size) -> Sample {
  var rng = random.new(u64.wrap(seed)), tasks = List<Task>(), dependencies = List<Dependency>()
  for _ in 0..task_count {
    shortest = rng.below(3)
    tasks.push(Task { normal: shortest + rng.below(max_saving + 1), shortest, price: rng.below(6) })
  }

  var order = List.filled_by(task_count, task => task)
  rng.shuffle(edit order)
  for at in 1..task_count {
    for _ in 0..rng.below(4) {
      dependencies.push(Dependency { first: order[rng.below(at)], then: order[at] })
    }
  }

  Sample { tasks, dependencies }
}

// Five tasks, where a speedup is undone. The chains are 0-3, 1-4 and 0-2-4. The last is the
// longest, and 2 is its cheapest task. Once all three are equal, 0 and 4 are hurried together,
// which shortens that chain twice over.
pub fn bridge() -> Sample {
  tasks = [(4, 1, 3), (7, 6, 10), (4, 2, 1), (7, 6, 10), (4, 1, 3)]
  sample(tasks, [(0, 3), (1, 4), (0, 2), (2, 4)])
}

// Bridges of five tasks each, most of which wait for another. A bridge's middle task is cheap and
// on its longest chain, so it tends to be hurried first and relaxed later. Prices are small, so
// that many plans tie.
pub fn random_bridges(seed: Int, bridge_count: Size) -> Sample {
  var rng = random.new(u64.wrap(seed)), tasks = List<Task>(), pairs = List<(Int, Int)>()
  for bridge in 0..bridge_count {
    for (normal, price) in [(4, 1), (6, 2), (4, 0), (6, 2), (4, 1)] {
      longer = normal + rng.below(2)
      tasks.push(Task {
        normal: longer,
        shortest: longer - 1 - rng.below(3),
        price: price + rng.below(2),
      })
    }

    at = 5 * bridge
    pairs.extend([(at, at + 3), (at + 1, at + 4), (at, at + 2), (at + 2, at + 4)])
    if bridge == 0 { continue }
    before = 5 * rng.below(bridge)
    for pair in [(before + 3, at), (before + 3, at + 1), (before + 4, at), (before + 4, at + 1)] {
      if rng.below(4) > 0 { pairs.push(pair) }
    }
  }

  Sample { tasks, dependencies: dependencies_of(pairs) }
}

// Bridges within bridges, after Zadeh's worst case for flows. Each level adds four tasks, and
// doubles the number of steps.
pub fn nested_bridges(levels: Size) -> Sample {
  // Each task runs between two numbered moments, as (start, end, time to spare, price).
  var spans: List<(Int, Int, Int, Int)> = [(0, 1, 0, 1)]
  for level in 1..=levels {
    (spare, price) = ((1 << level) - 1, 1 << (level - 1))
    spans.extend([(-level, 1 - level, 0, price), (level, level + 1, 0, price)])
    spans.extend([(-level, level, spare, price), (1 - level, level + 1, spare, price)])
  }

  var tasks = List<Task>(), dependencies = List<Dependency>()
  for first, (start, end, spare, price) in spans {
    tasks.push(Task { normal: (end - start) * (2 << levels) - spare, shortest: 0, price })
    for then, next in spans {
      if next.0 == end { dependencies.push(Dependency { first, then }) }
    }
  }

  Sample { tasks, dependencies }
}

// Tasks side by side that take from 1 to `count`, and can be hurried to nothing.
pub fn phase(count: Size, price: Int) -> List<Task> {
  List.filled_by(count, at => Task { normal: at + 1, shortest: 0, price })
}

// One phase after another, with a milestone between each and the next.
pub fn in_a_row(phases: [List<Task>]) -> Sample {
  var tasks = List<Task>(), dependencies = List<Dependency>()
  for at, members in phases {
    (start, end, is_last) = (tasks.size, tasks.size + members.size, at == phases.size - 1)
    tasks.extend(members)
    if not is_last { tasks.push(Task { normal: 0, shortest: 0, price: 0 }) }
    for task in start..end {
      if at > 0 {
        dependencies.push(Dependency { first: start - 1, then: task })
      }

      if not is_last { dependencies.push(Dependency { first: task, then: end }) }
    }
  }

  Sample { tasks, dependencies }
}

// A chain at these prices, and then a side task for each, which runs from its end to the project's.
pub fn with_side_tasks(prices: [Int]) -> Sample {
  count = prices.size
  var tasks = prices.map(price => Task { normal: 10, shortest: 5, price })
  var dependencies = List<Dependency>()
  for at in 0..count {
    tasks.push(Task { normal: 10 * (count - 1 - at), shortest: 0, price: 1 })
    if at > 0 { dependencies.push(Dependency { first: at - 1, then: at }) }
    dependencies.push(Dependency { first: at, then: count + at })
  }

  Sample { tasks, dependencies }
}

pub fn scattered_prices(count: Size) -> List<Int> {
  List.filled_by(count, at => 6181 * at % count + 1)
}

// The kinds of project whose prices take turns along the curve, so that many tasks are hurried on
// and off.
pub type Family = phases | side_tasks | spanning_tasks | bridges

// A project of about this size, with its tasks in no particular order. One of bridges is always
// small, and has far more steps than tasks.
pub fn random_turns(family: Family, size: Size, seed: Int) -> Sample {
  var rng = random.new(u64.wrap(seed))
  var given = match family {
    :phases => {
      count = 2 + rng.below(3)
      in_a_row(List.filled_by(count, _ => List.filled_by(size / count, _ => Task {
        normal: 1 + rng.below(1_000_000),
        shortest: 0,
        price: rng.below(1000),
      })))
    }
    :side_tasks | :spanning_tasks =>
      with_side_tasks(List.filled_by(size / 2, _ => rng.below(100_000)))
    :bridges => nested_bridges(12)
  }

  // Each side task rejoins the chain, and just fills the time until it does.
  if family is :spanning_tasks {
    count = size / 2
    for at in 0..count - 1 {
      then = at + 1 + rng.below(count - 1 - at)
      given.tasks[count + at].normal = 10 * (then - 1 - at)
      given.dependencies.push(Dependency { first: count + at, then })
    }
  }

  var places = List.filled_by(given.tasks.size, task => task), tasks = copy given.tasks
  rng.shuffle(edit places)
  for at, task in given.tasks { tasks[places[at]] = task }
  dependencies = given.dependencies.map(link => {
    Dependency { ..link, first: places[link.first], then: places[link.then] }
  })

  Sample { tasks, dependencies }
}
