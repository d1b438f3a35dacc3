// A slow, plain model of the spec, which tries every choice of durations, and projects that are
// small enough for it. It calls none of the package's code.

import crashing { Chain, Dependency, DependencyKind, InvalidProject, Task }
import random
import ./samples { Sample, dependencies_of }

// Its numbers are small, so that ties, free tasks and instant ones are common. The tasks are in no
// particular order, and a dependency may be repeated.
pub fn random_sample(seed: Int, task_count: Size, max_saving: Size) -> Sample {
  var rng = random.new(u64.wrap(seed)), tasks = List<Task>(), dependencies = List<Dependency>()
  for _ in 0..task_count {
    shortest = rng.below(3)
    tasks.push(Task { normal: shortest + rng.below(max_saving + 1), shortest, price: rng.below(6) })
  }

  var order = List.filled_by(task_count, task => task)
  rng.shuffle(edit order)
  for at in 1..task_count {
    for _ in 0..rng.below(4) {
      dependencies.push(Dependency { first: order[rng.below(at)], then: order[at] })
    }
  }

  Sample { tasks, dependencies }
}

// The same project, with dependencies of every kind, and a small lag on most.
pub fn mixed(given: Sample, seed: Int) -> Sample {
  var rng = random.new(~u64.wrap(seed)), dependencies = List<Dependency>()
  for link in given.dependencies {
    kind = DependencyKind.all[rng.below(4)]
    dependencies.push(Dependency { ..link, kind, lag: rng.below(7) - 3 })
  }

  Sample { ..given, dependencies }
}

// The same project, with a date on about half of its tasks. Each is near the task's start at full
// speed or at normal speed, or between them, so it tends to hold for just part of the curve.
pub fn dated(given: Sample, seed: Int) -> Sample {
  var rng = random.new(u64.wrap(seed) ^ 1), dates = List<Int>()
  fast = starts_of(given, given.tasks.map(task => task.shortest))
  for at, slow in starts_of(given, given.tasks.map(task => task.normal)) {
    date = min(fast[at], slow) - 2 + rng.below((slow - fast[at]).abs() + 5)
    dates.push(if rng.below(2) == 0 { date } else { 0 })
  }

  given.with_dates(dates)
}

// Bridges of five tasks each, most of which wait for another. A bridge's middle task is cheap and
// on its longest chain, so it tends to be hurried first and relaxed later. Prices are small, so
// that many plans tie.
pub fn random_bridges(seed: Int, bridge_count: Size) -> Sample {
  var rng = random.new(u64.wrap(seed)), tasks = List<Task>(), pairs = List<(Int, Int)>()
  for bridge in 0..bridge_count {
    for (normal, price) in [(4, 1), (6, 2), (4, 0), (6, 2), (4, 1)] {
      longer = normal + rng.below(2)
      tasks.push(Task {
        normal: longer,
        shortest: longer - 1 - rng.below(3),
        price: price + rng.below(2),
      })
    }

    at = 5 * bridge
    pairs.extend([(at, at + 3), (at + 1, at + 4), (at, at + 2), (at + 2, at + 4)])
    if bridge == 0 { continue }
    before = 5 * rng.below(bridge)
    for pair in [(before + 3, at), (before + 3, at + 1), (before + 4, at), (before + 4, at + 1)] {
      if rng.below(4) > 0 { pairs.push(pair) }
    }
  }

  Sample { tasks, dependencies: dependencies_of(pairs) }
}

// Bridges within bridges, after Zadeh's worst case for flows. Each level adds four tasks, and
// doubles the number of steps.
pub fn nested_bridges(levels: Size) -> Sample {
  // Each task runs between two numbered moments, as (start, end, time to spare, price).
  var spans: List<(Int, Int, Int, Int)> = [(0, 1, 0, 1)]
  for level in 1..=levels {
    (spare, price) = ((1 << level) - 1, 1 << (level - 1))
    spans.extend([(-level, 1 - level, 0, price), (level, level + 1, 0, price)])
    spans.extend([(-level, level, spare, price), (1 - level, level + 1, spare, price)])
  }

  var tasks = List<Task>(), dependencies = List<Dependency>()
  for first, (start, end, spare, price) in spans {
    tasks.push(Task { normal: (end - start) * (2 << levels) - spare, shortest: 0, price })
    for then, next in spans {
      if next.0 == end { dependencies.push(Dependency { first, then }) }
    }
  }

  Sample { tasks, dependencies }
}

// What comes of one choice of durations.
pub data Outcome { finish: Int, cost: Int, time_bought: Int }

pub fn leaves_by_finish(link: Dependency) -> Bool {
  link.kind is :finish_to_start | :finish_to_finish
}

pub fn enters_by_finish(link: Dependency) -> Bool {
  link.kind is :finish_to_finish | :start_to_finish
}

// Every task starts at 0, and is put off for as long as that breaks its date or a dependency.
pub fn starts_of(given: Sample, durations: [Int]) -> List<Int> {
  var starts = List.filled(given.tasks.size, 0), is_settled = false
  while not is_settled {
    is_settled = true
    for at, task in given.tasks {
      if starts[at] < task.not_before { starts[at] = task.not_before }
    }

    for link in given.dependencies {
      from = starts[link.first] + if leaves_by_finish(link) { durations[link.first] } else { 0 }
      to = starts[link.then] + if enters_by_finish(link) { durations[link.then] } else { 0 }
      if to < from + link.lag {
        starts[link.then] += from + link.lag - to
        is_settled = false
      }
    }
  }

  starts
}

pub fn outcome_of(given: Sample, durations: [Int]) -> Outcome {
  starts = starts_of(given, durations)
  ends = List.filled_by(starts.size, at => starts[at] + durations[at])
  var cost = 0, time_bought = 0
  for at, task in given.tasks {
    cost += task.price * (task.normal - durations[at])
    time_bought += task.normal - durations[at]
  }

  Outcome { finish: ends.max() else 0, cost, time_bought }
}

pub fn all_outcomes(given: Sample) -> List<Outcome> {
  var durations = given.tasks.map(task => task.shortest), outcomes = List<Outcome>()
  loop {
    outcomes.push(outcome_of(given, durations))

    // The durations count upward like the digits of a number.
    var at = 0
    while at < given.tasks.size and durations[at] == given.tasks[at].normal {
      durations[at] = given.tasks[at].shortest
      at += 1
    }

    if at == given.tasks.size { return outcomes }
    durations[at] += 1
  }
}

pub fn best_by(outcomes: [Outcome], deadline: Int) -> Outcome? {
  outcomes.filter(outcome => outcome.finish <= deadline).min_by(o => (o.cost, o.time_bought))
}

// The chain of these tasks and dependencies, or none if they aren't joined.
pub fn chain_of(given: Sample, tasks: [Int], dependencies: [Int]) -> Chain? {
  if dependencies.size != max(tasks.size - 1, 0) { return none }
  for place, at in dependencies {
    link = given.dependencies[at]
    if (link.first, link.then) != (tasks[place], tasks[place + 1]) { return none }
  }

  not_before = if tasks.is_empty() { 0 } else { max(given.tasks[tasks[0]].not_before, 0) }
  var length = not_before + dependencies.sum(at => given.dependencies[at].lag)
  var backward_tasks = List<Int>()
  for place, task in tasks {
    is_in_by_finish = place > 0 and enters_by_finish(given.dependencies[dependencies[place - 1]])
    is_out_by_finish =
      place == tasks.size - 1 or leaves_by_finish(given.dependencies[dependencies[place]])
    if is_out_by_finish and not is_in_by_finish { length += given.tasks[task].shortest }
    if is_in_by_finish and not is_out_by_finish {
      length -= given.tasks[task].normal
      backward_tasks.push(task)
    }
  }

  Chain { tasks, dependencies, backward_tasks, not_before, length }
}

// Every reason that a project could truly be refused for.
pub fn faults_of(given: Sample) -> List<InvalidProject> {
  var faults = List<InvalidProject>(), duration = i128(0), cost = i128(0)
  for at, task in given.tasks {
    if min(task.normal, task.shortest) < 0 { faults.push(:negative_duration(at)) }
    if task.shortest > task.normal { faults.push(:shortest_above_normal(at)) }
    if task.price < 0 { faults.push(:negative_price(at)) }

    // A total only means something as long as the tasks make sense.
    if faults.is_empty() {
      duration += task.normal
      cost += i128(task.price) * (task.normal - task.shortest)
      if duration > Int.max_value() { faults.push(:total_duration_too_large) }
      if cost > Int.max_value() { faults.push(:total_cost_too_large) }
    }
  }

  var time = given.tasks.sum(task => i128(task.normal).abs())
  for at, link in given.dependencies {
    time += i128(link.lag).abs()
    if min(link.first, link.then) < 0 or max(link.first, link.then) >= given.tasks.size {
      faults.push(:unknown_task_in_dependency(at))
    }
  }

  latest_date = given.tasks.map(task => task.not_before).filter(date => date > 0).max() else 0
  if time > Int.max_value() {
    faults.push(:durations_and_lags_too_large)
  } else if latest_date + time > Int.max_value() {
    faults.push(:date_durations_and_lags_too_large)
  }

  for task in 0..given.tasks.size { find_cycles(given, [task], edit faults) }
  faults
}

// Follows each way on from a list of tasks that each wait for the next.
fn find_cycles(given: Sample, waiting: [Int], edit faults: List<InvalidProject>) {
  for earlier in 0..given.tasks.size {
    last = waiting[waiting.size - 1]
    if not given.dependencies.any(link => link.first == earlier and link.then == last) { continue }

    if earlier == waiting[0] { faults.push(:cycle(waiting)) }
    if not waiting.has(earlier) { find_cycles(given, waiting + [earlier], edit faults) }
  }
}
