// The tasks and dependencies that a caller supplies, and the checks that they have to pass.

part proofs/project

import graph
import ./rules { are_within_limits, is_cycle, is_fault, total_time }

// A task takes `normal` units of time, and can be hurried down to `shortest`. Each unit that's
// saved costs `price`. It can't start before its date, `not_before`, at any price.
pub data Task { normal: Int, shortest: Int, price: Int, not_before: Int = 0 }

// When a task could start if it had no dependencies. A date of 0 or less has already come.
internal fn Task.ready_time(self) -> Int { max(@not_before, 0) }

// A point of the task at position `then` comes at least `lag` after a point of the one at position
// `first`. The kind says which points, and the lag may be negative.
pub data Dependency { first: Int, then: Int, kind: DependencyKind = :finish_to_start, lag: Int = 0 }

pub type Point = start | finish

pub table DependencyKind | from: Point | to: Point {
  finish_to_start        | :finish     | :start
  start_to_start         | :start      | :start
  finish_to_finish       | :finish     | :finish
  start_to_finish        | :start      | :finish
}

// Why a project was refused. Tasks and dependencies are named by their positions in their lists.
pub type InvalidProject =
  | negative_duration(Int)
  | shortest_above_normal(Int)
  | negative_price(Int)
  | unknown_task_in_dependency(Int)
  | cycle(List<Int>)  // Each of these tasks waits for the next, and the last waits for the first.
  | total_duration_too_large
  | total_cost_too_large
  | too_many_tasks_or_dependencies
  | durations_and_lags_too_large
  | date_durations_and_lags_too_large  // They would fit without the latest date.

InvalidProject is Shown {
  fn text(self) -> Text {
    match self {
      :negative_duration(task) => "task {task} has a negative duration"
      :shortest_above_normal(task) => "task {task}'s shortest duration is above its normal one"
      :negative_price(task) => "task {task} has a negative price"
      :unknown_task_in_dependency(at) => "dependency {at} names a task that doesn't exist"
      :cycle(tasks) => "tasks {tasks} wait for each other in a cycle"
      :total_duration_too_large => "the normal durations add up to more than an Int holds"
      :total_cost_too_large => "hurrying every task in full costs more than an Int holds"
      :too_many_tasks_or_dependencies => "there are more than 2^28 tasks or 2^30 dependencies"
      :durations_and_lags_too_large =>
        "the normal durations and the lags, without their signs, add up to more than an Int holds"
      :date_durations_and_lags_too_large =>
        "the latest date, the normal durations and the lags, without their signs, "
          + "add up to more than an Int holds"
    }
  }
}

// The solver numbers its edges with 32 bits, and needs up to eight for a task and two for a
// dependency.
pub const max_tasks = 1 << 28
pub const max_dependencies = 1 << 30

// A project that has passed the checks, so it has no cycle, and no plan's times or cost overflow.
pub type Project {
  pub readonly tasks: List<Task>,
  pub readonly dependencies: List<Dependency>,
  pub readonly waits_for: graph.Network,     // Each edge has the number of its dependency.
  pub readonly order: List<u32>,             // Each task comes after all those that it waits for.
  pub readonly ranks: ProofOnly<List<Int>>,  // Where each task is in that order.
}
  claim @tasks.size <= max_tasks and @dependencies.size <= max_dependencies
  claim every task in @tasks { 0 <= task.shortest <= task.normal and task.price >= 0 }
  claim @tasks.sum(task => task.normal) <= Int.max_value()
  claim total_time(@tasks, @dependencies) <= Int.max_value()
  claim every task in @tasks {
    task.not_before + total_time(@tasks, @dependencies) <= Int.max_value()
  }
  claim @tasks.sum(task => task.price * (task.normal - task.shortest)) <= Int.max_value()
  claim every link in @dependencies {
    0 <= link.first < @tasks.size and 0 <= link.then < @tasks.size
  }
  claim @waits_for.graph.node_count == @tasks.size
    and @waits_for.edge_count == @dependencies.size
    and @order.size == @tasks.size
    and @ranks.size == @tasks.size
  claim every at, link in @dependencies {
    any edge in @waits_for.out_edges(link.then) { edge == at }
  }
  claim every task in 0..@tasks.size {
    every edge in @waits_for.out_edges(task) { @dependencies[edge].then == task }
  }
  claim every task, rank in @ranks { 0 <= rank < @order.size and @order[rank] == task }
  claim every rank, task in @order { task < @ranks.size and @ranks[task] == rank }
  claim every link in @dependencies { @ranks[link.first] < @ranks[link.then] }

pub fn Project.new(tasks: [Task], dependencies: [Dependency]) -> Project fails InvalidProject {
  claim if succeeds {
    result.tasks == tasks and result.dependencies == dependencies
  }

  claim if fails InvalidProject(reason) { is_fault(tasks, dependencies, reason) }

  // This comes first, since a project that's too large may have left no memory for working on it.
  if tasks.size > max_tasks or dependencies.size > max_dependencies {
    fail :too_many_tasks_or_dependencies
  }

  check_tasks(tasks)
  check_dependencies(dependencies, tasks.size)
  check_total_time(tasks, dependencies)

  edges = dependencies.map(dependency => (dependency.then, dependency.first))
  waits_for = graph.Network.from_edges(tasks.size, edges) else never
  order = waits_for.graph.reverse_toposort() catch found {
    cycle = found.nodes.map(task => Int(task))
    if not wait_in_a_cycle(cycle, dependencies) { panic("the cycle isn't one") }
    fail :cycle(cycle)
  }

  proof ranks_invert(order)
  Project { tasks, dependencies, waits_for, order, ranks: proof_only(ranks_in(order)) }
}

// Whether there's a duration for each task, and it's within that task's limits.
pub fn Project.allows(self, durations: [Int]) -> Bool {
  claim result == are_within_limits(self, durations)

  if durations.size != @tasks.size { return false }
  for at, task in @tasks {
    if not (task.shortest <= durations[at] <= task.normal) { return false }
  }

  true
}

fn check_tasks(tasks: [Task]) fails InvalidProject {
  var total_duration = 0, total_cost = 0
  for at, task in tasks {
    if task.normal < 0 or task.shortest < 0 { fail :negative_duration(at) }
    if task.shortest > task.normal { fail :shortest_above_normal(at) }
    if task.price < 0 { fail :negative_price(at) }

    total_duration = total_duration.checked_add(task.normal) else fail :total_duration_too_large
    full_cost = task.price.checked_mul(task.normal - task.shortest) else fail :total_cost_too_large
    total_cost = total_cost.checked_add(full_cost) else fail :total_cost_too_large
  }
}

fn check_dependencies(dependencies: [Dependency], task_count: Size) fails InvalidProject {
  for at, dependency in dependencies {
    if not (0 <= dependency.first < task_count and 0 <= dependency.then < task_count) {
      fail :unknown_task_in_dependency(at)
    }
  }
}

fn check_total_time(tasks: [Task], dependencies: [Dependency]) fails InvalidProject {
  durations = tasks.sum(task => i128(task.normal))
  lags = dependencies.sum(dependency => i128(dependency.lag).abs())
  if durations + lags > Int.max_value() { fail :durations_and_lags_too_large }

  room = Int.max_value() - (durations + lags)
  if tasks.any(task => task.not_before > room) { fail :date_durations_and_lags_too_large }
}

fn wait_in_a_cycle(tasks: [Int], dependencies: [Dependency]) -> Bool {
  claim result == is_cycle(dependencies, tasks)

  links = Set.of(dependencies.map(link => (link.first, link.then)))
  for at, then in tasks {
    first = if at + 1 < tasks.size { tasks[at + 1] } else { tasks[0] }
    if not links.has((first, then)) { return false }
  }

  not tasks.is_empty()
}
