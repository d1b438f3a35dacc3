// Works out when a project's tasks run and what they cost, once their durations have been chosen.

part proofs/plans

import ./project { Dependency, Point, Project, Task }
import ./rules {
  are_within_limits, can_be_met, can_finish_by, entry_at, exit_at, first_point, is_chain,
  is_earliest, is_feasible, is_kept, is_linked, least_time, nothing_finishes_before, second_point,
  time_at, time_in_task, true_cost, true_time_bought,
}

// How long each task takes and when it starts, by its position in the project. Time starts at 0,
// and `finish` is when the last task ends.
pub data Plan { durations: List<Int>, starts: List<Int>, finish: Int, cost: Int }

// Tasks that each depend on the one before, and the least time that they take together.
pub data Chain {
  tasks: List<Int>,
  dependencies: List<Int> = [],  // The positions of those that join the tasks, in order.

  // The tasks that it enters by the finish and leaves by the start. Their normal durations are
  // subtracted from its length, so hurrying them would only make it longer.
  backward_tasks: List<Int> = [],
  length: Int,
}

pub fn at_normal_speed(project: Project) -> Plan {
  claim can_be_met(project, result.finish, 0)

  with_durations(project, project.tasks.map(task => task.normal))
}

// Starts each task as early as its dependencies allow.
pub fn with_durations(project: Project, durations: [Int]) -> Plan {
  proved require are_within_limits(project, durations)
  claim result.durations == durations and result.cost == true_cost(project, result.durations)
  claim is_feasible(project, result) and is_earliest(project, result)

  plan = earliest_plan(project, durations, durations)
  proof nothing_starts_sooner(project, plan)
  plan
}

// Starts and ends each task as early as it can, if it may take any time from its shortest to its
// longest here. So a task that's held by its finish takes long, in order to start sooner.
fn earliest_plan(project: Project, shortest: [Int], longest: [Int]) -> Plan {
  proved require are_within_limits(project, shortest) and are_within_limits(project, longest)
  proved require every task, duration in shortest { duration <= longest[task] }
  claim is_feasible(project, result) and result.cost == true_cost(project, result.durations)
  claim every task, duration in result.durations { shortest[task] <= duration <= longest[task] }

  var starts = List.filled(shortest.size, 0), durations = copy shortest, finish = 0
  for task in project.order {
    (earliest_start, earliest_end) = earliest_times(project, starts, durations, task)
    start = max(earliest_start, earliest_end - longest[task])
    end = max(earliest_end, start + shortest[task])
    (starts[task], durations[task]) = (start, end - start)
    finish = max(finish, end)
  }

  cost = cost_of(project, durations)
  Plan { durations, starts, finish, cost }
}

// Whether these durations are within their limits, and give exactly this finish and cost.
pub fn come_to(project: Project, durations: [Int], finish: Int, cost: Int) -> Bool {
  claim if result { can_be_met(project, finish, cost) }

  if not project.allows(durations) { return false }
  plan = with_durations(project, durations)
  plan.finish == finish and plan.cost == cost
}

// The earliest start and the earliest end that a task's dependencies allow, neither before 0.
fn earliest_times(project: Project, starts: [Int], durations: [Int], task: Int) -> (Int, Int) {
  proved require 0 <= task < project.tasks.size and starts.size == project.tasks.size
  proved require are_within_limits(project, durations)

  var start = 0, end = 0
  for at in project.waits_for.out_edges(task) {
    link = project.dependencies[at]
    time = time_of(starts, durations, link.first, link.kind.from) + link.lag
    match link.kind.to {
      :start => start = max(start, time)
      :finish => end = max(end, time)
    }
  }

  (start, end)
}

fn time_of(starts: [Int], durations: [Int], task: Int, point: Point) -> Int {
  match point {
    :start => starts[task]
    :finish => starts[task] + durations[task]
  }
}

pub fn cost_of(project: Project, durations: [Int]) -> Int {
  proved require are_within_limits(project, durations)
  claim result == true_cost(project, durations) and result >= 0

  var cost = 0
  for at, task in project.tasks {
    invariant 0
      <= cost
      <= project.tasks[..at].sum(done => done.price * (done.normal - done.shortest))

    proof cost_fits(project, at, durations[at])
    cost += task.price * (task.normal - durations[at])
  }

  cost
}

pub fn time_bought(project: Project, durations: [Int]) -> Int {
  proved require are_within_limits(project, durations)
  claim result == true_time_bought(project, durations) and result >= 0

  var total = 0
  for at, task in project.tasks {
    invariant 0 <= total <= project.tasks[..at].sum(done => done.normal)

    total += task.normal - durations[at]
  }

  total
}

// The chain whose least length is the greatest. That length is the fastest finish.
pub fn longest_chain(project: Project) -> Chain {
  claim is_chain(project, result) and nothing_finishes_before(project, result.length)
  claim can_finish_by(project, result.length)

  shortest = project.tasks.map(task => task.shortest)
  plan = earliest_plan(project, shortest, project.tasks.map(task => task.normal))
  ends = List.filled_by(project.tasks.size, task => plan.starts[task] + plan.durations[task])

  // It's traced backward, from a task that ends last, through whichever dependency held up the
  // point that it leaves each task by.
  var tasks = List<Int>(), dependencies = List<Int>()
  var next = ends.find(plan.finish), exit = Point.finish
  for task in reverse project.order {
    if next != Int(task) { continue }
    tasks.push(task)
    links = project.waits_for.out_edges(task)
    at = links.first_where(each => holds_up(project, plan, project.dependencies[each], exit))
      else break
    dependencies.push(at)
    (next, exit) = (project.dependencies[at].first, project.dependencies[at].kind.from)
  }

  tasks.reverse()
  dependencies.reverse()
  backward_tasks = crossed_backward(project, dependencies)
  Chain { tasks, dependencies, backward_tasks, length: plan.finish }
}

fn crossed_backward(project: Project, dependencies: [Int]) -> List<Int> {
  var tasks = List<Int>()
  for place in 1..dependencies.size {
    entering = project.dependencies[dependencies[place - 1]]
    leaving = project.dependencies[dependencies[place]]
    if entering.kind.to is :finish and leaving.kind.from is :start { tasks.push(leaving.first) }
  }

  tasks
}

// Whether a dependency keeps this point of its second task from coming sooner, whatever duration
// that task has.
fn holds_up(project: Project, plan: Plan, link: Dependency, point: Point) -> Bool {
  entered = time_of(plan.starts, plan.durations, link.first, link.kind.from) + link.lag
  i128(entered) + time_across(project.tasks[link.then], link.kind.to, point)
    == time_of(plan.starts, plan.durations, link.then, point)
}

fn time_across(task: Task, entry: Point, exit: Point) -> Int {
  match (entry, exit) {
    (:start, :finish) => task.shortest
    (:finish, :start) => -task.normal
    (:start, :start) | (:finish, :finish) => 0
  }
}
