// Works out when a project's tasks run and what they cost, once their durations have been chosen.

part proofs/chains, proofs/plans

import ./project { Dependency, Point, Project, Task }
import ./rules {
  are_within_limits, backward_among, can_be_met, can_finish_by, entry_at, exit_at, first_point,
  is_chain, is_earliest, is_feasible, is_kept, is_linked, least_time, nothing_finishes_before,
  second_point, time_at, time_in_task, time_until_date, total_time, true_cost, true_time_bought,
}

// How long each task takes and when it starts, by its position in the project. Time starts at 0,
// and `finish` is when the last task ends.
pub data Plan { durations: List<Int>, starts: List<Int>, finish: Int, cost: Int }

// Tasks that each depend on the one before, and the least time from 0 until the last one ends.
pub data Chain {
  tasks: List<Int>,
  dependencies: List<Int> = [],  // The positions of those that join the tasks, in order.

  // The tasks that it enters by the finish and leaves by the start. Their normal durations are
  // subtracted from its length, so hurrying them would only make it longer.
  backward_tasks: List<Int> = [],

  // Its first task's date, or 0 if that has already come. The wait for it is part of the length.
  not_before: Int = 0,
  length: Int,
}

pub fn at_normal_speed(project: Project) -> Plan {
  claim can_be_met(project, result.finish, 0)

  with_durations(project, project.tasks.map(task => task.normal))
}

// Starts each task as early as its date and its dependencies allow.
pub fn with_durations(project: Project, durations: [Int]) -> Plan {
  proved require are_within_limits(project, durations)
  claim result.durations == durations and result.cost == true_cost(project, result.durations)
  claim is_feasible(project, result) and is_earliest(project, result)

  plan = earliest_plan(project, durations, durations)
  proof nothing_starts_sooner(project, plan)
  plan
}

// Starts and ends each task as early as it can, if it may take any time from its shortest to its
// longest here. So a task that's held by its finish takes long, in order to start sooner.
fn earliest_plan(project: Project, shortest: [Int], longest: [Int]) -> Plan {
  proved require are_within_limits(project, shortest) and are_within_limits(project, longest)
  proved require every task, duration in shortest { duration <= longest[task] }
  claim is_feasible(project, result) and result.cost == true_cost(project, result.durations)
  claim every task, duration in result.durations { shortest[task] <= duration <= longest[task] }
  claim are_held_up(project, result, shortest, longest)
  claim result.finish == 0
    or any at, start in result.starts { start + result.durations[at] == result.finish }

  var starts = List.filled(shortest.size, 0), durations = copy shortest, finish = 0
  for rank, task in project.order {
    invariant 0 <= finish <= time_before(project, rank)
    invariant every done in 0..starts.size {
      if project.ranks[done] < rank { 0 <= starts[done] <= finish - durations[done] }
    }

    // The tasks so far keep their dates and dependencies, and none of their points could be sooner.
    invariant are_settled(project, starts, durations, shortest, longest, rank)
    invariant finish == 0 or any done in 0..starts.size {
      project.ranks[done] < rank and starts[done] + durations[done] == finish
    }

    proof one_more_task(project, rank)
    spec old_starts = starts
    spec old_durations = durations
    (earliest_start, earliest_end) = earliest_times(project, starts, durations, task)
    start = max(earliest_start, earliest_end - longest[task])
    end = max(earliest_end, start + shortest[task])
    (starts[task], durations[task]) = (start, end - start)
    proof settles_one_more(
      project, old_starts, old_durations, starts, durations, shortest, longest, rank,
      earliest_start, earliest_end,
    )
    finish = max(finish, end)
  }

  cost = cost_of(project, durations)
  Plan { durations, starts, finish, cost }
}

// Whether these durations are within their limits, and give exactly this finish and cost.
pub fn has_finish_and_cost(project: Project, durations: [Int], finish: Int, cost: Int) -> Bool {
  claim if result { can_be_met(project, finish, cost) }

  if not project.allows(durations) { return false }
  plan = with_durations(project, durations)
  plan.finish == finish and plan.cost == cost
}

// The earliest start and the earliest end that a task's date and dependencies allow, neither
// before 0.
fn earliest_times(project: Project, starts: [Int], durations: [Int], task: Int) -> (Int, Int) {
  proved require 0 <= task < project.tasks.size and starts.size == project.tasks.size
  proved require are_within_limits(project, durations)
  proved require every link in project.dependencies {
    if link.then == task {
      0 <= starts[link.first]
        and starts[link.first] + durations[link.first] + max(link.lag, 0) <= Int.max_value()
    }
  }

  claim is_earliest_time(project, starts, durations, task, :start, result.0)
  claim is_earliest_time(project, starts, durations, task, :finish, result.1)

  var start = project.tasks[task].ready_time(), end = 0
  links = project.waits_for.out_edges(task)
  for place, at in links {
    invariant every done in links[..place] {
      due(project.dependencies[done], starts, durations)
        <= if second_point(project.dependencies[done]) is :start { start } else { end }
    }

    invariant start >= time_until_date(project.tasks[task])
      and is_asked_for(project, starts, durations, task, :start, start)

    // The date holds only the start, so the end is 0 until a dependency asks for more.
    invariant end >= 0 and is_asked_for(project, starts, durations, task, :finish, end)

    link = project.dependencies[at]
    time = time_of(starts, durations, link.first, link.kind.from) + link.lag
    match link.kind.to {
      :start => start = max(start, time)
      :finish => end = max(end, time)
    }
  }

  (start, end)
}

fn time_of(starts: [Int], durations: [Int], task: Int, point: Point) -> Int {
  proved require starts.size == durations.size and 0 <= task < starts.size
  proved require starts[task] >= 0 and 0 <= durations[task] <= Int.max_value() - starts[task]
  claim result == time_at(starts, durations, task, point)

  match point {
    :start => starts[task]
    :finish => starts[task] + durations[task]
  }
}

pub fn cost_of(project: Project, durations: [Int]) -> Int {
  proved require are_within_limits(project, durations)
  claim result == true_cost(project, durations) and result >= 0

  var cost = 0
  for at, task in project.tasks {
    invariant 0
      <= cost
      <= project.tasks[..at].sum(done => done.price * (done.normal - done.shortest))

    proof cost_fits(project, at, durations[at])
    cost += task.price * (task.normal - durations[at])
  }

  cost
}

pub fn time_bought(project: Project, durations: [Int]) -> Int {
  proved require are_within_limits(project, durations)
  claim result == true_time_bought(project, durations) and result >= 0

  var total = 0
  for at, task in project.tasks {
    invariant 0 <= total <= project.tasks[..at].sum(done => done.normal)

    total += task.normal - durations[at]
  }

  total
}

// The chain whose least length is the greatest. That length is the fastest finish.
pub fn longest_chain(project: Project) -> Chain {
  claim is_chain(project, result) and nothing_finishes_before(project, result.length)
  claim can_finish_by(project, result.length)

  shortest = project.tasks.map(task => task.shortest)
  plan = earliest_plan(project, shortest, project.tasks.map(task => task.normal))
  ends = List.filled_by(project.tasks.size, task => plan.starts[task] + plan.durations[task])
  last = ends.find(plan.finish) else return Chain { tasks: [], length: 0 }

  dependencies = trace_back(project, plan, last)
  tasks = dependencies.map(at => project.dependencies[at].first) + [last]
  chain = Chain {
    tasks,
    dependencies,
    backward_tasks: crossed_backward(project, dependencies),
    not_before: project.tasks[tasks[0]].ready_time(),
    length: plan.finish,
  }

  proof adds_up(project, plan, chain, last)
  proof chain_holds_up_every_plan(project, chain)
  chain
}

// The dependencies that keep a task from ending sooner, in order. They're traced backward, through
// whichever one holds up the point that the chain leaves each task by.
fn trace_back(project: Project, plan: Plan, last: Int) -> List<Int> {
  proved require is_fastest(project, plan) and 0 <= last < project.tasks.size
  claim is_trace(project, plan, result, last)

  var dependencies = List<Int>(), next = last, exit = Point.finish
  for rank, task in reverse project.order {
    invariant 0 <= next < project.tasks.size and project.ranks[next] < rank
    invariant is_traced_back_to(project, plan, dependencies, last, next, exit)

    if next != task { continue }
    links = project.waits_for.out_edges(task)
    at = links.first_where(each => holds_up(project, plan, each, exit)) else break
    dependencies.push(at)
    (next, exit) = (project.dependencies[at].first, project.dependencies[at].kind.from)
  }

  proof turns_round(project, plan, dependencies, last, next, exit)
  dependencies.reversed()
}

fn crossed_backward(project: Project, dependencies: [Int]) -> List<Int> {
  proved require every at in dependencies { 0 <= at < project.dependencies.size }
  claim result == backward_between(project, dependencies, dependencies.size)

  var tasks = List<Int>()
  for place in 1..dependencies.size {
    entering = project.dependencies[dependencies[place - 1]]
    leaving = project.dependencies[dependencies[place]]
    if entering.kind.to is :finish and leaving.kind.from is :start { tasks.push(leaving.first) }
  }

  tasks
}

// Whether a dependency keeps this point of its second task from coming sooner, whatever duration
// that task has.
fn holds_up(project: Project, plan: Plan, at: Int, point: Point) -> Bool {
  proved require is_feasible(project, plan) and 0 <= at < project.dependencies.size
  claim result == is_tight(project, plan, at, point)

  link = project.dependencies[at]
  entered = time_of(plan.starts, plan.durations, link.first, link.kind.from) + link.lag
  i128(entered) + time_across(project.tasks[link.then], link.kind.to, point)
    == time_of(plan.starts, plan.durations, link.then, point)
}

fn time_across(task: Task, entry: Point, exit: Point) -> Int {
  proved require task.normal >= 0

  match (entry, exit) {
    (:start, :finish) => task.shortest
    (:finish, :start) => -task.normal
    (:start, :start) | (:finish, :finish) => 0
  }
}
