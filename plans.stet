// Works out when a project's tasks run and what they cost, once their durations have been chosen.

part proofs/plans

import ./project { Dependency, Point, Project, Task }
import ./rules {
  are_within_limits, can_be_met, first_point, is_earliest, is_feasible, is_kept, least_time,
  second_point, time_at, time_until_date, total_time, true_cost, true_time_bought,
}

// How long each task takes and when it starts, by its position in the project. Time starts at 0,
// and `finish` is when the last task ends.
pub data Plan { durations: List<Int>, starts: List<Int>, finish: Int, cost: Int }

pub fn at_normal_speed(project: Project) -> Plan {
  claim can_be_met(project, result.finish, 0)

  with_durations(project, project.tasks.map(task => task.normal))
}

// A plan in which every task starts and ends as soon as any durations allow, whatever that costs.
pub fn fastest(project: Project) -> Plan {
  claim is_fastest(project, result)
  claim result.finish == 0
    or any at, start in result.starts { start + result.durations[at] == result.finish }

  shortest = project.tasks.map(task => task.shortest)
  earliest_plan(project, shortest, project.tasks.map(task => task.normal))
}

// Starts each task as early as its date and its dependencies allow.
pub fn with_durations(project: Project, durations: [Int]) -> Plan {
  proved require are_within_limits(project, durations)
  claim result.durations == durations and result.cost == true_cost(project, result.durations)
  claim is_feasible(project, result) and is_earliest(project, result)

  plan = earliest_plan(project, durations, durations)
  proof nothing_starts_sooner(project, plan)
  plan
}

// Starts and ends each task as early as it can, if it may take any time from its shortest to its
// longest here. So a task that's held by its finish takes long, in order to start sooner.
fn earliest_plan(project: Project, shortest: [Int], longest: [Int]) -> Plan {
  proved require are_within_limits(project, shortest) and are_within_limits(project, longest)
  proved require every task, duration in shortest { duration <= longest[task] }
  claim is_feasible(project, result) and result.cost == true_cost(project, result.durations)
  claim every task, duration in result.durations { shortest[task] <= duration <= longest[task] }
  claim are_held_up(project, result, shortest, longest)
  claim result.finish == 0
    or any at, start in result.starts { start + result.durations[at] == result.finish }

  var starts = List.filled(shortest.size, 0), durations = copy shortest, finish = 0
  for rank, task in project.order {
    invariant 0 <= finish <= time_before(project, rank)
    invariant every done in 0..starts.size {
      if project.ranks[done] < rank { 0 <= starts[done] <= finish - durations[done] }
    }

    // The tasks so far keep their dates and dependencies, and none of their points could be sooner.
    invariant are_settled(project, starts, durations, shortest, longest, rank)
    invariant finish == 0 or any done in 0..starts.size {
      project.ranks[done] < rank and starts[done] + durations[done] == finish
    }

    proof one_more_task(project, rank)
    spec old_starts = starts
    spec old_durations = durations
    (earliest_start, earliest_end) = earliest_times(project, starts, durations, task)
    start = max(earliest_start, earliest_end - longest[task])
    end = max(earliest_end, start + shortest[task])
    (starts[task], durations[task]) = (start, end - start)
    proof settles_one_more(
      project, old_starts, old_durations, starts, durations, shortest, longest, rank,
      earliest_start, earliest_end,
    )
    finish = max(finish, end)
  }

  cost = cost_of(project, durations)
  Plan { durations, starts, finish, cost }
}

// Whether these durations are within their limits, and give exactly this finish and cost.
pub fn has_finish_and_cost(project: Project, durations: [Int], finish: Int, cost: Int) -> Bool {
  claim if result { can_be_met(project, finish, cost) }

  if not project.allows(durations) { return false }
  plan = with_durations(project, durations)
  plan.finish == finish and plan.cost == cost
}

// The earliest start and the earliest end that a task's date and dependencies allow, neither
// before 0.
fn earliest_times(project: Project, starts: [Int], durations: [Int], task: Int) -> (Int, Int) {
  proved require 0 <= task < project.tasks.size and starts.size == project.tasks.size
  proved require are_within_limits(project, durations)
  proved require every link in project.dependencies {
    if link.then == task {
      0 <= starts[link.first]
        and starts[link.first] + durations[link.first] + max(link.lag, 0) <= Int.max_value()
    }
  }

  claim is_earliest_time(project, starts, durations, task, :start, result.0)
  claim is_earliest_time(project, starts, durations, task, :finish, result.1)

  var start = project.tasks[task].ready_time(), end = 0
  links = project.waits_for.out_edges(task)
  for place, at in links {
    invariant every done in links[..place] {
      due(project.dependencies[done], starts, durations)
        <= if second_point(project.dependencies[done]) is :start { start } else { end }
    }

    // The start is the task's date, or a later time that a dependency asks for.
    invariant start >= time_until_date(project.tasks[task])
      and is_asked_for(project, starts, durations, task, :start, start)

    // The date holds only the start, so the end is 0 until a dependency asks for more.
    invariant end >= 0 and is_asked_for(project, starts, durations, task, :finish, end)

    link = project.dependencies[at]
    time = time_of(starts, durations, link.first, link.kind.from) + link.lag
    match link.kind.to {
      :start => start = max(start, time)
      :finish => end = max(end, time)
    }
  }

  (start, end)
}

pub fn time_of(starts: [Int], durations: [Int], task: Int, point: Point) -> Int {
  proved require starts.size == durations.size and 0 <= task < starts.size
  proved require starts[task] >= 0 and 0 <= durations[task] <= Int.max_value() - starts[task]
  claim result == time_at(starts, durations, task, point)

  match point {
    :start => starts[task]
    :finish => starts[task] + durations[task]
  }
}

pub fn cost_of(project: Project, durations: [Int]) -> Int {
  proved require are_within_limits(project, durations)
  claim result == true_cost(project, durations) and result >= 0

  var cost = 0
  for at, task in project.tasks {
    invariant 0
      <= cost
      <= project.tasks[..at].sum(done => done.price * (done.normal - done.shortest))

    proof cost_fits(project, at, durations[at])
    cost += task.price * (task.normal - durations[at])
  }

  cost
}

pub fn time_bought(project: Project, durations: [Int]) -> Int {
  proved require are_within_limits(project, durations)
  claim result == true_time_bought(project, durations) and result >= 0

  var total = 0
  for at, task in project.tasks {
    invariant 0 <= total <= project.tasks[..at].sum(done => done.normal)

    total += task.normal - durations[at]
  }

  total
}
