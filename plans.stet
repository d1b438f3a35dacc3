// Works out when a project's tasks run and what they cost, once their durations have been chosen.

part proofs/plans

import ./project { Project }
import ./rules {
  are_within_limits, can_be_met, can_finish_by, full_speed_length, is_earliest, is_feasible,
  is_full_speed_chain, is_linked, nothing_finishes_before, true_cost, true_time_bought,
}

// How long each task takes and when it starts, by its position in the project. Time starts at 0,
// and `finish` is when the last task ends.
pub data Plan { durations: List<Int>, starts: List<Int>, finish: Int, cost: Int }

// Tasks that each depend on the one before, the positions of the dependencies that join them, and
// the least time that they take together.
pub data Chain { tasks: List<Int>, dependencies: List<Int> = [], length: Int }

pub fn at_normal_speed(project: Project) -> Plan {
  claim can_be_met(project, result.finish, 0)

  with_durations(project, project.tasks.map(task => task.normal))
}

// Starts each task as early as its dependencies allow.
pub fn with_durations(project: Project, take durations: List<Int>) -> Plan {
  proved require are_within_limits(project, durations)
  claim result.durations == old durations and result.cost == true_cost(project, result.durations)
  claim is_feasible(project, result) and is_earliest(project, result)
  claim every task in 0..project.tasks.size {
    is_held_up(project, result.starts, result.durations, task)
  }

  var starts = List.filled(durations.size, 0), finish = 0
  for rank, task in project.order {
    invariant starts.size == durations.size and 0 <= finish <= normal_time_before(project, rank)
    invariant every done in 0..starts.size {
      if project.ranks[done] < rank {
        0 <= starts[done] <= finish - durations[done]
          and is_held_up(project, starts, durations, done)
      }
    }

    invariant every link in project.dependencies {
      if project.ranks[link.then] < rank {
        starts[link.first] + durations[link.first] + link.lag <= starts[link.then]
      }
    }

    invariant finish == 0 or any done in 0..starts.size {
      project.ranks[done] < rank and starts[done] + durations[done] == finish
    }

    proof one_more_task(project, rank)
    start = earliest_start(project, starts, durations, task)
    starts[task] = start
    finish = max(finish, start + durations[task])
  }

  cost = cost_of(project, durations)
  plan = Plan { durations, starts, finish, cost }
  proof nothing_starts_sooner(project, plan)
  plan
}

// Whether these durations are within their limits, and give exactly this finish and cost.
pub fn come_to(project: Project, take durations: List<Int>, finish: Int, cost: Int) -> Bool {
  claim if result { can_be_met(project, finish, cost) }

  if not project.allows(durations) { return false }
  plan = with_durations(project, durations)
  plan.finish == finish and plan.cost == cost
}

fn earliest_start(project: Project, starts: [Int], durations: [Int], task: Int) -> Int {
  proved require 0 <= task < project.tasks.size and starts.size == project.tasks.size
  proved require are_within_limits(project, durations)
  proved require every link in project.dependencies {
    if link.then == task {
      0 <= starts[link.first] + durations[link.first] <= Int.max_value() - max(link.lag, 0)
    }
  }

  claim every link in project.dependencies {
    if link.then == task {
      starts[link.first] + durations[link.first] + link.lag <= result
    }
  }

  claim result == 0 or any link in project.dependencies {
    link.then == task and starts[link.first] + durations[link.first] + link.lag == result
  }

  var start = 0
  for at in project.waits_for.out_edges(task) {
    link = project.dependencies[at]
    start = max(start, starts[link.first] + durations[link.first] + link.lag)
  }

  start
}

pub fn cost_of(project: Project, durations: [Int]) -> Int {
  proved require are_within_limits(project, durations)
  claim result == true_cost(project, durations) and result >= 0

  var cost = 0
  for at, task in project.tasks {
    invariant 0
      <= cost
      <= project.tasks[..at].sum(done => done.price * (done.normal - done.shortest))

    proof cost_fits(project, at, durations[at])
    cost += task.price * (task.normal - durations[at])
  }

  cost
}

pub fn time_bought(project: Project, durations: [Int]) -> Int {
  proved require are_within_limits(project, durations)
  claim result == true_time_bought(project, durations) and result >= 0

  var total = 0
  for at, task in project.tasks {
    invariant 0 <= total <= project.tasks[..at].sum(done => done.normal)

    total += task.normal - durations[at]
  }

  total
}

// The chain that takes longest when every task is at its shortest duration.
pub fn longest_chain_at_full_speed(project: Project) -> Chain {
  claim is_full_speed_chain(project, result) and nothing_finishes_before(project, result.length)
  claim can_finish_by(project, result.length)

  plan = with_durations(project, project.tasks.map(task => task.shortest))
  ends = List.filled_by(project.tasks.size, task => plan.starts[task] + plan.durations[task])

  // It's traced backward, from a task that ends last, through whichever task held each one up.
  var tasks = List<Int>(), dependencies = List<Int>(), next = ends.find(plan.finish)
  for task in reverse project.order {
    if next != Int(task) { continue }
    tasks.push(task)
    holding = project.waits_for.out_edges(task).first_where(each => {
      link = project.dependencies[each]
      ends[link.first] + link.lag == plan.starts[task]
    })

    at = holding else break
    dependencies.push(at)
    next = project.dependencies[at].first
  }

  tasks.reverse()
  dependencies.reverse()
  chain = Chain { tasks, dependencies, length: plan.finish }
  proof chain_holds_up_every_plan(project, chain)
  chain
}
