// Works out when a project's tasks run and what they cost, once their durations have been chosen.

import ./project { Project }
import ./rules { true_cost }

// How long each task takes and when it starts, by its position in the project. Time starts at 0,
// and `finish` is when the last task ends.
pub data Plan { durations: List<Int>, starts: List<Int>, finish: Int, cost: Int }

// Tasks that have to run one after another, in that order, and the time that they take together.
pub data Chain { tasks: List<Int>, length: Int }

pub fn at_normal_speed(project: Project) -> Plan {
  with_durations(project, project.tasks.map(task => task.normal))
}

// Starts each task as early as its dependencies allow.
pub fn with_durations(project: Project, take durations: List<Int>) -> Plan {
  require durations.size == project.tasks.size
  claim result.durations == old durations and result.cost == true_cost(project, result.durations)

  var starts = List.filled(durations.size, 0), finish = 0
  for task in project.order {
    for earlier in project.waits_for.successors(task) {
      starts[task] = max(starts[task], starts[earlier] + durations[earlier])
    }

    finish = max(finish, starts[task] + durations[task])
  }

  cost = cost_of(project, durations)
  Plan { durations, starts, finish, cost }
}

pub fn cost_of(project: Project, durations: [Int]) -> Int {
  require durations.size == project.tasks.size
  claim result == true_cost(project, durations)

  var cost = 0
  for at, task in project.tasks { cost += task.price * (task.normal - durations[at]) }
  cost
}

// The chain that takes longest when every task is at its shortest duration.
pub fn longest_chain_at_full_speed(project: Project) -> Chain {
  plan = with_durations(project, project.tasks.map(task => task.shortest))
  ends = List.filled_by(project.tasks.size, task => plan.starts[task] + plan.durations[task])

  // It's traced backward, from a task that ends last, through whichever task held each one up.
  var tasks = List<Int>(), next = ends.find(plan.finish)
  while next is some(task) {
    tasks.push(task)
    earlier_tasks = project.waits_for.successors(task)
    next = earlier_tasks.first_where(earlier => ends[earlier] == plan.starts[task]).map(t => Int(t))
  }

  tasks.reverse()
  Chain { tasks, length: plan.finish }
}
