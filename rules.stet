// The spec's terms, as the package's claims use them. Nothing here is compiled.

import ./plans { Plan }
import ./project { Project }

// Whether a plan can be carried out: each duration is within its task's limits, each task runs
// between time 0 and the plan's finish, and none starts before those that it waits for have ended.
pub spec fn is_feasible(project: Project, plan: Plan) -> Bool {
  plan.durations.size == project.tasks.size
    and plan.starts.size == project.tasks.size
    and plan.finish >= 0
    and (every at, task in project.tasks {
      task.shortest <= plan.durations[at] <= task.normal
        and 0 <= plan.starts[at]
        and plan.starts[at] + plan.durations[at] <= plan.finish
    })
    and every link in project.dependencies {
      plan.starts[link.first] + plan.durations[link.first] <= plan.starts[link.then]
    }
}

// The sum, over all tasks, of the time that's bought times its price.
pub spec fn true_cost(project: Project, durations: [Int]) -> Int {
  require durations.size == project.tasks.size

  tasks = project.tasks
  range_list(0, tasks.size).sum(at => tasks[at].price * (tasks[at].normal - durations[at]))
}
