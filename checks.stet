// Checks of the answers that the package is about to give. They're proved to pass only right ones,
// so the code that finds the answers doesn't have to be trusted.

import ./plans { Plan }
import ./project { Project }
import ./rules

pub fn is_feasible(project: Project, plan: Plan) -> Bool {
  claim result == rules.is_feasible(project, plan)

  if plan.durations.size != project.tasks.size or plan.starts.size != project.tasks.size {
    return false
  }

  if plan.finish < 0 { return false }
  for at, task in project.tasks {
    (start, duration) = (plan.starts[at], plan.durations[at])
    if not (task.shortest <= duration <= task.normal and 0 <= start <= plan.finish - duration) {
      return false
    }
  }

  project.dependencies.all(link => {
    plan.durations[link.first] <= plan.starts[link.then] - plan.starts[link.first]
  })
}
