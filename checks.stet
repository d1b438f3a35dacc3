// Checks of the answers that the package is about to give. They're proved to pass only right ones,
// so the code that finds the answers doesn't have to be trusted.

import ./plans { Chain, Plan }
import ./project { Dependency, Project }
import ./rules

pub fn are_within_limits(project: Project, durations: [Int]) -> Bool {
  claim result == rules.are_within_limits(project, durations)

  if durations.size != project.tasks.size { return false }
  for at, task in project.tasks {
    if not (task.shortest <= durations[at] <= task.normal) { return false }
  }

  true
}

pub fn is_full_speed_chain(project: Project, chain: Chain) -> Bool {
  claim if result { rules.is_full_speed_chain(project, chain) }
  claim if result { rules.nothing_finishes_before(project, chain.length) }

  links = Set.of(project.dependencies)
  var length = 0
  for at, task in chain.tasks {
    if not (0 <= task < project.tasks.size) { return false }
    if at > 0 and not links.has(Dependency { first: chain.tasks[at - 1], then: task }) {
      return false
    }

    length += project.tasks[task].shortest
  }

  prove every plan: Plan {
    if rules.is_feasible(project, plan) { plan.finish >= length }
  } by {
    chain_holds_up(project, plan, chain.tasks)
  }

  length == chain.length
}

// In any plan, a chain's last task ends no sooner than the chain takes at full speed.
proof fn chain_holds_up(project: Project, plan: Plan, tasks: [Int]) {
  require rules.is_feasible(project, plan), rules.are_linked(project, tasks)
  claim if tasks.last() is some(last) {
    plan.starts[last] + plan.durations[last] >= rules.full_speed_length(project, tasks)
  }

  if tasks.size > 1 { chain_holds_up(project, plan, tasks[..tasks.size - 1]) }
}
