// Why a schedule's times and cost fit in an Int, why none of its tasks could start sooner, and why
// no plan beats a chain at full speed.

part of plans

// The normal durations of the first `rank` tasks in the project's order.
spec fn normal_time_before(project: Project, rank: Int) -> Int {
  range_list(0, project.tasks.size)
    .sum(at => if project.ranks[at] < rank { project.tasks[at].normal } else { 0 })
}

proof fn one_more_task(project: Project, rank: Int) {
  require 0 <= rank < project.order.size
  claim normal_time_before(project, rank + 1)
    == normal_time_before(project, rank) + project.tasks[project.order[rank]].normal
  claim normal_time_before(project, rank + 1) <= Int.max_value()

  prove every count in 0..=project.tasks.size {
    range_list(0, count)
        .sum(at => if project.ranks[at] < rank + 1 { project.tasks[at].normal } else { 0 })
      <= project.tasks[..count].sum(task => task.normal)
  }
}

proof fn cost_fits(project: Project, at: Int, duration: Int) {
  require 0 <= at < project.tasks.size

  spec task = project.tasks[at]

  require task.shortest <= duration <= task.normal

  claim 0 <= task.price * (task.normal - duration) <= task.price * (task.normal - task.shortest)
  claim project.tasks[..at + 1].sum(done => done.price * (done.normal - done.shortest))
    <= Int.max_value()
}

// Whether a task starts at time 0, or just as one that it waits for ends.
spec fn is_held_up(project: Project, starts: [Int], durations: [Int], task: Int) -> Bool {
  require starts.size == project.tasks.size,
    durations.size == project.tasks.size,
    0 <= task < starts.size

  starts[task] == 0 or any link in project.dependencies {
    link.then == task and starts[link.first] + durations[link.first] + link.lag == starts[task]
  }
}

proof fn nothing_starts_sooner(project: Project, plan: Plan) {
  require is_feasible(project, plan)
  require every task in 0..project.tasks.size {
    is_held_up(project, plan.starts, plan.durations, task)
  }

  claim every other: Plan {
    if is_feasible(project, other) and other.durations == plan.durations {
      every at, start in plan.starts { start <= other.starts[at] }
    }
  } by {
    starts_no_sooner(project, plan, other, project.tasks.size)
  }
}

proof fn starts_no_sooner(project: Project, plan: Plan, other: Plan, rank: Size) {
  require is_feasible(project, plan), is_feasible(project, other), other.durations == plan.durations
  require every task in 0..project.tasks.size {
    is_held_up(project, plan.starts, plan.durations, task)
  }

  claim every at, start in plan.starts {
    if project.ranks[at] < rank { start <= other.starts[at] }
  }

  if rank > 0 { starts_no_sooner(project, plan, other, rank - 1) }
}
