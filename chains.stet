// Finds a project's longest chain, which is why nothing can finish sooner than the fastest finish.

part proofs/chains

import ./plans { Plan, due, has_sizes, is_fastest, time_of }
import ./project { Point, Project, Task }
import ./rules {
  backward_among, can_finish_by, exit_at, first_point, is_chain, is_feasible, is_linked, least_time,
  nothing_finishes_before, second_point, time_at, time_in_task, time_until_date,
}

// Tasks that each depend on the one before, and the least time from 0 until the last one ends.
pub data Chain {
  tasks: List<Int>,
  dependencies: List<Int> = [],  // The positions of those that join the tasks, in order.

  // The tasks that it enters by the finish and leaves by the start. Their normal durations are
  // subtracted from its length, so hurrying them would only make it longer.
  backward_tasks: List<Int> = [],

  // Its first task's date, or 0 if that has already come. The wait for it is part of the length.
  not_before: Int = 0,
  length: Int,
}

// The chain whose least length is the greatest. That length is the fastest finish.
pub fn longest_chain(project: Project) -> Chain {
  claim is_chain(project, result) and nothing_finishes_before(project, result.length)
  claim can_finish_by(project, result.length)

  plan = plans.fastest(project)
  ends = List.filled_by(project.tasks.size, task => plan.starts[task] + plan.durations[task])
  last = ends.find(plan.finish) else return Chain { tasks: [], length: 0 }

  dependencies = trace_back(project, plan, last)
  tasks = dependencies.map(at => project.dependencies[at].first) + [last]
  chain = Chain {
    tasks,
    dependencies,
    backward_tasks: crossed_backward(project, dependencies),
    not_before: project.tasks[tasks[0]].ready_time(),
    length: plan.finish,
  }

  proof adds_up(project, plan, chain, last)
  proof chain_holds_up_every_plan(project, chain)
  chain
}

// The dependencies that keep a task from ending sooner, in order. They're traced backward, through
// whichever one holds up the point that the chain leaves each task by.
fn trace_back(project: Project, plan: Plan, last: Int) -> List<Int> {
  proved require is_fastest(project, plan) and 0 <= last < project.tasks.size
  claim is_trace(project, plan, result, last)

  var dependencies = List<Int>(), next = last, exit = Point.finish
  for rank, task in reverse project.order {
    invariant 0 <= next < project.tasks.size and project.ranks[next] < rank
    invariant is_traced_back_to(project, plan, dependencies, last, next, exit)

    if next != task { continue }
    links = project.waits_for.out_edges(task)
    at = links.first_where(each => holds_up(project, plan, each, exit)) else break
    dependencies.push(at)
    (next, exit) = (project.dependencies[at].first, project.dependencies[at].kind.from)
  }

  proof turns_round(project, plan, dependencies, last, next, exit)
  dependencies.reversed()
}

fn crossed_backward(project: Project, dependencies: [Int]) -> List<Int> {
  proved require every at in dependencies { 0 <= at < project.dependencies.size }
  claim result == backward_between(project, dependencies, dependencies.size)

  var tasks = List<Int>()
  for place in 1..dependencies.size {
    entering = project.dependencies[dependencies[place - 1]]
    leaving = project.dependencies[dependencies[place]]
    if entering.kind.to is :finish and leaving.kind.from is :start { tasks.push(leaving.first) }
  }

  tasks
}

// Whether a dependency keeps this point of its second task from coming sooner, whatever duration
// that task has.
fn holds_up(project: Project, plan: Plan, at: Int, point: Point) -> Bool {
  proved require is_feasible(project, plan) and 0 <= at < project.dependencies.size
  claim result == is_tight(project, plan, at, point)

  link = project.dependencies[at]
  entered = time_of(plan.starts, plan.durations, link.first, link.kind.from) + link.lag
  i128(entered) + time_across(project.tasks[link.then], link.kind.to, point)
    == time_of(plan.starts, plan.durations, link.then, point)
}

fn time_across(task: Task, entry: Point, exit: Point) -> Int {
  proved require task.normal >= 0

  match (entry, exit) {
    (:start, :finish) => task.shortest
    (:finish, :start) => -task.normal
    (:start, :start) | (:finish, :finish) => 0
  }
}
