// Why no plan beats a chain, and why the one that's traced is as long as the fastest finish.
//
// In any plan, each point along a chain comes no sooner than the chain's length up to there. The
// traced chain has no slack in the fastest plan, so there each comes at exactly that time.

part of chains

// Whether a point of a dependency's second task comes just the least time after it allows.
spec fn is_tight(project: Project, plan: Plan, at: Int, point: Point) -> Bool {
  require has_sizes(project, plan.starts, plan.durations), 0 <= at < project.dependencies.size

  link = project.dependencies[at]
  task = project.tasks[link.then]
  due(link, plan.starts, plan.durations)
      + least_time(task.shortest, task.normal, second_point(link), point)
    == time_at(plan.starts, plan.durations, link.then, point)
}

// Whether one dependency leads to the first point of another with no slack, or else to the last
// task's finish.
spec fn leads_to(project: Project, plan: Plan, at: Int, next: Int?, last: Int) -> Bool {
  if not (has_sizes(project, plan.starts, plan.durations) and 0 <= at < project.dependencies.size) {
    return false
  }

  project.dependencies[at].then == task_left(project, next, last)
    and is_tight(project, plan, at, point_left(project, next))
}

spec fn task_left(project: Project, by: Int?, last: Int) -> Int {
  project.dependencies.get(by else -1)?.first else last
}

spec fn point_left(project: Project, by: Int?) -> Point {
  link = project.dependencies.get(by else -1) else return :finish
  first_point(link)
}

// Whether a point of a task comes as soon as it could with no dependencies.
spec fn is_free(project: Project, plan: Plan, task: Int, point: Point) -> Bool {
  has_sizes(project, plan.starts, plan.durations)
    and 0 <= task < project.tasks.size
    and time_at(plan.starts, plan.durations, task, point)
      == time_until_date(project.tasks[task])
        + if point is :start { 0 } else { project.tasks[task].shortest }
}

spec fn is_traced_back_to(
  project: Project,
  plan: Plan,
  links: [Int],
  last: Int,
  task: Int,
  point: Point,
) -> Bool {
  (every place, at in links { leads_to(project, plan, at, links.get(place - 1), last) })
    and task == task_left(project, links.last(), last)
    and point == point_left(project, links.last())
}

// Whether these dependencies lead from a task's date to the last task's finish, with no slack.
spec fn is_trace(project: Project, plan: Plan, links: [Int], last: Int) -> Bool {
  (every place, at in links { leads_to(project, plan, at, links.get(place + 1), last) })
    and is_free(
      project,
      plan,
      task_left(project, links.first(), last),
      point_left(project, links.first()),
    )
}

proof fn turns_round(
  project: Project,
  plan: Plan,
  links: [Int],
  last: Int,
  task: Int,
  point: Point,
) {
  require is_traced_back_to(project, plan, links, last, task, point),
    is_free(project, plan, task, point)
  claim is_trace(project, plan, links.reversed(), last)
}

// The tasks that are crossed backward between the first `count` of these dependencies.
spec fn backward_between(project: Project, links: [Int], count: Int) -> [Int] {
  if not (2 <= count <= links.size) { return [] }
  is_backward = project.dependencies.get(links[count - 2]) is some(entering)
    and second_point(entering) is :finish
    and point_left(project, links[count - 1]) is :start
  backward_between(project, links, count - 1)
    + if is_backward { [task_left(project, links[count - 1], 0)] } else { [] }
}

// A chain's length, up to where it leaves the first `count` of its tasks.
spec fn length_up_to(project: Project, chain: Chain, count: Int) -> Int {
  require is_linked(project, chain), 1 <= count <= chain.tasks.size

  time_until_date(project.tasks[chain.tasks[0]])
    + chain.dependencies[..count - 1].sum(at => project.dependencies[at].lag)
    + range_list(0, count).sum(place => time_in_task(project, chain, place))
}

spec fn time_leaving(project: Project, plan: Plan, chain: Chain, place: Int) -> Int {
  require has_sizes(project, plan.starts, plan.durations),
    is_linked(project, chain),
    0 <= place < chain.tasks.size

  time_at(plan.starts, plan.durations, chain.tasks[place], exit_at(project, chain, place))
}

proof fn adds_up(project: Project, plan: Plan, chain: Chain, last: Int) {
  require is_trace(project, plan, chain.dependencies, last), 0 <= last < project.tasks.size
  require chain.tasks.size == chain.dependencies.size + 1
  require every place, task in chain.tasks {
    task == task_left(project, chain.dependencies.get(place), last)
  }

  require chain.not_before == time_until_date(project.tasks[chain.tasks[0]])
  require chain.length == plan.starts[last] + plan.durations[last]
  require chain.backward_tasks
    == backward_between(project, chain.dependencies, chain.dependencies.size)
  claim is_chain(project, chain)

  has_no_slack(project, plan, chain, last, chain.tasks.size)
  lists_the_backward(project, chain, chain.dependencies.size)
}

proof fn has_no_slack(project: Project, plan: Plan, chain: Chain, last: Int, count: Int) {
  require is_trace(project, plan, chain.dependencies, last), is_linked(project, chain)
  require chain.tasks.last() == last, 1 <= count <= chain.tasks.size
  claim time_leaving(project, plan, chain, count - 1) == length_up_to(project, chain, count)

  if count > 1 {
    has_no_slack(project, plan, chain, last, count - 1)
    one_more_link(project, chain, count)
  }
}

proof fn one_more_link(project: Project, chain: Chain, count: Int) {
  require is_linked(project, chain), 2 <= count <= chain.tasks.size
  claim length_up_to(project, chain, count)
    == length_up_to(project, chain, count - 1)
      + project.dependencies[chain.dependencies[count - 2]].lag
      + time_in_task(project, chain, count - 1)
}

proof fn lists_the_backward(project: Project, chain: Chain, count: Int) {
  require is_linked(project, chain), 0 <= count <= chain.dependencies.size
  claim backward_among(project, chain, count)
    == backward_between(project, chain.dependencies, count)

  if count > 0 { lists_the_backward(project, chain, count - 1) }
}

proof fn chain_holds_up_every_plan(project: Project, chain: Chain) {
  require is_chain(project, chain), chain.tasks.size > 0
  claim nothing_finishes_before(project, chain.length)

  prove every plan: Plan {
    if is_feasible(project, plan) { plan.finish >= chain.length }
  } by {
    chain_holds_up(project, plan, chain, chain.tasks.size)
  }
}

proof fn chain_holds_up(project: Project, plan: Plan, chain: Chain, count: Int) {
  require is_feasible(project, plan), is_linked(project, chain), 1 <= count <= chain.tasks.size
  claim time_leaving(project, plan, chain, count - 1) >= length_up_to(project, chain, count)

  if count > 1 {
    chain_holds_up(project, plan, chain, count - 1)
    one_more_link(project, chain, count)
  }
}
