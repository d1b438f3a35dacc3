// Why a schedule's times and cost fit in an Int, and why none of its tasks could start sooner.

part of plans

// The normal durations of the first `rank` tasks in the project's order.
spec fn normal_time_before(project: Project, rank: Int) -> Int {
  range_list(0, project.tasks.size)
    .sum(at => if project.ranks[at] < rank { project.tasks[at].normal } else { 0 })
}

// The lags that those tasks wait for, without their signs.
spec fn lags_before(project: Project, rank: Int) -> Int {
  project.dependencies.sum(link => lag_before(project, rank, link))
}

spec fn lag_before(project: Project, rank: Int, link: Dependency) -> Int {
  if (project.ranks.get(link.then) else 0) < rank { max(link.lag, -link.lag) } else { 0 }
}

// The latest date that the project could have, and still be accepted.
spec fn room_for_dates(project: Project) -> Int {
  Int.max_value() - total_time(project.tasks, project.dependencies)
}

spec fn time_before(project: Project, rank: Int) -> Int {
  room_for_dates(project) + normal_time_before(project, rank) + lags_before(project, rank)
}

proof fn one_more_task(project: Project, rank: Int) {
  require 0 <= rank < project.order.size

  spec task = project.order[rank]
  spec room =
    time_before(project, rank + 1) - time_before(project, rank) - project.tasks[task].normal
  claim room >= 0 and every link in project.dependencies {
    if link.then == task { link.lag <= room }
  }

  claim time_until_date(project.tasks[task]) <= time_before(project, rank)
  claim time_before(project, rank + 1) <= Int.max_value()

  one_more_duration(project, rank)
  more_lags(project, rank, project.dependencies)
}

proof fn one_more_duration(project: Project, rank: Int) {
  require 0 <= rank < project.order.size
  claim normal_time_before(project, rank + 1)
    == normal_time_before(project, rank) + project.tasks[project.order[rank]].normal
  claim normal_time_before(project, rank + 1) <= project.tasks.sum(task => task.normal)

  prove every count in 0..=project.tasks.size {
    range_list(0, count)
        .sum(at => if project.ranks[at] < rank + 1 { project.tasks[at].normal } else { 0 })
      <= project.tasks[..count].sum(task => task.normal)
  }
}

proof fn more_lags(project: Project, rank: Int, links: [Dependency]) {
  spec before = links.sum(link => lag_before(project, rank, link))
  spec after = links.sum(link => lag_before(project, rank + 1, link))
  claim before <= after <= links.sum(link => max(link.lag, -link.lag))
  claim every link in links {
    if project.ranks.get(link.then) == rank { link.lag <= after - before }
  }

  if links.size > 0 { more_lags(project, rank, links[..links.size - 1]) }
}

proof fn cost_fits(project: Project, at: Int, duration: Int) {
  require 0 <= at < project.tasks.size

  spec task = project.tasks[at]

  require task.shortest <= duration <= task.normal

  claim 0 <= task.price * (task.normal - duration) <= task.price * (task.normal - task.shortest)
  claim project.tasks[..at + 1].sum(done => done.price * (done.normal - done.shortest))
    <= Int.max_value()
}

// The earliest time that a dependency allows for its second point.
pub spec fn due(link: Dependency, starts: [Int], durations: [Int]) -> Int {
  require starts.size == durations.size, 0 <= link.first < starts.size

  time_at(starts, durations, link.first, first_point(link)) + link.lag
}

pub spec fn has_sizes(project: Project, starts: [Int], durations: [Int]) -> Bool {
  starts.size == project.tasks.size and durations.size == project.tasks.size
}

// The earliest time for a point of a task, leaving out its dependencies and its duration.
spec fn floor_of(task: Task, point: Point) -> Int {
  if point is :start { time_until_date(task) } else { 0 }
}

// Whether a time is that floor, or is just when a dependency allows this point of a task.
spec fn is_asked_for(
  project: Project,
  starts: [Int],
  durations: [Int],
  task: Int,
  point: Point,
  time: Int,
) -> Bool {
  require has_sizes(project, starts, durations), 0 <= task < starts.size

  time == floor_of(project.tasks[task], point) or any link in project.dependencies {
    link.then == task and second_point(link) == point and due(link, starts, durations) == time
  }
}

spec fn is_earliest_time(
  project: Project,
  starts: [Int],
  durations: [Int],
  task: Int,
  point: Point,
  time: Int,
) -> Bool {
  require has_sizes(project, starts, durations), 0 <= task < starts.size

  time >= floor_of(project.tasks[task], point)
    and is_asked_for(project, starts, durations, task, point, time)
    and every link in project.dependencies {
      if link.then == task and second_point(link) == point { due(link, starts, durations) <= time }
    }
}

// Whether a point of a task comes just the least time after the wait for its date, or after
// one of its dependencies allows.
spec fn is_held_up(
  project: Project,
  starts: [Int],
  durations: [Int],
  shortest: Int,
  longest: Int,
  task: Int,
  point: Point,
) -> Bool {
  require has_sizes(project, starts, durations), 0 <= task < starts.size

  time = time_at(starts, durations, task, point)
  wait = time_until_date(project.tasks[task])
  time == wait + least_time(shortest, longest, :start, point) or any link in project.dependencies {
    link.then == task
      and due(link, starts, durations) + least_time(shortest, longest, second_point(link), point)
        == time
  }
}

// Whether the first `rank` tasks keep their dates and dependencies, and both points of each are
// held up.
spec fn are_settled(
  project: Project,
  starts: [Int],
  durations: [Int],
  shortest: [Int],
  longest: [Int],
  rank: Int,
) -> Bool {
  has_sizes(project, starts, durations)
    and has_sizes(project, shortest, longest)
    and (every link in project.dependencies {
      if project.ranks[link.then] < rank { is_kept(link, starts, durations) }
    })
    and every task in 0..project.tasks.size {
      if project.ranks[task] < rank {
        starts[task] >= project.tasks[task].not_before
          and is_held_up(project, starts, durations, shortest[task], longest[task], task, :start)
          and is_held_up(project, starts, durations, shortest[task], longest[task], task, :finish)
      }
    }
}

spec fn are_held_up(project: Project, plan: Plan, shortest: [Int], longest: [Int]) -> Bool {
  are_settled(project, plan.starts, plan.durations, shortest, longest, project.tasks.size)
}

// Whether no point of any task could come sooner, whatever the durations.
pub spec fn is_fastest(project: Project, plan: Plan) -> Bool {
  is_feasible(project, plan)
    and are_held_up(
      project,
      plan,
      project.tasks.map(task => task.shortest),
      project.tasks.map(task => task.normal),
    )
}

proof fn settles_one_more(
  project: Project,
  old_starts: [Int],
  old_durations: [Int],
  starts: [Int],
  durations: [Int],
  shortest: [Int],
  longest: [Int],
  rank: Int,
  earliest_start: Int,
  earliest_end: Int,
) {
  require 0 <= rank < project.order.size
  require are_settled(project, old_starts, old_durations, shortest, longest, rank)

  spec task = Int(project.order[rank])
  spec start = max(earliest_start, earliest_end - longest[task])
  spec end = max(earliest_end, start + shortest[task])

  require 0 <= shortest[task] <= longest[task]
  require is_earliest_time(project, old_starts, old_durations, task, :start, earliest_start)
  require is_earliest_time(project, old_starts, old_durations, task, :finish, earliest_end)
  require starts == old_starts.with_item_at(task, start)
  require durations == old_durations.with_item_at(task, end - start)

  claim are_settled(project, starts, durations, shortest, longest, rank + 1)
}

proof fn nothing_starts_sooner(project: Project, plan: Plan) {
  require is_feasible(project, plan), are_held_up(project, plan, plan.durations, plan.durations)
  claim every other: Plan {
    if is_feasible(project, other) and other.durations == plan.durations {
      every at, start in plan.starts { start <= other.starts[at] }
    }
  } by {
    starts_no_sooner(project, plan, other, project.tasks.size)
  }
}

proof fn starts_no_sooner(project: Project, plan: Plan, other: Plan, rank: Size) {
  require is_feasible(project, plan), is_feasible(project, other), other.durations == plan.durations
  require are_held_up(project, plan, plan.durations, plan.durations)
  claim every at, start in plan.starts {
    if project.ranks[at] < rank { start <= other.starts[at] }
  }

  if rank > 0 { starts_no_sooner(project, plan, other, rank - 1) }
}
