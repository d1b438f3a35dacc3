// The spec's terms, as the package's claims use them. Nothing here is compiled.

import ./chains { Chain }
import ./history { History }
import ./plans { Plan }
import ./project { Dependency, InvalidProject, Point, Project, Task }
import ./step { Step }

// Whether a reason for refusing a project is true of it.
pub spec fn is_fault(tasks: [Task], dependencies: [Dependency], reason: InvalidProject) -> Bool {
  match reason {
    :negative_duration(at) => tasks.get(at) is some(task) and min(task.normal, task.shortest) < 0
    :shortest_above_normal(at) => tasks.get(at) is some(task) and task.shortest > task.normal
    :negative_price(at) => tasks.get(at) is some(task) and task.price < 0
    :unknown_task_in_dependency(at) => dependencies.get(at) is some(link)
      and (min(link.first, link.then) < 0 or max(link.first, link.then) >= tasks.size)
    :cycle(waiting) => is_cycle(dependencies, waiting)
    :total_duration_too_large => any count in 0..=tasks.size {
      tasks[..count].sum(task => task.normal) > Int.max_value()
    }
    :total_cost_too_large => any count in 0..=tasks.size {
      tasks[..count].sum(task => task.price * (task.normal - task.shortest)) > Int.max_value()
    }
    :too_many_tasks_or_dependencies => tasks.size > 1 << 28 or dependencies.size > 1 << 30
    :durations_and_lags_too_large => total_time(tasks, dependencies) > Int.max_value()
    :date_durations_and_lags_too_large => total_time(tasks, dependencies) <= Int.max_value()
      and any task in tasks {
        task.not_before + total_time(tasks, dependencies) > Int.max_value()
      }
  }
}

// The sum of the normal durations and the lags, each lag taken without its sign.
pub spec fn total_time(tasks: [Task], dependencies: [Dependency]) -> Int {
  tasks.sum(task => task.normal) + dependencies.sum(link => max(link.lag, -link.lag))
}

// Whether each of the tasks waits for the next, and the last waits for the first.
pub spec fn is_cycle(dependencies: [Dependency], tasks: [Int]) -> Bool {
  tasks.size > 0 and every at, task in tasks {
    any link in dependencies {
      link.first == tasks[if at + 1 < tasks.size { at + 1 } else { 0 }] and link.then == task
    }
  }
}

pub spec fn are_within_limits(project: Project, durations: [Int]) -> Bool {
  durations.size == project.tasks.size
    and every at, task in project.tasks { task.shortest <= durations[at] <= task.normal }
}

// Whether a plan can be carried out: each duration is within its task's limits, each task runs
// between time 0 and the plan's finish, and every date and every dependency is kept.
pub spec fn is_feasible(project: Project, plan: Plan) -> Bool {
  plan.durations.size == project.tasks.size
    and plan.starts.size == project.tasks.size
    and plan.finish >= 0
    and (every at, task in project.tasks {
      task.shortest <= plan.durations[at] <= task.normal
        and 0 <= plan.starts[at]
        and task.not_before <= plan.starts[at]
        and plan.starts[at] + plan.durations[at] <= plan.finish
    })
    and every link in project.dependencies { is_kept(link, plan.starts, plan.durations) }
}

// Whether a dependency's second point comes at least its lag after its first.
pub spec fn is_kept(link: Dependency, starts: [Int], durations: [Int]) -> Bool {
  require starts.size == durations.size, 0 <= link.first < starts.size, 0 <= link.then < starts.size

  time_at(starts, durations, link.first, first_point(link)) + link.lag
    <= time_at(starts, durations, link.then, second_point(link))
}

pub spec fn first_point(link: Dependency) -> Point {
  if link.kind is :start_to_start | :start_to_finish { :start } else { :finish }
}

pub spec fn second_point(link: Dependency) -> Point {
  if link.kind is :finish_to_start | :start_to_start { :start } else { :finish }
}

pub spec fn time_at(starts: [Int], durations: [Int], task: Int, point: Point) -> Int {
  require starts.size == durations.size, 0 <= task < starts.size

  starts[task] + if point is :finish { durations[task] } else { 0 }
}

// Whether a plan can be carried out, its finish is when its last task ends, and no plan with the
// same durations starts any task sooner.
pub spec fn is_earliest(project: Project, plan: Plan) -> Bool {
  is_feasible(project, plan)
    and (plan.finish == 0
      or any at, start in plan.starts { start + plan.durations[at] == plan.finish })
    and every other: Plan {
      if is_feasible(project, other) and other.durations == plan.durations {
        every at, start in plan.starts { start <= other.starts[at] }
      }
    }
}

// Whether this is the soonest that the project can finish with nothing hurried.
pub spec fn is_normal_finish(project: Project, finish: Int) -> Bool {
  any plan: Plan {
    plan.durations == project.tasks.map(task => task.normal)
      and is_earliest(project, plan)
      and plan.finish == finish
  }
}

// The sum, over all tasks, of the time that's bought times its price.
pub spec fn true_cost(project: Project, durations: [Int]) -> Int {
  require durations.size == project.tasks.size

  tasks = project.tasks
  range_list(0, tasks.size).sum(at => tasks[at].price * (tasks[at].normal - durations[at]))
}

pub spec fn true_time_bought(project: Project, durations: [Int]) -> Int {
  require durations.size == project.tasks.size

  range_list(0, project.tasks.size).sum(at => project.tasks[at].normal - durations[at])
}

// Whether a chain's dependencies join its tasks, and its length is the sum of the wait for its
// first task's date, its lags and the least time that it can spend in each task. It also has to
// give that wait, and list just the tasks that it crosses backward.
pub spec fn is_chain(project: Project, chain: Chain) -> Bool {
  is_linked(project, chain)
    and chain.not_before
      == (if chain.tasks.is_empty() { 0 } else { time_until_date(project.tasks[chain.tasks[0]]) })
    and chain.length
      == chain.not_before
        + chain.dependencies.sum(at => project.dependencies[at].lag)
        + range_list(0, chain.tasks.size).sum(place => time_in_task(project, chain, place))
    and chain.backward_tasks == backward_among(project, chain, chain.tasks.size)
}

// The time from 0 until a task's date has come.
pub spec fn time_until_date(task: Task) -> Int {
  if task.not_before > 0 { task.not_before } else { 0 }
}

// Those of a chain's first `count` tasks that it enters by the finish and leaves by the start.
pub spec fn backward_among(project: Project, chain: Chain, count: Int) -> [Int] {
  task = chain.tasks.get(count - 1) else return []
  is_backward =
    entry_at(project, chain, count - 1) is :finish and exit_at(project, chain, count - 1) is :start
  backward_among(project, chain, count - 1) + if is_backward { [task] } else { [] }
}

pub spec fn is_linked(project: Project, chain: Chain) -> Bool {
  chain.dependencies.size == max(chain.tasks.size - 1, 0)
    and (every task in chain.tasks { 0 <= task < project.tasks.size })
    and every place, at in chain.dependencies {
      0 <= at < project.dependencies.size
        and project.dependencies[at].first == chain.tasks[place]
        and project.dependencies[at].then == chain.tasks[place + 1]
    }
}

// The point by which a chain enters the task at one place along it.
pub spec fn entry_at(project: Project, chain: Chain, place: Int) -> Point {
  at = chain.dependencies.get(place - 1) else return :start
  link = project.dependencies.get(at) else return :start
  second_point(link)
}

pub spec fn exit_at(project: Project, chain: Chain, place: Int) -> Point {
  at = chain.dependencies.get(place) else return :finish
  link = project.dependencies.get(at) else return :finish
  first_point(link)
}

pub spec fn time_in_task(project: Project, chain: Chain, place: Int) -> Int {
  at = chain.tasks.get(place) else return 0
  task = project.tasks.get(at) else return 0
  (entry, exit) = (entry_at(project, chain, place), exit_at(project, chain, place))
  least_time(task.shortest, task.normal, entry, exit)
}

// The least time from one point of a task to another.
pub spec fn least_time(shortest: Int, longest: Int, entry: Point, exit: Point) -> Int {
  if entry == exit { 0 } else if entry is :start { shortest } else { -longest }
}

pub spec fn can_finish_by(project: Project, finish: Int) -> Bool {
  any plan: Plan { is_feasible(project, plan) and plan.finish <= finish }
}

pub spec fn nothing_finishes_before(project: Project, finish: Int) -> Bool {
  every plan: Plan {
    if is_feasible(project, plan) { plan.finish >= finish }
  }
}

// Whether a plan meets the deadline, and costs exactly this much.
pub spec fn meets(project: Project, plan: Plan, deadline: Int, cost: Int) -> Bool {
  is_feasible(project, plan)
    and plan.finish <= deadline
    and true_cost(project, plan.durations) == cost
}

pub spec fn can_be_met(project: Project, deadline: Int, cost: Int) -> Bool {
  any plan: Plan { meets(project, plan, deadline, cost) }
}

// Whether every plan that meets the deadline costs at least this much.
pub spec fn nothing_is_cheaper(project: Project, deadline: Int, cost: Int) -> Bool {
  every plan: Plan {
    if is_feasible(project, plan) and plan.finish <= deadline {
      true_cost(project, plan.durations) >= cost
    }
  }
}

// Whether every plan that meets the deadline for this cost or less buys at least this much time.
pub spec fn nothing_buys_less(project: Project, deadline: Int, cost: Int, time: Int) -> Bool {
  every plan: Plan {
    if is_feasible(project, plan)
        and plan.finish <= deadline
        and true_cost(project, plan.durations) <= cost {
      true_time_bought(project, plan.durations) >= time
    }
  }
}

// Whether a plan buys no more time than any other that meets the deadline as cheaply.
pub spec fn wins_ties(project: Project, deadline: Int, plan: Plan) -> Bool {
  is_feasible(project, plan)
    and nothing_buys_less(project, deadline, plan.cost, true_time_bought(project, plan.durations))
}

// Whether giving back any of the time that a plan buys would make the project finish later. Time
// that's only spent waiting could be given back.
pub spec fn needs_all_it_buys(project: Project, plan: Plan) -> Bool {
  every other: Plan {
    if is_feasible(project, other) and gives_time_back(plan, other) { other.finish > plan.finish }
  }
}

// Whether the other plan takes longer over some task, and is quicker at none.
spec fn gives_time_back(plan: Plan, other: Plan) -> Bool {
  other.durations.size == plan.durations.size
    and (every at, duration in plan.durations { other.durations[at] >= duration })
    and any at, duration in plan.durations { other.durations[at] > duration }
}

// What a step says that a finish costs.
pub spec fn cost_on(step: Step, finish: Int) -> Int {
  step.cost + step.price * (step.from - finish)
}

pub spec fn nothing_is_below(project: Project, step: Step) -> Bool {
  every deadline in step.to..=step.from {
    nothing_is_cheaper(project, deadline, cost_on(step, deadline))
  }
}

pub spec fn can_all_be_met(project: Project, step: Step) -> Bool {
  every deadline in step.to..=step.from { can_be_met(project, deadline, cost_on(step, deadline)) }
}

// Whether a step leads to a sooner finish, and none of its costs is negative or too large for an
// Int.
pub spec fn is_in_range(step: Step) -> Bool {
  0 <= step.to < step.from
    and step.cost >= 0
    and step.price >= 0
    and cost_on(step, step.to) <= Int.max_value()
}

// Whether the steps lead from one finish, at no cost, to exactly the other. Each starts at the
// finish and the cost where the one before it ended, and at a higher price.
pub spec fn lead_down(steps: [Step], from: Int, to: Int) -> Bool {
  (every step in steps { is_in_range(step) })
    and (if steps.is_empty() {
      from == to
    } else {
      steps[0].from == from and steps[0].cost == 0 and steps[steps.size - 1].to == to
    })
    and every at in 1..steps.size {
      steps[at].from == steps[at - 1].to
        and steps[at].cost == cost_on(steps[at - 1], steps[at].from)
        and steps[at].price > steps[at - 1].price
    }
}

// How long a curve's history says that a task takes, in the plan for a finish.
pub spec fn duration_for(project: Project, history: History, finish: Int, task: Int) -> Int {
  (project.tasks.get(task)?.normal else 0) + history.offset_at(finish, task)
}

// Whether those durations are a real plan's, and no other is cheaper.
pub spec fn has_cheapest_durations(project: Project, history: History, finish: Int) -> Bool {
  any plan: Plan {
    meets(project, plan, finish, plan.cost)
      and nothing_is_cheaper(project, finish, plan.cost)
      and every task, duration in plan.durations {
        duration == duration_for(project, history, finish, task)
      }
  }
}

// How much a task's duration differs between a step's two ends, leaving out any part that's
// beyond the fastest finish.
pub spec fn change_over(history: History, fastest: Int, step: Step, task: Int) -> Int {
  if step.to >= step.from { return 0 }
  history.offset_at(max(step.to, fastest), task) - history.offset_at(max(step.from, fastest), task)
}

// Whether a chain is real and too long for the deadline, and no plan at all meets that deadline.
// The chain is a longest one, so its length is the fastest finish.
pub spec fn justifies(project: Project, fastest: Int, chain: Chain, deadline: Int) -> Bool {
  is_chain(project, chain)
    and chain.length > deadline
    and chain.length == fastest
    and can_finish_by(project, chain.length)
    and nothing_finishes_before(project, deadline + 1)
}
