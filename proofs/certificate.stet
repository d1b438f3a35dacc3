// Why a certificate that passes the check rules out every cheaper plan, and every one that costs
// the same and buys less time.

part of certificate

spec fn true_weight(project: Project, durations: [Int]) -> Int {
  require durations.size == project.tasks.size

  money_weight * true_cost(project, durations) + true_time_bought(project, durations)
}

// The points of all tasks are numbered in one row, each start just before its finish.
spec fn number_of(task: Int, point: Point) -> Int {
  2 * task + if point is :finish { 1 } else { 0 }
}

// The flow on those of the first `count` dependencies that have `point` at one end, where `ends`
// has the point at that end of each.
spec fn flow_at(ends: [Int], flows: [i128], count: Int, point: Int) -> Int {
  if not (0 < count <= min(ends.size, flows.size)) { return 0 }
  flow_at(ends, flows, count - 1, point)
    + if ends[count - 1] == point { flows[count - 1] } else { 0 }
}

spec fn firsts(project: Project) -> [Int] {
  project.dependencies.map(link => number_of(link.first, first_point(link)))
}

spec fn thens(project: Project) -> [Int] {
  project.dependencies.map(link => number_of(link.then, second_point(link)))
}

// What the first `count` dependencies bring to a point, less what they take from it.
spec fn net_flow(project: Project, flows: [i128], count: Int, point: Int) -> Int {
  flow_at(thens(project), flows, count, point) - flow_at(firsts(project), flows, count, point)
}

spec fn Certificate.inflow(self, project: Project, task: Int) -> Int {
  net_flow(project, @dependency_flows, project.dependencies.size, 2 * task)
}

spec fn Certificate.outflow(self, project: Project, task: Int) -> Int {
  -net_flow(project, @dependency_flows, project.dependencies.size, 2 * task + 1)
}

spec fn Certificate.has_sizes_of(self, project: Project) -> Bool {
  @durations.size == project.tasks.size
    and @starts.size == project.tasks.size
    and @task_flows.size == project.tasks.size
    and @dependency_flows.size == project.dependencies.size
}

spec fn Certificate.suits_dependency(self, project: Project, at: Int) -> Bool {
  require @has_sizes_of(project), 0 <= at < project.dependencies.size

  (link, flow) = (project.dependencies[at], @dependency_flows[at])
  gap = time_at(@starts, @durations, link.then, second_point(link))
    - time_at(@starts, @durations, link.first, first_point(link))
  flow == 0 or (flow > 0 and gap == link.lag)
}

spec fn Certificate.suits_task(self, project: Project, at: Int) -> Bool {
  require @has_sizes_of(project), 0 <= at < project.tasks.size

  (task, flow) = (project.tasks[at], @task_flows[at])
  (inflow, outflow) = (@inflow(project, at), @outflow(project, at))
  (flow == inflow or (flow > inflow and @starts[at] == time_until_date(task)))
    and (flow == outflow or (flow > outflow and @starts[at] + @durations[at] == @finish))
    and (flow >= money_weight * task.price + 1 or @durations[at] == task.normal)
    and (flow <= money_weight * task.price + 1 or @durations[at] == task.shortest)
}

spec fn Certificate.is_sound(self, project: Project, total: Int) -> Bool {
  @has_sizes_of(project)
    and (every at in 0..project.dependencies.size { @suits_dependency(project, at) })
    and (every at in 0..project.tasks.size { @suits_task(project, at) })
    and total
      == range_list(0, project.tasks.size).sum(at => @task_flows[at] - @outflow(project, at))
}

// Flows times their points' values add up to the same, whether by point or by dependency.
proof fn regroup(ends: [Int], flows: [i128], count: Int, values: [Int]) {
  require 0 <= count <= ends.size, ends.size == flows.size
  require every end in ends { 0 <= end < values.size }
  claim by_point(ends, flows, count, values.size, values)
    == range_list(0, count).sum(at => flows[at] * values[ends[at]])

  if count > 0 {
    regroup(ends, flows, count - 1, values)
    sum_differs_at(
      range_list(0, values.size),
      ends[count - 1],
      point => flow_at(ends, flows, count, point) * values[point],
      point => flow_at(ends, flows, count - 1, point) * values[point],
    )
  }
}

spec fn by_point(ends: [Int], flows: [i128], count: Int, point_count: Int, values: [Int]) -> Int {
  require 0 <= point_count <= values.size

  range_list(0, point_count).sum(point => flow_at(ends, flows, count, point) * values[point])
}

proof fn one_more_point(ends: [Int], flows: [i128], point: Int, values: [Int]) {
  require 0 <= point < values.size
  claim by_point(ends, flows, flows.size, point + 1, values)
    == by_point(ends, flows, flows.size, point, values)
      + flow_at(ends, flows, flows.size, point) * values[point]
}

// The sum, over the points of the first `count` tasks, of each one's net flow times its gain.
spec fn net_gain(project: Project, flows: [i128], count: Int, gains: [Int]) -> Int {
  require 0 <= 2 * count <= gains.size

  by_point(thens(project), flows, flows.size, 2 * count, gains)
    - by_point(firsts(project), flows, flows.size, 2 * count, gains)
}

proof fn one_more_task(project: Project, ours: Certificate, at: Int, gains: [Int]) {
  require ours.has_sizes_of(project), 0 <= at, 2 * at + 2 <= gains.size

  spec flows = ours.dependency_flows
  claim net_gain(project, flows, at + 1, gains)
    == net_gain(project, flows, at, gains)
      + ours.inflow(project, at) * gains[2 * at]
      - ours.outflow(project, at) * gains[2 * at + 1]

  one_more_point(thens(project), flows, 2 * at + 1, gains)
  one_more_point(firsts(project), flows, 2 * at + 1, gains)
}

// Whether this list says how much sooner each point comes in the other plan.
spec fn are_gains(project: Project, ours: Certificate, other: Plan, gains: [Int]) -> Bool {
  ours.has_sizes_of(project)
    and is_feasible(project, other)
    and gains.size == 2 * project.tasks.size
    and every at in 0..project.tasks.size {
      gains[2 * at] == ours.starts[at] - other.starts[at]
        and gains[2 * at + 1]
          == ours.starts[at] - other.starts[at] + ours.durations[at] - other.durations[at]
    }
}

proof fn bounds_cut(project: Project, ours: Certificate, total: i128, cut: Cut) {
  spec step = cut.step

  require ours.is_sound(project, total), total >= 0
  require is_in_range(step),
    step.from == ours.finish,
    step.cost == true_cost(project, ours.durations)
  require cut.time_bought == true_time_bought(project, ours.durations)
  require cut.time_per_unit == total - money_weight * step.price
  require cut.time_bought >= 0, cut.time_bought_at(step.to) >= 0

  claim nothing_is_below(project, step) and cut.bounds_time(project)

  prove every deadline in step.to..=step.from {
    nothing_is_cheaper(project, deadline, cost_on(step, deadline))
  } by {
    stays_nonnegative(cut.time_bought, cut.time_per_unit, step.from - deadline, step.from - step.to)
    bounds_cost(project, ours, total, deadline, cost_on(step, deadline))
  }

  prove every deadline in step.to..=step.from {
    nothing_buys_less(project, deadline, cost_on(step, deadline), cut.time_bought_at(deadline))
  } by {
    bounds_time(
      project,
      ours,
      total,
      deadline,
      cost_on(step, deadline),
      cut.time_bought_at(deadline),
    )
  }
}

proof fn stays_nonnegative(start: Int, slope: Int, at: Int, end: Int) {
  require start >= 0, start + slope * end >= 0, 0 <= at <= end
  claim start + slope * at >= 0
}

// A bound on weight is one on cost too, since the time in a weight is less than a unit of money.
proof fn bounds_cost(project: Project, ours: Certificate, total: i128, deadline: Int, cost: Int) {
  require ours.is_sound(project, total), total >= 0
  require money_weight * cost
    <= true_weight(project, ours.durations) + total * (ours.finish - deadline)
  claim nothing_is_cheaper(project, deadline, cost)

  prove every other: Plan {
    if is_feasible(project, other) and other.finish <= deadline {
      true_cost(project, other.durations) >= cost
    }
  } by {
    weak_duality(project, ours, total, other)
    time_weighs_less_than_money(project, other)
  }
}

// A plan that saves nothing on money has to make up the rest of that bound in time.
proof fn bounds_time(
  project: Project,
  ours: Certificate,
  total: i128,
  deadline: Int,
  cost: Int,
  time: Int,
) {
  require ours.is_sound(project, total), total >= 0
  require money_weight * cost + time
    == true_weight(project, ours.durations) + total * (ours.finish - deadline)
  claim nothing_buys_less(project, deadline, cost, time)

  prove every other: Plan {
    if is_feasible(project, other)
        and other.finish <= deadline
        and true_cost(project, other.durations) <= cost {
      true_time_bought(project, other.durations) >= time
    }
  } by {
    weak_duality(project, ours, total, other)
  }
}

proof fn time_weighs_less_than_money(project: Project, plan: Plan) {
  require is_feasible(project, plan)
  claim true_time_bought(project, plan.durations) < money_weight

  prove every count in 0..=project.tasks.size {
    range_list(0, count).sum(at => project.tasks[at].normal - plan.durations[at])
      <= project.tasks[..count].sum(task => task.normal)
  }
}

// Any other plan weighs more by at least the total flow, for each unit that it finishes sooner.
proof fn weak_duality(project: Project, ours: Certificate, total: Int, other: Plan) {
  require ours.is_sound(project, total), is_feasible(project, other)
  claim true_weight(project, other.durations) - true_weight(project, ours.durations)
    >= total * (ours.finish - other.finish)

  gains = range_list(0, 2 * project.tasks.size).map(number => {
    (task, point) = (number / 2, if number % 2 == 0 { Point.start } else { Point.finish })
    time_at(ours.starts, ours.durations, task, point)
      - time_at(other.starts, other.durations, task, point)
  })

  dependencies_gain_nothing(project, ours, other, gains)
  tasks_pay(project, ours, other, gains, project.tasks.size)
}

// A dependency with flow has no slack, so its second point can't gain more than its first.
proof fn dependencies_gain_nothing(project: Project, ours: Certificate, other: Plan, gains: [Int]) {
  require are_gains(project, ours, other, gains)
  require every at in 0..project.dependencies.size { ours.suits_dependency(project, at) }

  spec flows = ours.dependency_flows
  claim net_gain(project, flows, project.tasks.size, gains) <= 0

  regroup(firsts(project), flows, flows.size, gains)
  regroup(thens(project), flows, flows.size, gains)
  prove every at in 0..flows.size {
    flows[at] == 0 or (flows[at] > 0 and gains[thens(project)[at]] <= gains[firsts(project)[at]])
  }

  sum_le(
    range_list(0, flows.size),
    at => flows[at] * gains[thens(project)[at]],
    at => flows[at] * gains[firsts(project)[at]],
  )
}

// Each of the first `count` tasks pays for the gain that leaves it, less the gain that enters it.
proof fn tasks_pay(project: Project, ours: Certificate, other: Plan, gains: [Int], count: Int) {
  require are_gains(project, ours, other, gains), 0 <= count <= project.tasks.size
  require every at in 0..project.tasks.size { ours.suits_task(project, at) }

  claim weight_up_to(project, other.durations, count) - weight_up_to(project, ours.durations, count)
    >= range_list(0, count).sum(at => ours.task_flows[at] - ours.outflow(project, at))
        * (ours.finish - other.finish)
      - net_gain(project, ours.dependency_flows, count, gains)

  if count == 0 { return }
  at = count - 1
  tasks_pay(project, ours, other, gains, at)
  one_more_task(project, ours, at, gains)
  (task, flow) = (project.tasks[at], ours.task_flows[at])
  (inflow, outflow) = (ours.inflow(project, at), ours.outflow(project, at))
  (start_gain, end_gain) = (gains[2 * at], gains[2 * at + 1])
  prove ours.suits_task(project, at)
  prove (money_weight * task.price + 1 - flow) * (end_gain - start_gain) >= 0
  prove (flow - inflow) * start_gain <= 0
  prove (flow - outflow) * (end_gain - (ours.finish - other.finish)) >= 0
  prove weight_up_to(project, other.durations, count)
    == weight_up_to(project, other.durations, at)
      + (money_weight * task.price + 1) * (task.normal - other.durations[at])
  prove weight_up_to(project, ours.durations, count)
    == weight_up_to(project, ours.durations, at)
      + (money_weight * task.price + 1) * (task.normal - ours.durations[at])
  prove range_list(0, count).sum(t => ours.task_flows[t] - ours.outflow(project, t))
    == range_list(0, at).sum(t => ours.task_flows[t] - ours.outflow(project, t)) + flow - outflow
}

spec fn weight_up_to(project: Project, durations: [Int], count: Int) -> Int {
  require durations.size == project.tasks.size, 0 <= count <= durations.size

  tasks = project.tasks
  money_weight * range_list(0, count)
      .sum(at => tasks[at].price * (tasks[at].normal - durations[at]))
    + range_list(0, count).sum(at => tasks[at].normal - durations[at])
}
