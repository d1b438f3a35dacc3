// Checks that no plan is cheaper than a step of the curve says, by linear programming duality.
//
// Think of flow as a fee for each unit of time, charged along a chain from the project's start to
// its finish. Suppose that only the longest chains are charged, and that each task's duration is
// the best one for its fee: normal if the fee is below the task's weight, and shortest if it's
// above. Then no task gains by changing its duration. A plan that finishes a unit sooner saves the
// whole fee, so it has to spend at least that much on hurrying. A chain that crosses a task from
// its finish to its start counts against that task's fee, which may then be negative.

part proofs/certificate

import ./plans { Plan }
import ./project { Point, Project }
import ./rules {
  are_within_limits, cost_on, first_point, is_feasible, is_in_range, nothing_buys_less,
  nothing_is_below, nothing_is_cheaper, second_point, time_at, time_until_date, true_cost,
  true_time_bought,
}
import ./step { Step }
import ./weights { money_weight, price_in, weight_of }

// A schedule, and the flow through each task and along each dependency. If a task has more flow
// than its dependencies bring or take away, the rest comes from the start or goes to the finish.
// From the start, it can only reach a task that begins as soon as its date allows.
pub data Certificate {
  durations: List<Int>,
  starts: List<Int>,
  finish: Int,
  task_flows: List<i128>,
  dependency_flows: List<i128>,
}

// A step that one cut was bought for. At its start, the cheapest plans buy at least `time_bought`,
// and that changes by `time_per_unit` for each unit sooner.
pub data Cut { step: Step, time_bought: Int, time_per_unit: Int }

spec fn Cut.time_bought_at(self, finish: Int) -> Int {
  @time_bought + @time_per_unit * (@step.from - finish)
}

pub spec fn Cut.bounds_time(self, project: Project) -> Bool {
  is_in_range(@step) and every deadline in @step.to..=@step.from {
    nothing_buys_less(project, deadline, cost_on(@step, deadline), @time_bought_at(deadline))
  }
}

// Whether the cut shows that it takes this much time to meet the deadline at this cost.
pub fn Cut.needs(self, deadline: Int, cost: Int, time: Int) -> Bool {
  proved require is_in_range(@step)
  claim result
    == (@step.to <= deadline <= @step.from
      and cost == cost_on(@step, deadline)
      and time == @time_bought_at(deadline))

  // This has the sum below proved not to overflow. `must only panic explicitly` doesn't, since it
  // asks for no proof where an Int is added to an i128.
  claim never panics

  @step.to <= deadline <= @step.from
    and cost == @step.cost_at(deadline)
    and time == @time_bought + i128(@time_per_unit) * (@step.from - deadline)
}

// The cut from the certificate's finish down to `to`, or none if the certificate doesn't show that
// it's the cheapest way there.
pub fn Certificate.cut_to(self, project: Project, to: Int) -> Cut? {
  claim if result is some(cut) {
    nothing_is_below(project, cut.step) and cut.bounds_time(project) and cut.step.to == to
  }

  // As in `needs` above, this has the two sums of an Int and an i128 proved not to overflow.
  claim never panics

  if not (0 <= to < @finish) { return none }
  weight = try @total_flow(project)
  price = try price_in(weight)
  step = Step { from: @finish, to, cost: plans.cost_of(project, @durations), price }
  if step.cost + i128(price) * (@finish - to) > Int.max_value() { return none }

  // The rest of the weight is the time that each unit of the step buys. If the total went below
  // zero, it would be borrowing from the money.
  time_bought = plans.time_bought(project, @durations)
  time_per_unit = Int(weight - money_weight * price)
  if time_bought + i128(time_per_unit) * (@finish - to) < 0 { return none }

  cut = Cut { step, time_bought, time_per_unit }
  proof bounds_cut(project, self, weight, cut)
  cut
}

// The flow that reaches the finish, or none if the flow and the schedule don't suit each other.
fn Certificate.total_flow(self, project: Project) -> i128? {
  claim if result is some(total) { @is_sound(project, total) and total >= 0 }
  claim if result is not none { are_within_limits(project, @durations) }

  count = project.tasks.size
  if not project.allows(@durations) or @starts.size != count or @task_flows.size != count {
    return none
  }

  if @dependency_flows.size != project.dependencies.size { return none }

  // The net flow that dependencies bring to each task's start, and take from its finish.
  var inflows = List.filled(count, i128(0)), outflows = List.filled(count, i128(0))
  for at, link in project.dependencies {
    invariant every task in 0..count {
      inflows[task] == net_flow(project, @dependency_flows, at, 2 * task)
        and outflows[task] == -net_flow(project, @dependency_flows, at, 2 * task + 1)
    }

    flow = @dependency_flows[at]
    if flow == 0 { continue }
    gap = @time_of(link.then, link.kind.to) - @time_of(link.first, link.kind.from)
    if flow < 0 or gap != link.lag { return none }

    match link.kind.from {
      :start => inflows[link.first] = try inflows[link.first].checked_sub(flow)
      :finish => outflows[link.first] = try outflows[link.first].checked_add(flow)
    }

    match link.kind.to {
      :start => inflows[link.then] = try inflows[link.then].checked_add(flow)
      :finish => outflows[link.then] = try outflows[link.then].checked_sub(flow)
    }
  }

  var total: i128 = 0
  for at, task in project.tasks {
    invariant total == range_list(0, at).sum(done => @task_flows[done] - @outflow(project, done))

    (flow, start, duration) = (@task_flows[at], @starts[at], @durations[at])
    if flow < inflows[at] or flow < outflows[at] { return none }
    if flow > inflows[at] and start != task.ready_time() { return none }
    if flow > outflows[at] and @time_of(at, :finish) != @finish { return none }
    if flow < weight_of(task.price) and duration != task.normal { return none }
    if flow > weight_of(task.price) and duration != task.shortest { return none }
    total = try total.checked_add(try flow.checked_sub(outflows[at]))
  }

  total
}

fn Certificate.time_of(self, task: Int, point: Point) -> i128 {
  proved require 0 <= task < min(@starts.size, @durations.size)

  i128(@starts[task]) + if point is :finish { @durations[task] } else { 0 }
}
