// Why every finish along a step can be had at the step's cost, if its two ends can.
//
// Take a slow plan for one end and a fast plan for the other, and a finish that's `delay` after the
// fast one. Delay the fast plan by that much, and start and end each task at the earlier of its two
// times. That meets the finish. The later times make a second plan, once the delay is taken off.
// Together the two buy the same time as the slow and the fast plan. Neither is cheaper than the
// step says, so neither can be dearer.

part of draft

proof fn is_met_between_its_ends(checked: Project, step: Step) {
  require nothing_is_below(checked, step)
  require can_be_met(checked, step.from, step.cost),
    can_be_met(checked, step.to, cost_on(step, step.to))
  claim can_all_be_met(checked, step)

  prove every slow: Plan {
    every fast: Plan {
      if are_ends_of(checked, step, slow, fast) { can_all_be_met(checked, step) }
    }
  } by {
    prove every deadline in step.to..=step.from {
      can_be_met(checked, deadline, cost_on(step, deadline))
    } by {
      blend_meets(checked, step, slow, fast, deadline)
    }
  }
}

spec fn are_ends_of(checked: Project, step: Step, slow: Plan, fast: Plan) -> Bool {
  meets(checked, slow, step.from, step.cost)
    and meets(checked, fast, step.to, cost_on(step, step.to))
}

proof fn blend_meets(checked: Project, step: Step, slow: Plan, fast: Plan, deadline: Int) {
  require nothing_is_below(checked, step), are_ends_of(checked, step, slow, fast)
  require step.to <= deadline <= step.from
  claim can_be_met(checked, deadline, cost_on(step, deadline))

  (tasks, delay) = (range_list(0, checked.tasks.size), deadline - step.to)
  earlier_starts = tasks.map(at => min(slow.starts[at], fast.starts[at] + delay))
  earlier_durations =
    tasks.map(at => min(end_of(slow, at), end_of(fast, at) + delay) - earlier_starts[at])
  earlier = Plan { durations: earlier_durations, starts: earlier_starts, finish: deadline, cost: 0 }
  later_starts = tasks.map(at => max(slow.starts[at] - delay, fast.starts[at]))
  later_durations =
    tasks.map(at => max(end_of(slow, at) - delay, end_of(fast, at)) - later_starts[at])
  later = Plan {
    durations: later_durations,
    starts: later_starts,
    finish: step.from - delay,
    cost: 0,
  }

  prove is_feasible(checked, earlier)
  prove is_feasible(checked, later)
  cost_the_same_together(
    checked, earlier.durations, later.durations, slow.durations, fast.durations,
  )

  // The later plan takes at least its share of that cost, which leaves no more than the quote.
  prove nothing_is_cheaper(checked, later.finish, cost_on(step, later.finish))
}

spec fn end_of(plan: Plan, task: Int) -> Int {
  require 0 <= task < min(plan.starts.size, plan.durations.size)

  plan.starts[task] + plan.durations[task]
}

proof fn cost_the_same_together(checked: Project, a: [Int], b: [Int], c: [Int], d: [Int]) {
  require checked.tasks.size == a.size, a.size == b.size, b.size == c.size, c.size == d.size
  require every at in 0..a.size { a[at] + b[at] == c[at] + d[at] }
  claim true_cost(checked, a) + true_cost(checked, b)
    == true_cost(checked, c) + true_cost(checked, d)
}
