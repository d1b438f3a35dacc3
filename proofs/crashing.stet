// Why a deadline has only one cost, whichever step it's read from, why a project that's
// accepted has nothing wrong with it, and why no plan buys time that's only spent waiting.

part of crashing

proof fn steps_are_in_order(steps: [Step], from: Int, to: Int) {
  require lead_down(steps, from, to)
  claim every later in 0..steps.size {
    steps[later].from <= from and every at in 0..later { steps[later].from <= steps[at].to }
  }
}

proof fn has_no_fault(checked: Project) {
  claim every reason: InvalidProject { not is_fault(checked.tasks, checked.dependencies, reason) }

  prove every waiting: List<Int> { not is_cycle(checked.dependencies, waiting) } by {
    has_no_cycle(checked, waiting)
  }
}

// Ranks would have to fall all the way round it.
proof fn has_no_cycle(checked: Project, waiting: [Int]) {
  claim not is_cycle(checked.dependencies, waiting)

  if is_cycle(checked.dependencies, waiting) {
    prove every at in 1..waiting.size {
      checked.ranks[waiting[at]] < checked.ranks[waiting[at - 1]]
    }
  }
}

// A plan that gave time back and finished as soon would cost no more, and so would win the tie.
proof fn wastes_nothing(checked: Project, deadline: Int, plan: Plan) {
  require wins_ties(checked, deadline, plan), meets(checked, plan, deadline, plan.cost)
  claim needs_all_it_buys(checked, plan)
}
