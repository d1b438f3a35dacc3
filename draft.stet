// The part of a curve that's been found so far. The search isn't proved, so each cut that it offers
// is checked before it becomes part of a step.

part proofs/quotes

import ./certificate { Cut }
import ./plans { Plan }
import ./project { Project }
import ./rules {
  can_all_be_met, can_be_met, cost_on, is_feasible, is_in_range, lead_down, meets, nothing_is_below,
  nothing_is_cheaper, true_cost,
}
import ./step { Step }

pub type Draft {
  pub readonly project: read Project,
  pub readonly normal_finish: Int,
  pub readonly fastest_finish: Int,
  pub readonly steps: List<Step>,
  pub readonly cuts: List<Cut>,

  // Where the steps have got to, and what it costs to finish then.
  pub readonly finish: Int,
  cost: Int,
}
  claim @fastest_finish <= @finish <= @normal_finish and lead_down(@steps, @normal_finish, @finish)
  claim @cost == if @steps.last() is some(last) { cost_on(last, @finish) } else { 0 }
  claim can_be_met(@project, @finish, @cost)
  claim every step in @steps {
    nothing_is_below(@project, step) and can_all_be_met(@project, step)
  }
  claim every cut in @cuts { cut.bounds_time(@project) }

pub fn Draft.new(project: Project, normal_finish: Int, fastest_finish: Int) -> Draft {
  proved require fastest_finish <= normal_finish and can_be_met(project, normal_finish, 0)

  Draft {
    project,
    normal_finish,
    fastest_finish,
    steps: [],
    cuts: [],
    finish: normal_finish,
    cost: 0,
  }
}

// Carries the steps on by a cut that's known to be the cheapest. The durations are the ones that
// the search has at the cut's end.
pub fn Draft.add(edit self, cut: Cut, durations: [Int]) {
  proved require nothing_is_below(@project, cut.step) and cut.bounds_time(@project)
  claim @finish == cut.step.to and @finish < old @finish

  step = cut.step
  @check_next(step, durations)
  proof is_met_between_its_ends(@project, step)
  @cuts.push(cut)

  // Cuts of different weights can have the same price, and then they make one straight piece.
  if @steps.last() is some(last) and last.price == step.price {
    @steps[@steps.size - 1].to = step.to
  } else {
    @steps.push(step)
  }

  (@finish, @cost) = (step.to, step.cost_at(step.to))
}

pub fn Draft.into_steps_and_cuts(take self) -> (List<Step>, List<Cut>) {
  claim result == (old @steps, old @cuts)

  Draft { steps, cuts, .. } = take self
  (steps, cuts)
}

fn Draft.check_next(self, step: Step, durations: [Int]) {
  proved require is_in_range(step)
  claim step.from == @finish and step.cost == @cost and step.to >= @fastest_finish
  claim step.price >= (@steps.last()?.price else 0)
  claim can_be_met(@project, step.to, cost_on(step, step.to))

  if step.from != @finish { panic("a step doesn't start where the last one ended") }
  if step.cost != @cost {
    panic("a step doesn't start at the cost that the last one reached")
  }

  if step.price < (@steps.last()?.price else 0) { panic("a step's price is below the last one's") }
  if step.to < @fastest_finish { panic("a step goes past the fastest finish") }

  // A cut's certificate only shows that nothing is cheaper, and not that the price lasts this far.
  if not plans.has_finish_and_cost(@project, durations, step.to, step.cost_at(step.to)) {
    panic("a step goes further than its price does")
  }
}
