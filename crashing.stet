// Finds the cheapest way to finish a network of dependent tasks sooner, which planners call
// crashing a project.

pub module

import ./plans
import ./project { Project }
import ./solver { Solver }

pub type Task = project.Task
pub type Dependency = project.Dependency
pub type InvalidProject = project.InvalidProject
pub type Chain = plans.Chain

// One straight piece of a cost curve. Finishing at `from` costs `cost`, and each unit sooner, down
// to `to`, costs `price` more.
pub data Step { from: Int, to: Int, cost: Int, price: Int }

fn Step.cost_at(self, finish: Int) -> Int { @cost + @price * (@from - finish) }

// The least cost of every finish that a project can achieve.
pub type Curve {
  pub readonly normal_finish: Int,

  // The steps lead from the normal finish to the fastest, each at a higher price than the last.
  pub readonly steps: List<Step>,

  // The longest chain with every task at full speed, which is why nothing can finish sooner.
  bottleneck: Chain,
}

// The chain takes longer than the deadline, even with each of its tasks at its shortest duration.
pub data ImpossibleDeadline { deadline: Int, chain: Chain }

ImpossibleDeadline is Shown {
  fn text(self) -> Text {
    "can't finish by {@deadline}: tasks {@chain.tasks} take {@chain.length} even at full speed"
  }
}

// Works out a project's whole curve. The tasks may be in any order.
pub fn cost_curve(tasks: [Task], dependencies: [Dependency]) -> Curve fails InvalidProject {
  checked = Project(tasks, dependencies)
  normal = plans.at_normal_speed(checked)
  bottleneck = plans.longest_chain_at_full_speed(checked)

  var solver = Solver(checked, normal), steps = List<Step>(), cost = 0
  while solver.finish() > bottleneck.length {
    from = solver.finish()
    price = solver.buy_cheapest_time()
    step = Step { from, to: solver.finish(), cost, price }
    cost = step.cost_at(step.to)
    steps.push(step)
  }

  Curve { normal_finish: normal.finish, steps, bottleneck }
}

pub fn Curve.fastest_finish(self) -> Int { @bottleneck.length }

// The least that it costs to finish by the deadline.
pub fn Curve.cost_for_deadline(self, deadline: Int) -> Int fails ImpossibleDeadline {
  if deadline < @fastest_finish() { fail ImpossibleDeadline { deadline, chain: @bottleneck } }
  if deadline >= @normal_finish { return 0 }
  @steps[@steps.partition_point(step => step.to > deadline)].cost_at(deadline)
}
