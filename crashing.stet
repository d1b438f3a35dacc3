// Finds the cheapest way to finish a network of dependent tasks sooner, which planners call
// crashing a project.

pub module

part proofs/crashing

must only panic explicitly
must terminate

import ./certificate { Cut }
import ./chains
import ./draft { Draft }
import ./history { History, Recorder }
import ./plans
import ./project { Project }
import ./rules {
  are_within_limits, can_all_be_met, can_be_met, can_finish_by, change_over, cost_on, duration_for,
  has_cheapest_durations, is_chain, is_cycle, is_earliest, is_fault, is_feasible, is_normal_finish,
  justifies, lead_down, meets, needs_all_it_buys, nothing_finishes_before, nothing_is_below,
  nothing_is_cheaper, true_cost, wins_ties,
}
import ./solver { Solver }
import ./step as curve_step

pub type Point = project.Point

pub type Task = project.Task
pub type Dependency = project.Dependency
pub type DependencyKind = project.DependencyKind
pub type InvalidProject = project.InvalidProject
pub type Step = curve_step.Step
pub type Plan = plans.Plan
pub type Chain = chains.Chain

// How much a task's duration changes. It's negative if the task is hurried, and positive if an
// earlier speedup is undone.
pub data Change { task: Int, by: Int }

// The least cost of every finish that a project can achieve.
pub type Curve {
  pub readonly normal_finish: Int,

  // The steps lead from the normal finish to the fastest, each at a higher price than the last.
  pub readonly steps: List<Step>,

  // The longest chain, which is why nothing can finish sooner.
  bottleneck: Chain,
  project: Project,
  history: History,
  cuts: List<Cut>,  // A step is made of one or more of these.
}
  claim is_normal_finish(@project, @normal_finish)
  claim is_chain(@project, @bottleneck) and 0 <= @bottleneck.length <= @normal_finish
  claim nothing_finishes_before(@project, @bottleneck.length)
    and can_finish_by(@project, @bottleneck.length)
  claim every step in @steps { nothing_is_below(@project, step) }
  claim can_be_met(@project, @normal_finish, 0)
  claim every step in @steps { can_all_be_met(@project, step) }
  claim lead_down(@steps, @normal_finish, @bottleneck.length)
  claim every cut in @cuts { cut.bounds_time(@project) }
  claim @history.task_count() == @project.tasks.size

// The chain ends after the deadline, whatever durations its tasks are given.
pub data ImpossibleDeadline { deadline: Int, chain: Chain }

ImpossibleDeadline is Shown {
  fn text(self) -> Text {
    var opening = "can't finish by {@deadline}:"
    if @chain.not_before > 0 and @chain.tasks.first() is some(first) {
      opening.add(" task {first} can't start before {@chain.not_before}, and then")
    }

    opening.add(" tasks {@chain.tasks} take")
    time = i128(@chain.length) - @chain.not_before  // A caller can build a chain of any numbers.
    if @chain.backward_tasks.is_empty() { return "{opening} {time} even at full speed" }

    names = @chain.backward_tasks.map(task => "task {task}").join(" or ")
    "{opening} at least {time}, and hurrying {names} wouldn't help"
  }
}

// Even the normal plan, which costs nothing, is over this budget.
pub data NegativeBudget { budget: Int }

NegativeBudget is Shown {
  fn text(self) -> Text { "a budget of {@budget} is below zero" }
}

// Works out a project's whole curve. The tasks may be in any order.
pub fn cost_curve(tasks: [Task], dependencies: [Dependency]) -> Curve fails InvalidProject {
  claim if succeeds {
    result.project.tasks == tasks and result.project.dependencies == dependencies
  }

  claim if fails InvalidProject(reason) { is_fault(tasks, dependencies, reason) }
  claim if succeeds {
    every reason: InvalidProject { not is_fault(tasks, dependencies, reason) }
  }

  claim if tasks.size > 1 << 28 or dependencies.size > 1 << 30 {
    fails InvalidProject(reason) and reason is :too_many_tasks_or_dependencies
  }

  checked = Project(tasks, dependencies)
  proof has_no_fault(checked)
  normal = plans.at_normal_speed(checked)
  bottleneck = chains.longest_chain(checked)

  var solver = Solver(checked, normal), recorder = Recorder(tasks.size, normal.finish)
  var draft = Draft(checked, normal.finish, bottleneck.length)
  while draft.finish > bottleneck.length {
    certificate = solver.buy_cheapest_time(edit recorder)
    cut = certificate.cut_to(checked, solver.finish()) else panic("a step isn't the cheapest")
    draft.add(cut, solver.durations())
  }

  history = recorder.into_history(draft.finish)
  (steps, cuts) = draft.into_steps_and_cuts()
  Curve { normal_finish: normal.finish, steps, bottleneck, project: checked, history, cuts }
}

pub fn Curve.fastest_finish(self) -> Int { @bottleneck.length }

// The least that it costs to finish by the deadline.
pub fn Curve.cost_for_deadline(self, deadline: Int) -> Int fails ImpossibleDeadline {
  claim fails == (deadline < @fastest_finish())
  claim if fails ImpossibleDeadline(refusal) {
    refusal.deadline == deadline and justifies(@project, @fastest_finish(), refusal.chain, deadline)
  }

  claim if succeeds { nothing_is_cheaper(@project, deadline, result) }
  claim if succeeds { can_be_met(@project, deadline, result) }
  claim if deadline >= @normal_finish { succeeds and result == 0 }
  claim every step in @steps {
    if step.to <= deadline <= step.from { succeeds and result == cost_on(step, deadline) }
  }

  claim never panics
  claim terminates

  @check_deadline(deadline)
  @cost_at(deadline)
}

// The cheapest plan that finishes by the deadline. Of those, it's one that buys the least time.
pub fn Curve.plan_for_deadline(self, deadline: Int) -> Plan fails ImpossibleDeadline {
  // A deadline is only refused if nothing meets it.
  claim fails == (deadline < @fastest_finish())
  claim if fails ImpossibleDeadline(refusal) {
    refusal.deadline == deadline and justifies(@project, @fastest_finish(), refusal.chain, deadline)
  }

  // The plan can be carried out, starts each task as early as it can, and ends on time.
  claim if succeeds { is_earliest(@project, result) }
  claim if succeeds { result.finish == min(deadline, @normal_finish) }

  // It costs just the time that it buys, which is what was quoted, and the least possible.
  claim if succeeds { result.cost == true_cost(@project, result.durations) }
  claim if succeeds { result.cost == @cost_for_deadline(deadline) }
  claim if succeeds { nothing_is_cheaper(@project, deadline, result.cost) }

  // No plan that's as cheap buys less time, and none of the time is only spent waiting.
  claim if succeeds { wins_ties(@project, deadline, result) }
  claim if succeeds { needs_all_it_buys(@project, result) }

  // Its durations are the ones that `changes` compares.
  claim if succeeds {
    every task, duration in result.durations {
      duration == duration_for(@project, @history, deadline, task)
    }
  }

  @check_deadline(deadline)
  @plan_at(deadline)
}

// The plan that finishes soonest within the budget. It spends no more than that finish needs.
pub fn Curve.plan_for_budget(self, budget: Int) -> Plan fails NegativeBudget {
  claim fails == (budget < 0)

  // The plan can be carried out, and starts each task as early as it can.
  claim if succeeds { is_earliest(@project, result) }

  // It's within the budget, and any sooner finish is over it.
  claim if succeeds { result.cost <= budget }
  claim if succeeds { nothing_is_cheaper(@project, result.finish - 1, budget + 1) }

  // It costs just the time that it buys, which is the least possible for its finish.
  claim if succeeds { result.cost == true_cost(@project, result.durations) }
  claim if succeeds { nothing_is_cheaper(@project, result.finish, result.cost) }

  // No plan that's as cheap buys less time, and none of the time is only spent waiting.
  claim if succeeds { wins_ties(@project, result.finish, result) }
  claim if succeeds { needs_all_it_buys(@project, result) }

  if budget < 0 { fail NegativeBudget { budget } }
  var too_soon = @fastest_finish() - 1, affordable = @normal_finish
  while too_soon + 1 < affordable {
    invariant too_soon >= @fastest_finish() - 1
      and nothing_is_cheaper(@project, too_soon, budget + 1)

    // The answer is above one bound, and no later than the other.
    invariant too_soon < affordable <= @normal_finish and @cost_at(affordable) <= budget

    middle = too_soon + 1 + (affordable - 1 - too_soon) / 2
    if @cost_at(middle) <= budget { affordable = middle } else { too_soon = middle }
  }

  @plan_at(affordable)
}

// The tasks that a step hurries or relaxes, in the order that they were given. Only its `from` and
// `to` are read, so it needn't be one of this curve's own.
pub fn Curve.changes(self, step: Step) -> List<Change> {
  spec fastest = @fastest_finish()

  claim every at in 1..result.size { result[at - 1].task < result[at].task }
  claim every change in result {
    0 <= change.task < @project.tasks.size
      and change.by == change_over(@history, fastest, step, change.task)
      and change.by != 0
  }

  claim every task in 0..@project.tasks.size {
    change_over(@history, fastest, step, task) == 0 or any change in result { change.task == task }
  }

  claim if step.to < step.from {
    has_cheapest_durations(@project, @history, max(step.from, fastest))
      and has_cheapest_durations(@project, @history, max(step.to, fastest))
  }

  if step.to >= step.from { return [] }

  // The history isn't read directly, since it's only checked as it's made into a plan.
  (slower, faster) = (@plan_at(@achievable(step.from)), @plan_at(@achievable(step.to)))
  var changes = List<Change>()
  for task in 0..@project.tasks.size {
    invariant every change in changes {
      0 <= change.task < task
        and change.by == change_over(@history, fastest, step, change.task)
        and change.by != 0
    }

    invariant every done in 0..task {
      change_over(@history, fastest, step, done) == 0
        or any change in changes { change.task == done }
    }

    by = faster.durations[task] - slower.durations[task]
    if by != 0 { changes.push(Change { task, by }) }
  }

  changes
}

fn Curve.achievable(self, finish: Int) -> Int { max(finish, @fastest_finish()) }

fn Curve.check_deadline(self, deadline: Int) {
  if deadline < @fastest_finish() { fail ImpossibleDeadline { deadline, chain: @bottleneck } }
}

fn Curve.cost_at(self, deadline: Int) -> Int {
  proved require deadline >= @fastest_finish()
  claim nothing_is_cheaper(@project, deadline, result)
  claim every step in @steps {
    if step.to <= deadline <= step.from { result == cost_on(step, deadline) }
  }

  proof steps_are_in_order(@steps, @normal_finish, @fastest_finish())
  if deadline >= @normal_finish { return 0 }
  @steps[@steps.partition_point(step => step.to > deadline)].cost_at(deadline)
}

fn Curve.plan_at(self, deadline: Int) -> Plan {
  proved require deadline >= @fastest_finish()
  claim is_earliest(@project, result) and result.finish == min(deadline, @normal_finish)
  claim result.cost == true_cost(@project, result.durations) and result.cost == @cost_at(deadline)
  claim every task, duration in result.durations {
    duration == duration_for(@project, @history, deadline, task)
  }

  claim wins_ties(@project, deadline, result) and needs_all_it_buys(@project, result)

  plan = plans.with_durations(@project, @durations_at(deadline))
  if plan.finish != min(deadline, @normal_finish) { panic("a plan has the wrong finish") }
  if plan.cost != @cost_at(deadline) { panic("a plan doesn't cost what the curve says") }
  if not @buys_least_time(deadline, plan) { panic("a plan buys more time than it needs") }
  proof wastes_nothing(@project, deadline, plan)
  plan
}

fn Curve.durations_at(self, deadline: Int) -> List<Int> {
  claim are_within_limits(@project, result)
  claim every at, task in @project.tasks {
    result[at] == task.normal + @history.offset_at(deadline, at)
  }

  offsets = @history.offsets_at(deadline)
  List.filled_by(@project.tasks.size, at => {
    (task, offset) = (@project.tasks[at], offsets.of(at))
    if not (task.shortest - task.normal <= offset <= 0) { panic("a duration is out of its limits") }
    task.normal + offset
  })
}

fn Curve.buys_least_time(self, deadline: Int, plan: Plan) -> Bool {
  proved require is_feasible(@project, plan)
  claim if result { wins_ties(@project, deadline, plan) }

  time = plans.time_bought(@project, plan.durations)
  at = @cuts.partition_point(cut => cut.step.to > deadline)
  time == 0 or (@cuts.get(at) is some(cut) and cut.needs(deadline, plan.cost, time))
}
