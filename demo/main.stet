// A program that uses the package, to see what it would cost to open a cafe sooner.

import crashing { Curve, Dependency, ImpossibleDeadline, Plan, Task }

// The package knows a task by its position, which for a case of this table is Int(job).
table Job    | normal: Int | shortest: Int | price: Int {
  plumbing   | 8           | 4             | 300
  kitchen    | 14          | 12            | 900
  wiring     | 8           | 4             | 100
  furniture  | 13          | 11            | 700
  decorating | 8           | 4             | 250
}

const one_before_another: List<(Job, Job)> = [
  (:plumbing, :kitchen),
  (:plumbing, :wiring),
  (:wiring, :decorating),
  (:furniture, :decorating),
]

fn print_curve(curve: Curve) {
  Console.print("It takes {curve.normal_finish} days, or {curve.fastest_finish()} at best.")
  for step in curve.steps {
    changes = curve.changes(step).map(change => {
      "{if change.by < 0 { "hurry" } else { "relax" }} {Job.all[change.task].name} by {change.by.abs()}"
    })

    Console.print("  {step.from} to {step.to} days, at ${step.price} a day: {changes.join(", ")}")
  }
}

fn print_plan(title: Str, plan: Plan) {
  Console.print("{title}: {plan.finish} days, for ${plan.cost}.")
  for at, job in Job.all {
    bar = " ".repeat(plan.starts[at]) + "#".repeat(plan.durations[at])
    Console.print("  {job.name.pad_end(11)}{bar}")
  }
}

fn main() {
  tasks = Job.all.map(job => Task { normal: job.normal, shortest: job.shortest, price: job.price })
  dependencies =
    one_before_another.map(((first, then)) => Dependency { first: Int(first), then: Int(then) })

  curve = crashing.cost_curve(tasks, dependencies)
  print_curve(curve)
  print_plan("With $1000", curve.plan_for_budget(1000))
  for deadline in [18, 14] {
    plan = curve.plan_for_deadline(deadline) catch ImpossibleDeadline(refusal) {
      chain = refusal.chain.tasks.map(task => Job.all[task].name).join(" then ")
      Console.print("By day {deadline}: impossible, as {chain} takes {refusal.chain.length} days.")
      continue
    }

    print_plan("By day {deadline}", plan)
  }
}
