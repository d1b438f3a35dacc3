# crashing

This Stet package finds the cheapest way to finish a network of dependent tasks sooner, which planners call crashing a project. Paying to hurry one task is wasted if a parallel chain takes just as long, so the package chooses which tasks to hurry together.

Give it each task's normal duration, shortest duration and price for a unit of time saved. It works out the least cost of every finish, and the durations to use for a deadline or a budget. Each answer is [proved or checked](#whats-proved-checked-and-tested) to be the cheapest.

## A first example
Add the package to your project with `stet add PATH/TO/THIS/FOLDER planning/crashing`. Then put this in src/main.stet, and `stet run` prints the lines below it.

```stet
import planning/crashing { Dependency, Task }

fn main() {
  tasks = [
    Task { normal: 6, shortest: 3, price: 100 },  // 0: build
    Task { normal: 4, shortest: 3, price: 250 },  // 1: paint, once it's built
    Task { normal: 8, shortest: 5, price: 40 },  // 2: landscape, at the same time
  ]

  curve = crashing.cost_curve(tasks, [Dependency { first: 0, then: 1 }])
  for step in curve.steps { Console.print("{step.from} to {step.to} days: {step.price} a day") }

  plan = curve.plan_for_deadline(7)
  Console.print("durations {plan.durations} cost {plan.cost}")
  Console.print("a budget of 250 finishes in {curve.plan_for_budget(250).finish} days")
  _ = curve.plan_for_deadline(5) catch refusal { Console.print("{refusal}") }
}
```
```text
10 to 8 days: 100 a day
8 to 7 days: 140 a day
7 to 6 days: 290 a day
durations [3, 4, 7] cost 340
a budget of 250 finishes in 8 days
can't finish by 5: tasks [0, 1] take 6 even at full speed
```

`cost_curve` does the work, and returns a *curve* of the least cost for each finish. Its *steps* are the curve's straight pieces. Here, the first two days are saved by hurrying the building alone. After that the landscaping takes just as long, so it has to be hurried too, and a day costs more.

A task may take no time, or have a price of 0. One that mustn't be hurried needs equal `normal` and `shortest` durations, and not a huge price. A project is refused if hurrying every task would cost more than an Int holds, even where no plan would hurry the dear one.

demo/main.stet is a longer program, with named tasks and a speedup that's undone.

## Overlaps and waits
A dependency's `kind` names a point of its first task and then one of its second: `:finish_to_start`, `:start_to_start`, `:finish_to_finish` or `:start_to_finish`. The second point comes at least `lag` after the first. A lag may be negative, and can't be bought down. Left unsaid, they're finish-to-start and 0. Two tasks may have several dependencies, and all of them hold.

```stet
import planning/crashing { Dependency, Task }

fn main() {
  tasks = [
    Task { normal: 10, shortest: 6, price: 100 },  // 0: dig
    Task { normal: 8, shortest: 5, price: 300 },  // 1: lay pipe, two days behind the digger
    Task { normal: 9, shortest: 6, price: 50 },  // 2: backfill, a day behind the pipe
  ]

  dependencies = [
    Dependency { first: 0, then: 1, kind: :start_to_start, lag: 2 },
    Dependency { first: 0, then: 1, kind: :finish_to_finish, lag: 2 },
    Dependency { first: 1, then: 2, kind: :start_to_start, lag: 1 },
    Dependency { first: 1, then: 2, kind: :finish_to_finish, lag: 1 },
  ]

  curve = crashing.cost_curve(tasks, dependencies)
  Console.print("starts {curve.plan_for_budget(0).starts}, and takes {curve.normal_finish} days")
  plan = curve.plan_for_deadline(9)
  Console.print("durations {plan.durations} cost {plan.cost}")
}
```
```text
starts [0, 4, 5], and takes 14 days
durations [6, 6, 6] cost 1150
```

Each task runs unbroken, and starts as early as its date and its dependencies allow, but not before 0. So a task that's held by its finish starts later when it's hurried, and delays whatever follows its start. Here, hurrying everything would take 10 days, and the fastest finish is 9.

An impossible deadline comes back with a longest `Chain`, which has:
- `tasks`, and the positions of the `dependencies` that join them, in order. It enters its first task by the start, leaves its last by the finish, and otherwise uses the points that those dependencies name.
- `not_before`, which is its first task's date, or 0 if that has already come.
- `length`, which is the fastest finish. It's the sum of `not_before` and the lags, plus the shortest duration of each task that's crossed from start to finish, less the normal duration of each that's crossed from finish to start.
- `backward_tasks`, which are those that are crossed from finish to start. The message names them, as in "can't finish by 8: tasks [0, 1, 2] take at least 9, and hurrying task 1 wouldn't help".

## Waiting for a date
A task can't start before its `not_before` date, which is on the same clock as a plan's starts, and can't be bought down. It reaches other tasks only through their dependencies. Left unsaid, it's 0, and a date of 0 or less holds nothing up. Time counts from 0, even if every task has a later date.

```stet
import planning/crashing { Dependency, Task }

fn main() {
  tasks = [
    Task { normal: 10, shortest: 6, price: 100 },  // 0: foundations
    Task { normal: 8, shortest: 5, price: 300, not_before: 8 },  // 1: frame, once the steel arrives
  ]

  curve = crashing.cost_curve(tasks, [Dependency { first: 0, then: 1 }])
  for step in curve.steps { Console.print("{step.from} to {step.to} days: {step.price} a day") }

  plan = curve.plan_for_deadline(14)
  Console.print("durations {plan.durations} starts {plan.starts} cost {plan.cost}")
  _ = curve.plan_for_deadline(12) catch refusal { Console.print("{refusal}") }
}
```
```text
18 to 16 days: 100 a day
16 to 13 days: 300 a day
durations [8, 6] starts [0, 8] cost 800
can't finish by 12: task 1 can't start before 8, and then tasks [1] take 5 even at full speed
```

The foundations could take 6 days, but no plan takes them below 8, since the crew would only wait for the steel.

## Joining phases with a milestone
If every task of one phase waits for every task of another, add a *milestone*, which is a task that takes no time. It waits for the first phase, and the second phase waits for it. The steps and costs are the same, but two phases of 500 tasks then need 1,000 dependencies in place of 250,000, and the curve is [far quicker](#time-and-memory) to work out.

```stet
import planning/crashing { Dependency, Task }

fn main() {
  tasks = [
    Task { normal: 4, shortest: 2, price: 100 },  // 0: wiring
    Task { normal: 5, shortest: 3, price: 150 },  // 1: plumbing
    Task { normal: 0, shortest: 0, price: 0 },  // 2: the milestone
    Task { normal: 3, shortest: 2, price: 80 },  // 3: painting
    Task { normal: 3, shortest: 2, price: 120 },  // 4: tiling
  ]

  var dependencies = List<Dependency>()
  for first in [0, 1] { dependencies.push(Dependency { first, then: 2 }) }
  for then in [3, 4] { dependencies.push(Dependency { first: 2, then }) }

  curve = crashing.cost_curve(tasks, dependencies)
  for step in curve.steps { Console.print("{step.from} to {step.to} days: {step.price} a day") }
}
```
```text
8 to 7 days: 150 a day
7 to 6 days: 200 a day
6 to 5 days: 250 a day
```

## Calls
Tasks are named by their positions, and may be listed in any order. Times and prices are whole numbers, in units of your choice. Only `cost_curve` solves anything, so keep the curve and ask it as often as you like.

| Call | What it gives |
|-|-|
| `cost_curve(tasks, dependencies)` | The project's `Curve`. It fails with `InvalidProject`, for the reasons below. |
| `curve.normal_finish`, `curve.fastest_finish()` | The two ends of the curve: the finish with nothing hurried, and the soonest that any durations give. |
| `curve.steps` | Its straight pieces. Finishing at a step's `from` costs its `cost`, and each unit sooner, down to `to`, costs `price` more. |
| `curve.changes(step)` | The tasks that a step hurries (`by` is negative) or relaxes again (`by` is positive). |
| `curve.cost_for_deadline(deadline)` | The least cost of finishing by then. It fails with `ImpossibleDeadline`, whose `chain` is too long whatever the durations. |
| `curve.plan_for_deadline(deadline)` | The cheapest `Plan`, with its `durations`, `starts`, `finish` and `cost`. It fails in the same way. |
| `curve.plan_for_budget(budget)` | The plan that finishes soonest for that money. Money that can't buy a whole unit of time is left unspent. It fails with `NegativeBudget` below 0. |

Where several plans cost the same, you get one that buys the least time. So even a task that's free to hurry is only hurried when that helps.

A project is refused for any of these reasons:
- A duration or a price is negative, or a shortest duration is above the normal one.
- A dependency names a task that doesn't exist.
- Some tasks depend on each other in a cycle, whatever the kinds and lags.
- The normal durations, the lags without their signs, and the latest date above 0 add up to more than an Int holds.
- Hurrying every task in full would cost more than an Int holds.
- There are more than 2^28 tasks or 2^30 dependencies.

## Time and memory
`cost_curve` finds the cheapest cut across all the longest chains as a maximum flow, buys that cut until its price changes, and repeats. Each of those rounds goes over all the tasks and all the dependencies, at least once and often many times, however much time it buys. So **the curve's time grows with the number of rounds, times the number of tasks and dependencies together.** There's a round for each step, and sometimes more. A project often has about as many steps as tasks, and then its time grows with the square.

| Project | Tasks | Dependencies | Steps | Curve | One plan | Peak memory |
|-|-:|-:|-:|-:|-:|-:|
| Random, in days | 1,000 | 3,000 | 200 | 20 ms | 0.01 ms | 1 MB |
| Random, long and narrow | 10,000 | 30,000 | 2,300 | 6 s | 0.1 ms | 9 MB |
| Ten phases of 500, with milestones | 5,009 | 9,000 | 3,495 | 2 s | 0.05 ms | 8 MB |
| The same, joined task by task | 5,000 | 2,250,000 | 3,495 | 4 to 6 minutes | 3 ms | 400 MB |
| Two phases of 10,000, with a milestone | 20,001 | 20,000 | 10,000 | 14 s | 0.2 ms | 30 MB |
| A chain of 10,000, each with a side task | 20,000 | 19,999 | 7,500 | 19 s | 0.2 ms | 27 MB |

bench/main.stet times all but the fourth. Mixed kinds take about as long, and so do dates. A random project of 100,000 tasks took over a minute.

**A plan's time goes with the number of tasks and dependencies,** however the prices take turns along the curve. At worst, each doubling of the number of rounds adds one quick pass over the tasks. `changes` takes as long as two plans, even for a step that changes one task. So listing every step's changes takes 3 or 4 s for either of the last two projects.

**A curve's memory** has three parts: a copy of the tasks and dependencies, about 100 bytes for each round, and a record of when each task is hurried and relaxed. Over any stretch of the curve, tasks that move alike share one record, as those of a phase do. So that part depends on how many *different* ways the tasks move. If the chain's side tasks each rejoin it at a random place, the peak is 80 MB. At worst, if no two tasks move alike and all keep stopping and starting, it grows with the number of tasks times the number of rounds. While it runs, `cost_curve` needs several hundred bytes more for each task, and over a hundred for each dependency.

Some projects take far longer than their size suggests:
- Time can grow with the square of the number of tasks, even if the curve has one step. 20,000 free tasks side by side, all of different lengths or with different dates, take about 15 s. 8,000 equal tasks that each start with the one before take about a second.
- In a contrived project, the number of steps doubles with every four tasks. One of 81 tasks has 2 million steps, which take 13 s and 300 MB.

`cost_curve` has no limit on its work. If a project comes from someone you don't trust, call it inside `tasks.isolated`, with limits on time and memory.

## What's proved, checked and tested
In short, a bug in the search can cause a panic, but not a wrong answer.
- **It's proved outright** that every plan keeps its dates and dependencies, that it costs exactly the time that it buys, and that a deadline is refused just when it's impossible.
- **It's checked on every call** that durations are within their limits, that a plan meets its deadline or budget, and that nothing is cheaper. The checks are proved to be enough, and one that fails is a panic.
- **It's only tested** that those checks never fail. Time, memory and the wording of messages are only tested too.

The rest of this section has the details, which hold for every kind, lag and date. A *schedule* here is any choice of durations within the limits, and of starts from 0 on, that keeps the dates and the dependencies. A *plan* is the schedule that a call gives you. rules.stet spells out the terms that the claims use.

### Proved outright
- A project with a fault is never accepted, and a refusal's reason is true of the project. For a cycle, that last part is checked on every call, as below.
- A project with more than 2^28 tasks or 2^30 dependencies is refused for that, whatever else is wrong with it. A date is only blamed if the durations and lags would fit without it.
- `normal_finish` is the finish with nothing hurried. Some schedule meets `fastest_finish()`, and none beats it.
- A deadline is refused only if no schedule meets it. The refusal names that deadline, and its `Chain` is as "Overlaps and waits" describes, with a length that's exactly the fastest finish.
- Every plan keeps every dependency, and starts no task before 0 or before its date. Each task starts as early as the plan's durations allow.
- A plan's `finish` is when its last task ends, and its `cost` is exactly the time bought from each task times that task's price, added up.
- `cost_for_deadline` never panics. It quotes what the steps say, and 0 from the normal finish on.
- Every loop in this package ends, though it may take long, and no index or sum goes out of range. It can only panic by running out of memory, or at one of the checks below. That doesn't cover the inside of Stet's `graph` library.

### Checked on every call
The search for the cheapest cuts isn't proved to find them, so its answers are checked. A check could fail in `cost_curve`, or later, when you ask for a plan or for `changes`. It's proved that an answer which passes the checks keeps these rules:
- Every duration is within its task's limits, and a deadline's plan ends by the deadline.
- The steps start at the normal finish at no cost, and end at exactly the fastest finish. Each starts at the finish and the cost where the last one ended, at a higher price.
- A quote is the least cost of its deadline: some schedule meets it for just that, and none does for less. The plan for that deadline costs what was quoted.
- `changes` lists exactly the tasks whose durations differ between the plans for a step's two ends, and by how much.
- A budget's plan is within the budget. No schedule within it finishes sooner, and none that finishes as soon is cheaper.
- Where several schedules are cheapest, the plan is one that buys the least time.
- No plan buys time that's only spent waiting, for a date or for anything else. Giving back any of the time that it buys would make it finish later.

The other checks are that a cycle named in a refusal is a real one, and that the search's flows and times stay in range. `stet add` counts all these checks as calls of `panic`.

### Only tested
Nothing proves that every project passes the checks and gets its answers. The tests compare those answers with a model that tries every choice of durations, for up to 7 tasks, and with a second model for up to 50, on projects where speedups are often undone. Each of those is tried both with plain dependencies and with mixed kinds and lags, where hurrying often does harm, and both with and without dates. They also try extreme numbers, and projects of 20,000 tasks. Worked examples test the wording of messages.

Time and memory are measured on generated projects whose prices take turns. A plan's work and a curve's bytes are held to a multiple of those for the same project with nothing to hurry. The scripts in test/ put limits on both for projects of up to 20,001 tasks.

slow/limits.stet, which is run by hand, tests that a project just over each limit on size is refused without using memory. Its case for dependencies has to reserve 32 GB, and hasn't been run since they got kinds and lags. A project just under a limit has never been tried, as it would take over 100 GB.
