# Notes

## Open questions about the spec
None.

## Rules that must always hold
1. No task is planned to take less than its shortest duration, or more than its normal one.
2. A plan can be carried out: it keeps every dependency, with its kind and lag, no task starts before 0 or before its date, and all end by the deadline.
3. I pay for exactly the time that I buy, and that's what the curve quoted.
4. No choice of durations meets my deadline for less.
5. I'm only told that a deadline is impossible if no choice of durations meets it. Then I'm shown a chain that's too long for it, and whose length adds up as below.
6. My budget is never exceeded, and no choice of durations within it finishes sooner.
7. My project is only refused for a reason that's true of it.
8. The steps show the same costs that I'm quoted, from the normal finish to exactly the fastest, and their changes lead from one plan to the next.
9. I never pay for time that's only spent waiting for a date.
10. Asking for a plan or for a step's changes takes time that goes with the size of my project, however its prices take turns along the curve.

## Other rules that a user would notice
- A dependency's kind names a point of its first task and one of its second, each a start or a finish. The second point comes at least the lag after the first. A lag may be negative, and can't be bought down. Left unsaid, they're finish-to-start and 0.
- Two tasks may have several dependencies, even equal ones, and all of them hold. Tasks that depend on each other in a cycle are refused, whatever the kinds and lags.
- A task's not-before date is on the same clock as a plan's starts, and can't be bought down. It holds that task's start, and reaches others only through their dependencies. Left unsaid, it's 0. One of 0 or less holds nothing up, and isn't a fault.
- Each task runs unbroken, and starts as early as its date and its dependencies allow, but not before 0. The project finishes when the last of all its tasks ends, counted from 0 even if every task has a later date.
- The normal finish is the one with nothing hurried. The fastest is the soonest that any choice of durations gives, which may be sooner than hurrying everything.
- A deadline at or after the normal finish gets the normal plan, at no cost. Any other achievable one is met exactly.
- A budget buys the earliest finish that it covers, at the least cost for that finish. Money that can't buy a whole unit is left unspent.
- Of several plans that cost the same, the one returned buys the least time. So even a task that's free to hurry is only hurried when that helps.
- A task may take no time, have a price of 0, or have equal durations so that it can't be hurried.
- A project with no tasks finishes at 0. A negative deadline for it is refused with an empty chain.
- A refusal's chain is a longest one, so its length is the fastest finish. It lists its tasks, and the positions of the dependencies that join them. It enters its first task by the start and leaves its last by the finish.
- A chain's length is its first task's date if that's above 0, plus the sum of its lags, plus the shortest duration of each task that it crosses from start to finish, less the normal duration of each that it crosses from finish to start.
- A refusal's message names each task that's crossed from finish to start, even one that takes no time or can't be hurried, and says that hurrying it wouldn't help. Only if there's none does it say "at full speed".
- If a chain's first task has a date above 0, the message names the task and the date, and then the time that the chain takes from that date on. Where a date and a dependency hold a task up equally, the chain follows the dependency.
- A project is refused if its normal durations and lags, without their signs, add up to more than an Int holds, even for tasks side by side. If the durations do so alone, the reason names just them.
- If those fit, but not once the latest date above 0 is added, the project is refused for a reason that names the date too.
- A project with several faults is refused for one of them, and for its size before any other.
- `changes` reads only a step's `from` and `to`, so it takes any step. It leaves out the part that's beyond the curve's ends, and a step that doesn't lead to a sooner finish changes nothing.
- A project can have at most 2^28 tasks and 2^30 dependencies, since the solver numbers its edges with 32 bits.
