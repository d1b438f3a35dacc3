# Notes

## Open questions about the spec
- **Are times and prices whole numbers?** The spec asks for exact costs and for "every achievable finish", so they're taken to be. A caller with half days or cents picks a smaller unit.
- **What does a budget buy?** It's taken to be the earliest finish that it covers, at the least cost for that finish. Money that can't buy a whole unit is left unspent.
- **Which plan is returned when several cost the same?** One that saves the fewest units of task time, so even a task that's free to hurry is only hurried when that helps.
- **How large a project has to be quick, and should the work have a limit?** The spec asks for the whole curve and gives no sizes, so there's no limit, and a contrived project of 93 tasks takes 2 GB and over a minute. The alternatives are a limit on steps that the caller sets, or a call that solves for one deadline alone.
- **Should a prohibitive price be accepted?** A project is refused if hurrying every task would cost more than an Int holds, even where no plan would hurry the dear one. So a task that mustn't be hurried needs equal durations, and not a huge price. The sum of all normal durations has to fit too, even for tasks side by side. The alternative is to refuse only when a point on the curve doesn't fit.

## Rules that must always hold
1. No task is planned to take less than its shortest duration, or more than its normal one.
2. A plan can be carried out: no task starts before those that it depends on have ended, and all end by the deadline.
3. I pay for exactly the time that I buy, and that's what the curve quoted.
4. No cheaper plan meets my deadline.
5. I'm only told that a deadline is impossible if it is, and then I'm shown a chain of tasks that's too long even at full speed.
6. My budget is never exceeded, and no plan within it finishes sooner.
7. My project is only refused for a reason that's true of it.
8. The steps show the same costs that I'm quoted, from the normal finish to exactly the fastest, and their changes lead from one plan to the next.

## Other rules that a user would notice
- The project starts at time 0, and a task can start at the moment when the last one that it waits for ends.
- A deadline at or after the normal finish gets the normal plan, at no cost. Any other achievable one is met exactly.
- A task may take no time, have a price of 0, or have equal durations so that it can't be hurried. A dependency may be repeated.
- A project with no tasks finishes at 0. A negative deadline for it is refused with an empty chain.
- If several chains are too long for a deadline, the one that's shown is a longest one at full speed.
- A project with several faults is refused for one of them, and for its size before any other.
- `changes` reads only a step's `from` and `to`, so it takes any step. It leaves out the part that's beyond the curve's ends, and a step that doesn't lead to a sooner finish changes nothing.
- A project can have at most 2^28 tasks and 2^30 dependencies, since the solver numbers its edges with 32 bits.
