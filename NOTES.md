# Notes

## Open questions about the spec
None.

## Rules that must always hold
1. A plan can be carried out. Each task takes from its shortest duration to its normal one, every dependency is kept with its kind and lag, no task starts before 0 or before its date, and all end by the deadline.
2. I pay for exactly the time that I buy, and the quote and the steps both show that cost.
3. No choice of durations meets my deadline for less.
4. I'm only told that a deadline is impossible if no choice of durations meets it. Then I'm shown a chain that's too long for it, and whose length adds up as README.md says.
5. My budget is never exceeded, and no choice of durations within it finishes sooner.
6. My project is only refused for a reason that's true of it.
7. The steps lead from the normal finish to exactly the fastest, and their changes lead from one plan to the next.
8. I never pay for time that's only spent waiting for a date.
9. Asking for a plan or for a step's changes takes time that goes with the size of my project, however its prices take turns along the curve.

## Other rules that a user would notice
- A deadline at or after the normal finish gets the normal plan. Any other achievable one is met exactly.
- A project with no tasks finishes at 0. A negative deadline for it is refused with an empty chain.
- A dependency may be given more than once.
- A refusal's message names a task that's crossed from finish to start even if it takes no time or can't be hurried. Only if there's no such task does it say "at full speed".
- If a chain's first task has a date above 0, the message names the task and the date, and then the time that the chain takes from that date on.
- Where a date and a dependency hold a task up equally, the chain follows the dependency.
- The durations and lags that have to fit in an Int include those of tasks side by side. If the normal durations alone are too large, the reason names just them.
- A project with several faults is refused for just one of them.
- `changes` reads only a step's `from` and `to`, so it takes any step. It leaves out the part that's beyond the curve's ends, and a step that doesn't lead to a sooner finish changes nothing.
