# Notes

## Open questions about the spec
- **Are times and prices whole numbers?** The spec asks for exact costs and for "every achievable finish", so they're taken to be. A caller with half days or cents picks a smaller unit.
- **What does a budget buy?** It's taken to be the earliest finish that it covers, at the least cost for that finish. Money that can't buy a whole unit is left unspent.
- **Which plan is returned when several cost the same?** One that saves the fewest units of task time, so even a task that's free to hurry is only hurried when that helps.

## Rules that must always hold
1. No task is planned to take less than its shortest duration, or more than its normal one.
2. A plan can be carried out: no task starts before those that it depends on have ended, and all end by the deadline.
3. I pay for exactly the time that I buy, and that's what the curve quoted.
4. No cheaper plan meets my deadline.
5. I'm only told that a deadline is impossible if it is, and then I'm shown a chain of tasks that's too long even at full speed.
6. My budget is never exceeded, and no plan within it finishes sooner.
