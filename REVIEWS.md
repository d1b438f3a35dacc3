# Reviews

## 2027-01-09, after dates were added
**No bug was found.** A task below is (normal, shortest, price).

### What was tried
- 338,000 random projects of up to 8 tasks and 22,600 of up to 40, against a separately written model that uses unbounded integers. They had all four kinds, leads and lags, dates that tie with starts, free, instant and fixed tasks, and durations, lags, dates and prices that only just fit. Costs, time bought, starts, `changes`, budgets and refusals' chains all agreed. Another 1.5 million were only run to look for a panic, and none had one.
- A chain and a cycle of a million tasks, a million dependencies between 2,000 tasks, and a million copies of one dependency. Each took under a second.
- The times of 23 shapes, such as floors by trades, overlapping pipelines and staged deliveries, from 1,000 to 8,000 tasks, and a search for slower repeating shapes. None of the 23 took over 6 s.
- From another project: README.md's three examples, steps that aren't the curve's own, the most negative deadline and budget, and `tasks.isolated`, which stopped a slow call on time.

A project near 2^28 tasks or 2^30 dependencies wasn't tried, nor was slow/limits.stet, as this machine has too little memory.

### For the owner to decide
README.md or NOTES.md names each of these gaps. None gives a wrong answer.

1. **Is it acceptable that a simple project of 50,000 tasks or more can take minutes?** Time grows with the square, even where the answer could be had by sorting.
   - n tasks (n, 0, 0) side by side, with task i not before i, have a curve of one step. It took 19 s for 20,000, and was stopped after 8 minutes for 80,000. Without the dates, those 80,000 took 45 ms.
   - One chain of tasks (10, 5, i + 1) took 8 s for 10,000, and 4 minutes for 50,000.
2. **Should the work have a limit?** The 81 tasks of `nested_bridges(20)` in model.tests took 14 s and 290 MB, and every four more tasks double the steps. A caller who wants just one deadline still has to wait for the whole curve. A service that takes strangers' projects is only safe if it uses `tasks.isolated`.
3. **Should listing every step's changes be cheaper?** Each call of `changes` costs two plans, so the demo's loop can take far longer than the curve. For the 57 tasks of `nested_bridges(14)`, the curve took 0.15 s and the loop 4 s. For a chain of 10,000 tasks that each have a side task running to the project's end, they took 16 s and 80 s.
4. **Should a prohibitive price be accepted?** Tasks (10, 5, 1) and (3, 1, 2^63 - 1), side by side, are refused with "hurrying every task in full costs more than an Int holds". No plan would hurry the second, and the whole curve would cost 5. The message doesn't say which task is the cause.
