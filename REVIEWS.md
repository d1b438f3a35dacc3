# Reviews

## 2027-01-09, after dates were added
**No bug was found.** A task below is (normal, shortest, price).

### What was tried
- 338,000 random projects of up to 8 tasks and 22,600 of up to 40, against a separately written model that uses unbounded integers. They had all four kinds, leads and lags, dates that tie with starts, free, instant and fixed tasks, and durations, lags, dates and prices that only just fit. Costs, time bought, starts, `changes`, budgets and refusals' chains all agreed. Another 1.5 million were only run to look for a panic, and none had one.
- A chain and a cycle of a million tasks, a million dependencies between 2,000 tasks, and a million copies of one dependency. Each took under a second.
- The times of 23 shapes, such as floors by trades, overlapping pipelines and staged deliveries, from 1,000 to 8,000 tasks, and a search for slower repeating shapes. None of the 23 took over 6 s.
- From another project: README.md's three examples, steps that aren't the curve's own, the most negative deadline and budget, and `tasks.isolated`, which stopped a slow call on time.

A project near 2^28 tasks or 2^30 dependencies wasn't tried, nor was slow/limits.stet, as this machine has too little memory.

### For the owner to decide
README.md or NOTES.md names each of these gaps. None gives a wrong answer.

1. **Is it acceptable that a simple project of 50,000 tasks or more can take minutes?** Time grows with the square, even where the answer could be had by sorting.
   - n tasks (n, 0, 0) side by side, with task i not before i, have a curve of one step. It took 19 s for 20,000, and was stopped after 8 minutes for 80,000. Without the dates, those 80,000 took 45 ms.
   - One chain of tasks (10, 5, i + 1) took 8 s for 10,000, and 4 minutes for 50,000.
2. **Should the work have a limit?** The 81 tasks of `nested_bridges(20)` in model.tests took 14 s and 290 MB, and every four more tasks double the steps. A caller who wants just one deadline still has to wait for the whole curve. A service that takes strangers' projects is only safe if it uses `tasks.isolated`.
3. **Should listing every step's changes be cheaper?** Each call of `changes` costs two plans, so the demo's loop can take far longer than the curve. For the 57 tasks of `nested_bridges(14)`, the curve took 0.15 s and the loop 4 s. For a chain of 10,000 tasks that each have a side task running to the project's end, they took 16 s and 80 s.
4. **Should a prohibitive price be accepted?** Tasks (10, 5, 1) and (3, 1, 2^63 - 1), side by side, are refused with "hurrying every task in full costs more than an Int holds". No plan would hurry the second, and the whole curve would cost 5. The message doesn't say which task is the cause.

## 2027-01-09, a second look
**One bug was found, in time and memory.** No answer was wrong. A task below is (normal, shortest, price).

### The bug: with two wide phases in a row, listing the changes takes minutes, and the curve takes gigabytes
**Input.** A phase is n tasks side by side, (i, 0, 2) for i from 1 to n. The project is one phase, a milestone (0, 0, 0) that waits for all of it, and a second phase whose tasks each wait for the milestone. Call `cost_curve`, and then `changes` for each step, as demo/main.stet does.

**What should happen.** For n = 4,000, the listing should take about a second, and the curve a few megabytes. That's what the same project takes if the first phase's price is 1 and the second's is 10,000: 1.1 s and 6 MB, for just as many changes (16 million) and twice the steps.

**What it did.** The listing took 138 s, and the program used 400 MB. The listing's time grows with the cube of n, and memory and the time for one plan grow with the square.

| n | Tasks | Curve | Peak memory | One plan | Every step's `changes` |
|-|-|-|-|-|-|
| 1,000 | 2,001 | 0.1 s | 27 MB | 1 ms | 1.6 s |
| 2,000 | 4,001 | 0.5 s | 100 MB | 4 ms | 17 s |
| 4,000 | 8,001 | 2 s | 400 MB | 16 ms | 138 s |
| 10,000 | 20,001 | 14 s | 2.5 GB | 105 ms | not run |
| 20,000 | 40,001 | 69 s | 9.8 GB | 420 ms | not run |

With prices of 1 and 100,000, n = 10,000 took 15 MB, and 0.2 ms for a plan.

**Who would meet it.** It needs no ties, only wide phases with many different durations, such as batch jobs timed in seconds. With random prices up to 1,000 and durations up to a million, two phases of 2,000 took 21 s to list, and two of 10,000 took 1.6 GB. With durations up to 30, two phases of 5,000 took only 8 MB.

It goes beyond item 3 above, since here each plan is slow too. README.md gives a plan "a few milliseconds at most" on the benchmark's projects, and warns of such memory only for a contrived project with millions of steps.

### What else was tried
- 6,000 random projects without dates, of up to 300 tasks, against the package as it was before dates. Steps, sampled plans, `changes` and refusals' messages were the same.
- 4,000 random projects of 40 to 400 tasks, with kinds, lags and dates. Each kept its steps when its tasks were shuffled and its dependencies repeated, when its dates were rewritten as lags after a milestone, and when it was reversed in time.
- 10,000 projects of up to 300 tasks with stray dependencies added. Just the 2,331 that had a cycle were refused, and each cycle that was named was real and in order.
- `tasks.isolated` with a limit of 256 MB stopped the project above, at n = 10,000, and the next call worked. 201 concurrent calls on one curve gave the costs worked out by hand.

Projects near the limits on size still haven't been tried.

### For the owner to decide
5. **Is it acceptable that phases joined task by task take minutes?** Take ten phases of 500 tasks, where task i of phase p is (i, 0, 10 + p), with i from 1 and p from 0. If each task waits for every task of the phase before, that's 2.25 million dependencies, and the curve took 5 minutes. With a milestone between the phases instead, it took 2 s. README.md's times only mention the number of tasks, and it doesn't suggest milestones.
