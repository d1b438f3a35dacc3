import runtime
import sim
import tasks as running
import ./project { Task }

// It takes 10, and can be hurried to 4 at 3 a unit.
fn one_task() -> Project { Project([Task { normal: 10, shortest: 4, price: 3 }], []) }

fn cut_of(step: Step) -> Cut { Cut { step, time_bought: 10 - step.from, time_per_unit: 1 } }

test "cuts at the same price make one step" {
  checked = one_task()
  var draft = Draft(checked, 10, 4)
  draft.add(cut_of(Step { from: 10, to: 8, cost: 0, price: 3 }), [8])
  draft.add(cut_of(Step { from: 8, to: 4, cost: 6, price: 3 }), [4])
  expect draft.steps == [Step { from: 10, to: 4, cost: 0, price: 3 }] and draft.cuts.size == 2
}

test "each check of a step says what was wrong with it" {
  checked = one_task()
  var draft = Draft(checked, 10, 4)
  draft.add(cut_of(Step { from: 10, to: 8, cost: 0, price: 3 }), [8])

  next = Step { from: 8, to: 6, cost: 6, price: 3 }
  draft.check_next(next, [6])
  (faulty, message) = each(
    (Step { ..next, from: 7 }, "a step doesn't start where the last one ended"),
    (Step { ..next, cost: 5 }, "a step doesn't start at the cost that the last one reached"),
    (Step { ..next, price: 2 }, "a step's price is below the last one's"),
    (Step { ..next, to: 3 }, "a step goes past the fastest finish"),
    (Step { ..next, to: 5 }, "a step goes further than its price does"),
  )

  sim.allow_panics(1)
  expect running.isolated(() => draft.check_next(faulty, [6])) fails running.StopReport { .. }
  expect runtime.last_stop()?.message == message
}
