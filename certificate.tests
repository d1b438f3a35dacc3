import ./tests/helpers/samples { ff, linked, sample, ss }

// Task 1 waits for task 0, which is the cheaper to hurry. Task 2 runs beside them, with time to
// spare. The date is task 1's.
fn three_tasks(date: Int = 0) -> Project {
  given = sample([(4, 1, 2), (3, 1, 5), (5, 2, 1)], [(0, 1)]).with_dates([0, date, 0])
  Project(given.tasks, given.dependencies)
}

fn honest() -> Certificate {
  Certificate {
    durations: [3, 3, 5],
    starts: [0, 3, 0],
    finish: 6,
    task_flows: [weight_of(2), weight_of(2), 0],
    dependency_flows: [weight_of(2)],
  }
}

test "an honest certificate gives the step's cost and price, and the time that it buys" {
  step = Step { from: 6, to: 5, cost: 2, price: 2 }
  expect honest().cut_to(three_tasks(), 5) == Cut { step, time_bought: 1, time_per_unit: 1 }
}

test "a certificate is refused for any one fault" {
  (low, high) = (weight_of(2), weight_of(5))
  faulty = each(
    // The dearer task was hurried, which no flow can excuse.
    Certificate { ..honest(), durations: [4, 2, 5], starts: [0, 4, 0] },
    // The price is too high for the task that's half hurried.
    Certificate { ..honest(), task_flows: [high, high, 0], dependency_flows: [high] },
    // A chain that isn't the longest is charged.
    Certificate { ..honest(), task_flows: [low, low, 1] },
    Certificate { ..honest(), starts: [0, 4, 0], finish: 7 },
    // Flow appears from nowhere, vanishes or runs backward.
    Certificate { ..honest(), task_flows: [low, high, 0] },
    Certificate { ..honest(), task_flows: [low, 0, 0] },
    Certificate { ..honest(), dependency_flows: [-1] },
    // A duration is beyond its task's limits.
    Certificate { ..honest(), durations: [0, 3, 5], starts: [0, 0, 0], finish: 3 },
    // A list is the wrong size.
    Certificate { ..honest(), starts: [] },
    Certificate { ..honest(), dependency_flows: [] },
  )

  expect faulty.cut_to(three_tasks(), faulty.finish - 1) is none
}

// Task 1 ends 1 after task 0 does, and task 2 starts with it. So the longest chain crosses task 1
// backward.
fn overlapping_tasks() -> Project {
  given = linked([(9, 5, 2), (4, 1, 0), (6, 6, 0)], [(0, ff, 1, 1), (1, ss, 0, 2)])
  Project(given.tasks, given.dependencies)
}

test "flow can cross a task backward, but only at its normal duration and with no slack" {
  flow = weight_of(2)
  backward = Certificate {
    durations: [9, 4, 6],
    starts: [0, 6, 6],
    finish: 12,
    task_flows: [flow, -flow, flow],
    dependency_flows: [flow, flow],
  }

  expect backward.cut_to(overlapping_tasks(), 11)?.step
    == Step { from: 12, to: 11, cost: 0, price: 2 }

  faulty = each(
    Certificate { ..backward, durations: [9, 3, 6], starts: [0, 7, 7], finish: 13 },
    Certificate { ..backward, starts: [0, 5, 5], finish: 11 },   // The lag is left out.
    Certificate { ..backward, starts: [0, 6, 10], finish: 16 },  // The wrong point is left by.
    Certificate { ..backward, task_flows: [flow, each(0, flow), flow] },
  )

  expect faulty.cut_to(overlapping_tasks(), faulty.finish - 1) is none
}

test "flow can come from the start to a task that begins at its date, and to no other" {
  flow = weight_of(5)
  waiting = Certificate {
    durations: [4, 3, 5],
    starts: [0, 6, 0],
    finish: 9,
    task_flows: [0, flow, 0],
    dependency_flows: [0],
  }

  expect waiting.cut_to(three_tasks(date: 6), 8)?.step == Step { from: 9, to: 8, cost: 0, price: 5 }
  expect waiting.cut_to(three_tasks(date: each(-6, 0, 5, 7)), 8) is none
}

test "a step has to lead to a sooner finish, and not to one before the start" {
  expect honest().cut_to(three_tasks(), each(7, 6, -1, Int.min_value())) is none
}

test "numbers that are too large to add up are refused too" {
  (most, huge) = (Int.max_value(), i128.max_value())
  faulty = each(
    Certificate { ..honest(), starts: [most, 3, 0] },
    Certificate {
      durations: [1, 1, 2],
      starts: [0, 1, 0],
      finish: 2,
      task_flows: [huge, huge, huge],
      dependency_flows: [huge],
    },
    Certificate {
      durations: [1, 1, 5],
      starts: [0, 1, 0],
      finish: 2,
      task_flows: [huge, huge, 0],
      dependency_flows: [huge],
    },
  )

  expect faulty.cut_to(three_tasks(), 1) is none
}

test "a flow that falls short of a price can't be rounded up to it" {
  flow = money_weight * 2 - 1
  certificate = Certificate {
    durations: [4, 3, 5],
    starts: [0, 4, 0],
    finish: 7,
    task_flows: [flow, flow, 0],
    dependency_flows: [flow],
  }

  expect certificate.cut_to(three_tasks(), 6) is none
}
