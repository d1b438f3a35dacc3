import ./model { sample }

// Task 1 waits for task 0, and task 2 runs beside them.
fn three_tasks() -> Project {
  given = sample([(4, 2, 1), (3, 1, 1), (5, 2, 1)], [(0, 1)])
  Project(given.tasks, given.dependencies)
}

test "a plan is refused for any one fault" {
  plan = Plan { durations: [2, 3, 5], starts: [0, 2, 0], finish: 6, cost: 2 }
  expect is_feasible(three_tasks(), plan)
  faulty = each(
    Plan { ..plan, durations: [1, 3, 5] },
    Plan { ..plan, durations: [2, 4, 5] },
    Plan { ..plan, durations: [2, 3] },
    Plan { ..plan, starts: [0, 1, 0] },
    Plan { ..plan, starts: [0, 2, -1] },
    Plan { ..plan, starts: [0, 2, 2] },
    Plan { ..plan, finish: -1 },
  )

  expect not is_feasible(three_tasks(), faulty)
}

test "a chain has to follow the dependencies, and state its own length" {
  expect is_full_speed_chain(three_tasks(), Chain { tasks: [0, 1], length: 3 })
  faulty = each(
    Chain { tasks: [0, 1], length: 4 },
    Chain { tasks: [1, 0], length: 3 },
    Chain { tasks: [0, 2], length: 4 },
    Chain { tasks: [3], length: 0 },
  )

  expect not is_full_speed_chain(three_tasks(), faulty)
}
