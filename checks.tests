import ./model { sample }

// Task 1 waits for task 0, and task 2 runs beside them.
fn three_tasks() -> Project {
  given = sample([(4, 2, 1), (3, 1, 1), (5, 2, 1)], [(0, 1)])
  Project(given.tasks, given.dependencies)
}

test "each task needs a duration that's within its limits" {
  expect are_within_limits(three_tasks(), [2, 3, 5])
  faulty: List<List<Int>> = [[1, 3, 5], [2, 4, 5], [2, 3]]
  expect not faulty.any(durations => are_within_limits(three_tasks(), durations))
}

test "a chain has to follow the dependencies, and state its own length" {
  expect is_full_speed_chain(three_tasks(), Chain { tasks: [0, 1], length: 3 })
  faulty = each(
    Chain { tasks: [0, 1], length: 4 },
    Chain { tasks: [1, 0], length: 3 },
    Chain { tasks: [0, 2], length: 4 },
    Chain { tasks: [3], length: 0 },
  )

  expect not is_full_speed_chain(three_tasks(), faulty)
}
