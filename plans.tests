import ./tests/helpers/samples { sample }

// Task 3 comes first, then 1 and 2 side by side, and then 0. Task 1 is the longer of the two at
// normal speed, and the shorter at full speed.
fn diamond() -> Project {
  tasks = [(2, 2, 0), (9, 1, 10), (5, 4, 7), (3, 0, 1)]
  given = sample(tasks, [(3, 1), (3, 2), (1, 0), (2, 0)])
  Project(given.tasks, given.dependencies)
}

test "a task starts when the last of those that it waits for has ended" {
  expect at_normal_speed(diamond())
    == Plan { durations: [2, 9, 5, 3], starts: [12, 3, 3, 0], finish: 14, cost: 0 }
}

test "each unit that's saved costs its task's price" {
  expect with_durations(diamond(), [2, 3, 4, 1])
    == Plan { durations: [2, 3, 4, 1], starts: [5, 1, 1, 0], finish: 7, cost: 60 + 7 + 2 }
}

test "an empty project takes no time" {
  expect at_normal_speed(Project([], [])) == Plan { durations: [], starts: [], finish: 0, cost: 0 }
}

test "durations only have their own finish and cost, and only within their limits" {
  expect has_finish_and_cost(diamond(), [2, 3, 4, 1], 7, 69)
  (finish, cost) = each((6, 69), (8, 69), (7, 68), (7, 70))
  expect not has_finish_and_cost(diamond(), [2, 3, 4, 1], finish, cost)
  expect not has_finish_and_cost(diamond(), [1, 3, 4, 1], 6, 69)
}
