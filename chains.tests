import ./tests/helpers/samples { sample }

// Tasks 1 and 2 run side by side. Task 1 is the longer at normal speed, and task 2 at full speed.
test "the longest chain at full speed needn't be the longest at normal speed" {
  tasks = [(2, 2, 0), (9, 1, 10), (5, 4, 7), (3, 0, 1)]
  given = sample(tasks, [(3, 1), (3, 2), (1, 0), (2, 0)])
  expect longest_chain(Project(given.tasks, given.dependencies))
    == Chain { tasks: [3, 2, 0], dependencies: [1, 3], length: 6 }
}

test "an empty project has an empty chain" {
  expect longest_chain(Project([], [])) == Chain { tasks: [], length: 0 }
}
