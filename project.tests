import ./tests/helpers/samples { dependencies_of }

const ordinary = Task { normal: 5, shortest: 3, price: 10 }

test "tasks can be listed in any order, and a dependency can be repeated" {
  dependencies = dependencies_of([(2, 0), (1, 2), (2, 0)])
  expect Project([ordinary; 3], dependencies).order == [1, 2, 0]
}

test "a project may be empty, and a task may be instant, fixed or free to hurry" {
  expect Project([], []) succeeds
  expect Project([Task { normal: 0, shortest: 0, price: 0 }], []) succeeds
}

test "a task with senseless numbers is named" {
  expect Project([ordinary, Task { ..ordinary, shortest: -1 }], []) fails :negative_duration(1)
  expect Project([ordinary, Task { ..ordinary, normal: -1 }], []) fails :negative_duration(1)
  expect Project([ordinary, Task { ..ordinary, shortest: 6 }], []) fails :shortest_above_normal(1)
  expect Project([ordinary, Task { ..ordinary, price: -1 }], []) fails :negative_price(1)
}

test "a dependency on a task that doesn't exist is named" {
  (first, then) = each((-1, 0), (0, -1), (2, 0), (0, 2))
  dependencies = dependencies_of([(0, 1), (first, then)])
  expect Project([ordinary; 2], dependencies) fails :unknown_task_in_dependency(1)
}

test "a cycle is reported without the tasks that only wait for it" {
  dependencies = dependencies_of([(1, 0), (2, 1), (3, 2), (1, 3)])
  expect Project([ordinary; 4], dependencies) fails :cycle([1, 2, 3])
  expect Project([ordinary], [Dependency { first: 0, then: 0 }]) fails :cycle([0])
}

test "a cycle is refused even if its lags leave room for it" {
  dependencies = [Dependency { first: 0, then: 1 }, Dependency { first: 1, then: 0, lag: -99 }]
  expect Project([ordinary; 2], dependencies) fails :cycle([0, 1])
}

test "totals are accepted up to the largest Int, and no further" {
  long = Task { normal: Int.max_value(), shortest: 0, price: 1 }
  dear = Task { normal: 1, shortest: 0, price: Int.max_value() }
  expect Project([long], []) succeeds
  expect Project([dear], []) succeeds
  expect Project([long, ordinary], []) fails :total_duration_too_large
  expect Project([dear, ordinary], []) fails :total_cost_too_large
  expect Project([Task { ..dear, normal: 2 }], []) fails :total_cost_too_large
}

test "lags count toward the total time whatever their signs, and so do those side by side" {
  (room, sign) = (Int.max_value() - 10, each(1, -1))
  link = Dependency { first: 0, then: 1, lag: sign * room }
  expect Project([ordinary; 2], [link]) succeeds
  expect Project([ordinary; 2], [
    link,
    Dependency { ..link, lag: each(1, -1) },
  ]) fails :durations_and_lags_too_large
}

test "the latest date counts toward the total time, along with lags of either sign" {
  links = [Dependency { first: 0, then: 1, lag: each(7, -7) }]
  late = Task { ..ordinary, not_before: Int.max_value() - 17 }
  expect Project([late, late], links) succeeds

  later = Task { ..late, not_before: late.not_before + 1 }
  expect Project([ordinary, later], links) fails :date_durations_and_lags_too_large
}

test "a date is neither blamed for durations and lags that are too large, nor makes room for them" {
  dated = Task { ..ordinary, not_before: each(Int.min_value(), 1, Int.max_value()) }
  long = Task { ..dated, normal: Int.max_value(), price: 0 }
  link = Dependency { first: 0, then: 1, lag: Int.max_value() }
  expect Project([dated, long], []) fails :total_duration_too_large
  expect Project([dated, dated], [link]) fails :durations_and_lags_too_large
}

test "a cycle has to follow the dependencies all the way round" {
  dependencies = dependencies_of([(1, 0), (2, 1), (0, 2)])
  expect wait_in_a_cycle([1, 2, 0], dependencies)
  faulty: List<List<Int>> = [[], [0], [0, 1], [0, 2, 1]]
  expect not faulty.any(tasks => wait_in_a_cycle(tasks, dependencies))
}

test "each task needs a duration that's within its limits" {
  project = Project([ordinary; 2], [])
  expect project.allows([3, 5])
  faulty: List<List<Int>> = [[2, 5], [3, 6], [3], [3, 5, 4]]
  expect not faulty.any(durations => project.allows(durations))
}
