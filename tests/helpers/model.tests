// A slow, plain model of the spec, which tries every choice of durations. It calls none of the
// package's code.

import crashing { Chain, Dependency, InvalidProject }
import ./samples { Sample }

// What comes of one choice of durations.
pub data Outcome { finish: Int, cost: Int, time_bought: Int }

pub fn leaves_by_finish(link: Dependency) -> Bool {
  link.kind is :finish_to_start | :finish_to_finish
}

pub fn enters_by_finish(link: Dependency) -> Bool {
  link.kind is :finish_to_finish | :start_to_finish
}

// Every task starts at 0, and is put off for as long as that breaks its date or a dependency.
pub fn starts_of(given: Sample, durations: [Int]) -> List<Int> {
  var starts = List.filled(given.tasks.size, 0), is_settled = false
  while not is_settled {
    is_settled = true
    for at, task in given.tasks {
      if starts[at] < task.not_before { starts[at] = task.not_before }
    }

    for link in given.dependencies {
      from = starts[link.first] + if leaves_by_finish(link) { durations[link.first] } else { 0 }
      to = starts[link.then] + if enters_by_finish(link) { durations[link.then] } else { 0 }
      if to < from + link.lag {
        starts[link.then] += from + link.lag - to
        is_settled = false
      }
    }
  }

  starts
}

pub fn outcome_of(given: Sample, durations: [Int]) -> Outcome {
  starts = starts_of(given, durations)
  ends = List.filled_by(starts.size, at => starts[at] + durations[at])
  var cost = 0, time_bought = 0
  for at, task in given.tasks {
    cost += task.price * (task.normal - durations[at])
    time_bought += task.normal - durations[at]
  }

  Outcome { finish: ends.max() else 0, cost, time_bought }
}

pub fn all_outcomes(given: Sample) -> List<Outcome> {
  var durations = given.tasks.map(task => task.shortest), outcomes = List<Outcome>()
  loop {
    outcomes.push(outcome_of(given, durations))

    // The durations count upward like the digits of a number.
    var at = 0
    while at < given.tasks.size and durations[at] == given.tasks[at].normal {
      durations[at] = given.tasks[at].shortest
      at += 1
    }

    if at == given.tasks.size { return outcomes }
    durations[at] += 1
  }
}

pub fn best_by(outcomes: [Outcome], deadline: Int) -> Outcome? {
  outcomes.filter(outcome => outcome.finish <= deadline).min_by(o => (o.cost, o.time_bought))
}

// The chain of these tasks and dependencies, or none if they aren't joined.
pub fn chain_of(given: Sample, tasks: [Int], dependencies: [Int]) -> Chain? {
  if dependencies.size != max(tasks.size - 1, 0) { return none }
  for place, at in dependencies {
    link = given.dependencies[at]
    if (link.first, link.then) != (tasks[place], tasks[place + 1]) { return none }
  }

  not_before = if tasks.is_empty() { 0 } else { max(given.tasks[tasks[0]].not_before, 0) }
  var length = not_before + dependencies.sum(at => given.dependencies[at].lag)
  var backward_tasks = List<Int>()
  for place, task in tasks {
    is_in_by_finish = place > 0 and enters_by_finish(given.dependencies[dependencies[place - 1]])
    is_out_by_finish =
      place == tasks.size - 1 or leaves_by_finish(given.dependencies[dependencies[place]])
    if is_out_by_finish and not is_in_by_finish { length += given.tasks[task].shortest }
    if is_in_by_finish and not is_out_by_finish {
      length -= given.tasks[task].normal
      backward_tasks.push(task)
    }
  }

  Chain { tasks, dependencies, backward_tasks, not_before, length }
}

// Every reason that a project could truly be refused for.
pub fn faults_of(given: Sample) -> List<InvalidProject> {
  var faults = List<InvalidProject>(), duration = i128(0), cost = i128(0)
  for at, task in given.tasks {
    if min(task.normal, task.shortest) < 0 { faults.push(:negative_duration(at)) }
    if task.shortest > task.normal { faults.push(:shortest_above_normal(at)) }
    if task.price < 0 { faults.push(:negative_price(at)) }

    // A total only means something as long as the tasks make sense.
    if faults.is_empty() {
      duration += task.normal
      cost += i128(task.price) * (task.normal - task.shortest)
      if duration > Int.max_value() { faults.push(:total_duration_too_large) }
      if cost > Int.max_value() { faults.push(:total_cost_too_large) }
    }
  }

  var time = given.tasks.sum(task => i128(task.normal).abs())
  for at, link in given.dependencies {
    time += i128(link.lag).abs()
    if min(link.first, link.then) < 0 or max(link.first, link.then) >= given.tasks.size {
      faults.push(:unknown_task_in_dependency(at))
    }
  }

  latest_date = given.tasks.map(task => task.not_before).filter(date => date > 0).max() else 0
  if time > Int.max_value() {
    faults.push(:durations_and_lags_too_large)
  } else if latest_date + time > Int.max_value() {
    faults.push(:date_durations_and_lags_too_large)
  }

  for task in 0..given.tasks.size { find_cycles(given, [task], edit faults) }
  faults
}

// Follows each way on from a list of tasks that each wait for the next.
fn find_cycles(given: Sample, waiting: [Int], edit faults: List<InvalidProject>) {
  for earlier in 0..given.tasks.size {
    last = waiting[waiting.size - 1]
    if not given.dependencies.any(link => link.first == earlier and link.then == last) { continue }

    if earlier == waiting[0] { faults.push(:cycle(waiting)) }
    if not waiting.has(earlier) { find_cycles(given, waiting + [earlier], edit faults) }
  }
}
