// Worked examples of phases that are joined by a task that takes no time.

import crashing { Dependency, Plan }
import ./helpers/answers { refusal_of, steps_of }
import ./helpers/generators { in_a_row, phase }
import ./helpers/samples { Sample, curve_of, sample }

test "a milestone changes no cost" {
  phases = [phase(3, 10), phase(3, 11), phase(3, 12)]
  var dependencies = List<Dependency>()
  for then in 3..9 {
    for place in 0..3 {
      dependencies.push(Dependency { first: 3 * (then / 3 - 1) + place, then })
    }
  }

  task_by_task = curve_of(Sample { tasks: phases.flat_map(members => members), dependencies })
  curve = curve_of(in_a_row(phases))
  expect curve.steps == task_by_task.steps
  expect curve.steps.map(step => (step.from, step.to)) == List.filled_by(9, at => (9 - at, 8 - at))
  expect curve.steps.map(step => step.price) == [10, 11, 12, 20, 22, 24, 30, 33, 36]
  expect curve.cost_for_deadline(4) == 75
}

test "a milestone with a date" {
  tasks = [(4, 2, 100), (5, 3, 150), (0, 0, 0), (3, 2, 80), (3, 1, 120)]
  curve = curve_of(sample(tasks, [(0, 2), (1, 2), (2, 3), (2, 4)]).with_dates([0, 0, 4, 0, 0]))
  expect steps_of(curve) == [(8, 7, 0, 150), (7, 6, 150, 200)]
  expect curve.plan_for_deadline(6)
    == Plan { durations: [4, 4, 0, 2, 2], starts: [0, 0, 4, 4, 4], finish: 6, cost: 350 }
  expect "{refusal_of(curve, 5)}"
    == "can't finish by 5: task 2 can't start before 4, "
      + "and then tasks [2, 3] take 2 even at full speed"
}
