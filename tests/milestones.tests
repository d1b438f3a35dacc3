// Worked examples of phases that are joined by a task that takes no time.

import crashing { Dependency }
import ./helpers/generators { in_a_row, phase }
import ./helpers/samples { Sample, curve_of }

test "a milestone changes no cost" {
  phases = [phase(3, 10), phase(3, 11), phase(3, 12)]
  var dependencies = List<Dependency>()
  for then in 3..9 {
    for place in 0..3 {
      dependencies.push(Dependency { first: 3 * (then / 3 - 1) + place, then })
    }
  }

  task_by_task = curve_of(Sample { tasks: phases.flat_map(members => members), dependencies })
  curve = curve_of(in_a_row(phases))
  expect curve.steps == task_by_task.steps
  expect curve.steps.map(step => (step.from, step.to)) == List.filled_by(9, at => (9 - at, 8 - at))
  expect curve.steps.map(step => step.price) == [10, 11, 12, 20, 22, 24, 30, 33, 36]
  expect curve.cost_for_deadline(4) == 75
}
