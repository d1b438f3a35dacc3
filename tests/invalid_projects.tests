// Worked examples of projects that are refused, and of the words that say why.

import crashing { Chain, InvalidProject }
import ./helpers/answers { refusal_of, steps_of, why_refused }
import ./helpers/samples { curve_of, sample }

test "an invalid project has no curve" {
  expect curve_of(sample([(1, 1, 1)], [(0, 0)])) fails :cycle([0])
}

test "a refusal says what's wrong, and where" {
  expect "{InvalidProject.negative_price(4)}" == "task 4 has a negative price"
  expect "{InvalidProject.cycle([1, 2])}" == "tasks [1, 2] wait for each other in a cycle"
}

test "a refusal says which total is too large" {
  expect "{InvalidProject.durations_and_lags_too_large}"
    == "the normal durations and the lags, without their signs, add up to more than an Int holds"
  expect "{InvalidProject.date_durations_and_lags_too_large}"
    == "the latest date, the normal durations and the lags, without their signs, "
      + "add up to more than an Int holds"
}

test "a task that mustn't be hurried needs equal durations, and not a huge price" {
  most = Int.max_value()
  expect why_refused(sample([(10, 5, 1), (3, 1, most)]))
    == "hurrying every task in full costs more than an Int holds"

  curve = curve_of(sample([(10, 5, 1), (7, 7, most)]))
  expect steps_of(curve) == [(10, 7, 0, 1)]
  expect refusal_of(curve, 6).chain == Chain { tasks: [1], length: 7 }
}

test "a refusal says which durations or which dependency make no sense" {
  ordinary = (5, 3, 10)
  expect why_refused(sample([ordinary, (5, -1, 10)])) == "task 1 has a negative duration"
  expect why_refused(sample([ordinary, (5, 6, 10)]))
    == "task 1's shortest duration is above its normal one"
  expect why_refused(sample([ordinary; 2], [(0, 1), (1, 2)]))
    == "dependency 1 names a task that doesn't exist"
  expect why_refused(sample([(Int.max_value(), Int.max_value(), 0), (1, 1, 0)]))
    == "the normal durations add up to more than an Int holds"
}
