// Worked examples of projects that are refused, and of the words that say why.

import crashing { InvalidProject }
import ./helpers/samples { curve_of, sample }

test "an invalid project has no curve" {
  expect curve_of(sample([(1, 1, 1)], [(0, 0)])) fails :cycle([0])
}

test "a refusal says what's wrong, and where" {
  expect "{InvalidProject.negative_price(4)}" == "task 4 has a negative price"
  expect "{InvalidProject.cycle([1, 2])}" == "tasks [1, 2] wait for each other in a cycle"
}

test "a refusal says which total is too large" {
  expect "{InvalidProject.durations_and_lags_too_large}"
    == "the normal durations and the lags, without their signs, add up to more than an Int holds"
  expect "{InvalidProject.date_durations_and_lags_too_large}"
    == "the latest date, the normal durations and the lags, without their signs, "
      + "add up to more than an Int holds"
}
