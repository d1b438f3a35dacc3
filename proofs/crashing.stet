// Why a deadline has only one cost, whichever step it's read from.

part of crashing

proof fn steps_are_in_order(steps: [Step], from: Int, to: Int) {
  require lead_down(steps, from, to)
  claim every later in 0..steps.size {
    steps[later].from <= from and every at in 0..later { steps[later].from <= steps[at].to }
  }
}
