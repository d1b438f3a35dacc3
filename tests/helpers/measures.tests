// Measures work and memory, in ways that don't depend on the machine.

import crashing { Curve }
import runtime
import tasks as running
import ./samples { Sample, curve_of }

// Counts the runtime's steps, which are the same on every machine.
pub fn work_in<E>(call: fn() fails E) -> Int {
  before = runtime.read(:test_steps) else panic("steps aren't counted")
  call()
  (runtime.read(:test_steps) else panic("steps aren't counted")) - before
}

// A project's curve, and the bytes that it holds.
pub fn weighed_curve(given: Sample) -> (Curve, Int) {
  running.isolated(limits: running.Limits { memory: 1 << 30 }, () => {
    before = runtime.read(:memory_left) else panic("memory isn't counted")
    curve = curve_of(given)
    (curve, before - (runtime.read(:memory_left) else panic("memory isn't counted")))
  })
}
