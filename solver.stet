// Takes a project from its normal finish to its fastest, by buying the cheapest cut across its
// longest chains again and again. This is the method of Fulkerson and Kelley.

import ./network { Arc, Network, sink, source, unlimited }
import ./plans { Plan }
import ./project { Project }

pub type Solver { network: Network }

fn start_node(task: Int) -> Int { 2 + 2 * task }
fn end_node(task: Int) -> Int { 3 + 2 * task }

pub fn Solver.new(project: Project, normal: Plan) -> Solver {
  var times: List<Int> = [0, normal.finish]
  for task, start in normal.starts { times.extend([start, start + normal.durations[task]]) }
  Solver { network: Network(times, arcs_of(project)) }
}

// A task has two arcs side by side: its normal duration, which can be bought down, and its
// shortest, which can't.
fn arcs_of(project: Project) -> List<Arc> {
  var arcs = List<Arc>()
  for at, task in project.tasks {
    (from, to) = (start_node(at), end_node(at))
    arcs.push(Arc { from, to, length: task.normal, capacity: task.price })
    arcs.push(Arc { from, to, length: task.shortest, capacity: unlimited })
  }

  var is_first = List.filled(project.tasks.size, true), is_last = copy is_first
  for dependency in project.dependencies {
    arcs.push(in_order(end_node(dependency.first), start_node(dependency.then)))
    is_last[dependency.first] = false
    is_first[dependency.then] = false
  }

  for task in 0..project.tasks.size {
    if is_first[task] { arcs.push(in_order(source, start_node(task))) }
    if is_last[task] { arcs.push(in_order(end_node(task), sink)) }
  }

  arcs
}

fn in_order(from: Int, to: Int) -> Arc { Arc { from, to, length: 0, capacity: unlimited } }

pub fn Solver.finish(self) -> Int { @network.times[sink] }

// Buys all the time that's on offer at the lowest price for a unit, and returns that price. The
// project mustn't be at its fastest finish yet.
pub fn Solver.buy_cheapest_time(edit self) -> Int {
  @network.fill_cheapest_cut()
  _ = @network.shorten()
  Int(@network.total_flow)
}
