// Takes a project from its normal finish to its fastest, by buying the cheapest cut across its
// longest chains again and again. This is the method of Fulkerson and Kelley.

import ./certificate { Certificate }
import ./history { Move, Recorder }
import ./network { Arc, Network, are_valid, sink, source, unlimited }
import ./plans { Plan }
import ./project { Dependency, Point, Project, max_tasks }
import ./rules { is_feasible }
import ./weights { weight_of }

pub type Solver { pub readonly project: read Project, network: Network }
  claim @network.times.size == 2 + 2 * @project.tasks.size
  claim @network.arc_count() >= 2 * @project.tasks.size + @project.dependencies.size

type TaskNumber = Int where 0 <= it < max_tasks

fn start_node(task: TaskNumber) -> Int { 2 + 2 * task }
fn end_node(task: TaskNumber) -> Int { 3 + 2 * task }

fn node_at(task: TaskNumber, point: Point) -> Int {
  match point {
    :start => start_node(task)
    :finish => end_node(task)
  }
}

pub fn Solver.new(project: Project, normal: Plan) -> Solver {
  proved require is_feasible(project, normal)
  claim result.finish() == normal.finish

  var times: List<Int> = [0, normal.finish]
  for task, start in normal.starts { times.extend([start, start + normal.durations[task]]) }

  Solver { project, network: Network(times, arcs_of(project)) }
}

// A task has two arcs side by side: its normal duration, which can be bought down, and its
// shortest, which can't. The tasks' arcs come first and then the dependencies', which is how
// `certificate` finds them.
//
// A task's nodes may be further apart than its normal duration, and then it ends before its second
// node. That would break a dependency on its finish, so a task that has one gets a rigid arc.
fn arcs_of(project: Project) -> List<Arc> {
  spec count = project.tasks.size
  claim are_valid(result, 2 + 2 * count) and result.size >= 2 * count + project.dependencies.size

  var is_held = List.filled(project.tasks.size, false)
  for link in project.dependencies {
    if link.kind.to is :finish { is_held[link.then] = true }
  }

  var arcs = List<Arc>()
  for at, task in project.tasks {
    (from, to) = (start_node(at), end_node(at))
    capacity = weight_of(task.price)
    arcs.push(Arc { from, to, length: task.normal, capacity, is_rigid: is_held[at] })
    arcs.push(Arc { from, to, length: task.shortest, capacity: unlimited })
  }

  // A task's arc from the source is as long as the wait for its date. With no wait, it needs none
  // if a dependency already keeps it from starting before 0. Nor does it need one to the sink if
  // something has to come after its end. A negative lag does neither.
  var is_first = List.filled(project.tasks.size, true), is_last = copy is_first
  for at, dependency in project.dependencies {
    invariant are_valid(arcs, 2 + 2 * count) and arcs.size == 2 * count + at

    Dependency { first, then, kind, lag } = dependency
    arcs.push(unlimited_arc(node_at(first, kind.from), node_at(then, kind.to), lag))
    if lag >= 0 and kind.from is :finish { is_last[first] = false }
    if lag >= 0 and kind.to is :start { is_first[then] = false }
  }

  for task in 0..project.tasks.size {
    wait = project.tasks[task].ready_time()
    if is_first[task] or wait > 0 { arcs.push(unlimited_arc(source, start_node(task), wait)) }
    if is_last[task] { arcs.push(unlimited_arc(end_node(task), sink)) }
  }

  arcs
}

fn unlimited_arc(from: Int, to: Int, lag: Int = 0) -> Arc {
  Arc { from, to, length: lag, capacity: unlimited }
}

pub fn Solver.finish(self) -> Int { @network.times[sink] }

pub fn Solver.durations(self) -> List<Int> {
  List.filled_by(@project.tasks.size, task => min(@span(task), @project.tasks[task].normal))
}

// Buys all the time that's on offer at the lowest weight for a unit, and returns the evidence that
// it was the lowest. The project mustn't be at its fastest finish yet.
pub fn Solver.buy_cheapest_time(edit self, edit recorder: Recorder) -> Certificate {
  proved require recorder.task_count() == @project.tasks.size and recorder.has_reached(@finish())
  claim recorder.task_count() == @project.tasks.size and recorder.has_reached(@finish())

  @network.fill_cheapest_cut()
  certificate = @certificate()
  moved = @network.shorten()
  @record_moves(certificate.finish, moved, edit recorder)
  recorder.reach(@finish())
  certificate
}

fn Solver.certificate(self) -> Certificate {
  count = @project.tasks.size
  Certificate {
    durations: @durations(),
    starts: List.filled_by(count, task => @network.times[start_node(task)]),
    finish: @finish(),
    task_flows: List.filled_by(
      count,
      task => @network.flow(2 * task).checked_add(@network.flow(2 * task + 1))
        else panic("a task has more flow than the whole network"),
    ),
    dependency_flows: List.filled_by(
      @project.dependencies.size,
      at => @network.flow(2 * count + at),
    ),
  }
}

// The time between a task's two nodes, which is more than its normal duration if it has some to
// spare.
fn Solver.span(self, task: Int) -> Int {
  proved require 0 <= task < @project.tasks.size

  @network.times[end_node(task)] - @network.times[start_node(task)]
}

// A task's nodes move together until one of them stops. If its start stops first, it's hurried
// until its end stops too. If its end stops first, it's relaxed until it's back to normal or its
// start stops.
fn Solver.record_moves(self, old_finish: Int, moved: [Int], edit recorder: Recorder) {
  proved require moved.size == @network.times.size and old_finish == @finish() + moved[sink]
  proved require every node, time in @network.times {
    0 <= moved[node] <= moved[sink] and time + moved[node] <= Int.max_value()
  }

  proved require recorder.task_count() == @project.tasks.size and recorder.has_reached(old_finish)
  claim recorder.task_count() == @project.tasks.size and recorder.has_reached(@finish())

  for task in 0..@project.tasks.size {
    invariant every each in 0..@project.tasks.size {
      recorder.has_task_reached(each, if each < task { @finish() } else { old_finish })
    }

    (start_moved, end_moved) = (moved[start_node(task)], moved[end_node(task)])
    if start_moved == end_moved { continue }

    normal = @project.tasks[task].normal
    old_span = @span(task) + (end_moved - start_moved)
    change = min(@span(task), normal) - min(old_span, normal)
    end_stopped = old_finish - end_moved
    if change < 0 {
      recorder.add(task, Move { direction: :hurry, from: end_stopped - change, to: end_stopped })
    } else if change > 0 {
      recorder.add(task, Move { direction: :relax, from: end_stopped, to: end_stopped - change })
    }
  }
}
