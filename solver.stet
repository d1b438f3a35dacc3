// Takes a project from its normal finish to its fastest, by buying the cheapest cut across its
// longest chains again and again. This is the method of Fulkerson and Kelley.

import ./certificate { Certificate }
import ./history { Move, Recorder }
import ./network { Arc, Network, are_valid, sink, source, unlimited }
import ./plans { Plan }
import ./project { Dependency, Point, Project, max_tasks }
import ./rules { is_feasible }
import ./weights { weight_of }

pub type Solver { pub readonly project: read Project, network: Network }
  claim @network.times.size == node_count(@project)
  claim @network.arc_count() >= 2 * @project.tasks.size + @project.dependencies.size

type TaskNumber = Int where 0 <= it < max_tasks

// The source and the sink are the first two nodes, and then each task has two.
spec fn node_count(project: Project) -> Int { 2 + 2 * project.tasks.size }

fn start_node(task: TaskNumber) -> Int { 2 + 2 * task }
fn end_node(task: TaskNumber) -> Int { 3 + 2 * task }

fn node_at(task: TaskNumber, point: Point) -> Int {
  match point {
    :start => start_node(task)
    :finish => end_node(task)
  }
}

pub fn Solver.new(project: Project, normal: Plan) -> Solver {
  proved require is_feasible(project, normal)
  claim result.finish() == normal.finish

  var times: List<Int> = [0, normal.finish]
  for task, start in normal.starts { times.extend([start, start + normal.durations[task]]) }

  Solver { project, network: Network(times, arcs_of(project)) }
}

// The arcs have to be added in this order, to be where the three functions below say.
fn arcs_of(project: Project) -> List<Arc> {
  claim are_valid(result, node_count(project))
  claim result.size >= 2 * project.tasks.size + project.dependencies.size

  roles = roles_of(project)
  var arcs = task_arcs(project, roles)
  add_dependency_arcs(project, edit arcs)
  add_source_and_sink_arcs(project, roles, edit arcs)
  arcs
}

// Where an arc is in that list.
fn normal_arc(task: TaskNumber) -> Int { 2 * task }
fn shortest_arc(task: TaskNumber) -> Int { 2 * task + 1 }
fn dependency_arc(project: Project, at: Size) -> Int { 2 * project.tasks.size + at }

// What a task's dependencies mean for its arcs.
data Role {
  is_held_by_finish: Bool = false,  // Some dependency's second point is the task's finish.
  is_first: Bool = true,            // No dependency keeps it from starting before 0.
  is_last: Bool = true,             // No dependency keeps it from ending after the project does.
}

fn roles_of(project: Project) -> List<Role> {
  claim result.size == project.tasks.size

  var roles = List.filled(project.tasks.size, Role {})
  for link in project.dependencies {
    if link.kind.to is :finish { roles[link.then].is_held_by_finish = true }

    // With a negative lag, the second point may come before the first.
    if link.lag < 0 { continue }
    if link.kind.to is :start { roles[link.then].is_first = false }
    if link.kind.from is :finish { roles[link.first].is_last = false }
  }

  roles
}

// A task has two arcs side by side: its normal duration, which can be bought down, and its
// shortest, which can't.
//
// A task's nodes may be further apart than its normal duration, and then it ends before its second
// node. That would break a dependency on its finish, so a task that has one gets a rigid arc.
fn task_arcs(project: Project, roles: [Role]) -> List<Arc> {
  proved require roles.size == project.tasks.size
  claim are_valid(result, node_count(project)) and result.size == 2 * project.tasks.size

  var arcs = List<Arc>()
  for at, task in project.tasks {
    (from, to) = (start_node(at), end_node(at))
    (capacity, is_rigid) = (weight_of(task.price), roles[at].is_held_by_finish)
    arcs.push(Arc { from, to, length: task.normal, capacity, is_rigid })
    arcs.push(unlimited_arc(from, to, task.shortest))
  }

  arcs
}

fn add_dependency_arcs(project: Project, edit arcs: List<Arc>) {
  proved require are_valid(arcs, node_count(project)) and arcs.size == 2 * project.tasks.size
  claim are_valid(arcs, node_count(project))
  claim arcs.size == old arcs.size + project.dependencies.size

  for at, dependency in project.dependencies {
    invariant are_valid(arcs, node_count(project)) and arcs.size == old arcs.size + at

    Dependency { first, then, kind, lag } = dependency
    arcs.push(unlimited_arc(node_at(first, kind.from), node_at(then, kind.to), lag))
  }
}

// These keep each task between its date and the project's finish. One is left out if the task's
// dependencies already do its job.
fn add_source_and_sink_arcs(project: Project, roles: [Role], edit arcs: List<Arc>) {
  proved require roles.size == project.tasks.size and are_valid(arcs, node_count(project))
  proved require arcs.size == 2 * project.tasks.size + project.dependencies.size
  claim are_valid(arcs, node_count(project)) and arcs.size >= old arcs.size

  for task, role in roles {
    wait = project.tasks[task].ready_time()
    if role.is_first or wait > 0 { arcs.push(unlimited_arc(source, start_node(task), wait)) }
    if role.is_last { arcs.push(unlimited_arc(end_node(task), sink, 0)) }
  }
}

// An arc that can't be shortened at any price.
fn unlimited_arc(from: Int, to: Int, length: Int) -> Arc {
  Arc { from, to, length, capacity: unlimited }
}

pub fn Solver.finish(self) -> Int { @network.times[sink] }

pub fn Solver.durations(self) -> List<Int> {
  List.filled_by(@project.tasks.size, task => min(@span(task), @project.tasks[task].normal))
}

// Buys all the time that's on offer at the lowest weight for a unit, and returns the evidence that
// it was the lowest. The project mustn't be at its fastest finish yet.
pub fn Solver.buy_cheapest_time(edit self, edit recorder: Recorder) -> Certificate {
  proved require recorder.task_count() == @project.tasks.size and recorder.has_reached(@finish())
  claim recorder.task_count() == @project.tasks.size and recorder.has_reached(@finish())

  @network.fill_cheapest_cut()
  certificate = @certificate()
  moved = @network.shorten()
  @record_moves(certificate.finish, moved, edit recorder)
  recorder.reach(@finish())
  certificate
}

fn Solver.certificate(self) -> Certificate {
  count = @project.tasks.size
  Certificate {
    durations: @durations(),
    starts: List.filled_by(count, task => @network.times[start_node(task)]),
    finish: @finish(),
    task_flows: List.filled_by(
      count,
      task => @network.flow(normal_arc(task)).checked_add(@network.flow(shortest_arc(task)))
        else panic("a task has more flow than the whole network"),
    ),
    dependency_flows: List.filled_by(
      @project.dependencies.size,
      at => @network.flow(dependency_arc(@project, at)),
    ),
  }
}

// The time between a task's two nodes, which is more than its normal duration if it has some to
// spare.
fn Solver.span(self, task: Int) -> Int {
  proved require 0 <= task < @project.tasks.size

  @network.times[end_node(task)] - @network.times[start_node(task)]
}

// A task's nodes move together until one of them stops. If its start stops first, it's hurried
// until its end stops too. If its end stops first, it's relaxed until it's back to normal or its
// start stops.
fn Solver.record_moves(self, old_finish: Int, moved: [Int], edit recorder: Recorder) {
  proved require moved.size == @network.times.size and old_finish == @finish() + moved[sink]
  proved require every node, time in @network.times {
    0 <= moved[node] <= moved[sink] and time + moved[node] <= Int.max_value()
  }

  proved require recorder.task_count() == @project.tasks.size and recorder.has_reached(old_finish)
  claim recorder.task_count() == @project.tasks.size and recorder.has_reached(@finish())

  for task in 0..@project.tasks.size {
    invariant every each in 0..@project.tasks.size {
      recorder.has_task_reached(each, if each < task { @finish() } else { old_finish })
    }

    (start_moved, end_moved) = (moved[start_node(task)], moved[end_node(task)])
    if start_moved == end_moved { continue }

    normal = @project.tasks[task].normal
    old_span = @span(task) + (end_moved - start_moved)
    change = min(@span(task), normal) - min(old_span, normal)
    end_stopped = old_finish - end_moved
    if change < 0 {
      recorder.add(task, Move { direction: :hurry, from: end_stopped - change, to: end_stopped })
    } else if change > 0 {
      recorder.add(task, Move { direction: :relax, from: end_stopped, to: end_stopped - change })
    }
  }
}
