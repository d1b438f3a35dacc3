// A flow network whose nodes are moments in time, such as the start of a task.
//
// An arc asks that its ends be at least `length` apart, and its capacity is the price of each unit
// by which they're closer than that. Flow only runs along arcs whose ends are no further apart than
// they ask, which are those on the longest chains. So a maximum flow equals the price of the
// cheapest cut across those chains.
//
// Each loop's `decreases` is made of values that the code keeps, and a `never` repeats any claim
// that it rests on. `stet add` doesn't run the prover, and would otherwise warn that the loop may
// not end.

part proofs/network

pub const source = 0
pub const sink = 1

// The capacity of an arc that can't be shortened at any price.
pub const unlimited = i128.max_value()

// The ends of a rigid arc can't be further apart than its length, at any price. So flow can also
// run backward along it, and then counts as negative.
pub data Arc { from: Int, to: Int, length: Int, capacity: i128, is_rigid: Bool = false }

// How much flow can run backward along a rigid arc. It's more than any cut that can be bought
// weighs, and it leaves room in an i128 for the arc's own capacity.
const backward_room: i128 = 1 << 126

// Each arc is stored as an edge that has room for more flow, and a twin in the other direction
// whose room is the flow so far. Using the twin takes that flow back. A rigid arc's twin has
// `backward_room` as well, since a second arc would use up edge numbers that a large project needs.
type Edge { to: u32, twin: u32, length: Int, room: i128 }

pub type Network {
  pub readonly times: List<Int>,
  pub readonly total_flow: i128,
  edges: List<Edge>,      // These are grouped by the node that they leave.
  first_edge: List<Int>,  // Where each node's group begins, and then where the last one ends.
  twin_of_arc: List<u32>,
  is_arc_rigid: List<Bool>,
}
  claim @edges.size <= 1 << 32 and @times.size <= 1 << 32
  claim @times.size >= 2 and @total_flow >= 0 and every time in @times { time >= 0 }
  claim are_paired(@edges, @times.size)
  claim are_grouped(@edges, @first_edge, @times.size)
  claim @is_arc_rigid.size == @twin_of_arc.size and every at in @twin_of_arc { at < @edges.size }

pub spec fn Network.arc_count(self) -> Int { @twin_of_arc.size }

// Whether each arc joins two of the nodes, and there are few enough for 32-bit edge numbers.
pub spec fn are_valid(arcs: [Arc], node_count: Int) -> Bool {
  2 <= node_count <= 1 << 32 and arcs.size <= 1 << 31 and every arc in arcs {
    0 <= arc.from < node_count
      and 0 <= arc.to < node_count
      and arc.from != arc.to
      and arc.length > Int.min_value()
      and 0 <= arc.capacity <= unlimited - spare_room(arc.is_rigid)
  }
}

const unreached = Int.max_value()

fn spare_room(is_rigid: Bool) -> i128 {
  if is_rigid { backward_room } else { 0 }
}

// The times have to keep the ends of every arc at least its length apart, and those of a rigid one
// exactly that.
pub fn Network.new(take times: List<Int>, arcs: [Arc]) -> Network {
  proved require are_valid(arcs, times.size) and every time in times { time >= 0 }
  claim result.times == old times and result.arc_count() == arcs.size

  first_edge = first_edges(times.size, arcs)
  var edges = List.filled(2 * arcs.size, Edge { to: 0, twin: 0, length: 0, room: 0 })
  var next_edge = copy first_edge, twin_of_arc = List<u32>()
  for at, arc in arcs {
    invariant edges.size == 2 * arcs.size
      and next_edge.size == first_edge.size
      and twin_of_arc.size == at
    invariant every twin in twin_of_arc { twin < edges.size }
    invariant every node in 0..times.size {
      next_edge[node] == first_edge[node] + ends_at(arcs[..at], node)
    }

    invariant are_filled_to(edges, first_edge, next_edge)

    proof has_room(arcs, at)
    spec old_edges = edges
    spec old_next_edge = next_edge
    (forward, backward) = (u32(next_edge[arc.from]), u32(next_edge[arc.to]))
    next_edge[arc.from] += 1
    next_edge[arc.to] += 1
    edges[forward] = Edge {
      to: u32(arc.to),
      twin: backward,
      length: arc.length,
      room: arc.capacity,
    }

    room = spare_room(arc.is_rigid)
    edges[backward] = Edge { to: u32(arc.from), twin: forward, length: -arc.length, room }
    twin_of_arc.push(backward)
    proof fills_two_more(old_edges, edges, first_edge, old_next_edge, next_edge, arc)
  }

  proof all_filled(edges, first_edge, next_edge)
  is_arc_rigid = arcs.map(arc => arc.is_rigid)
  Network { times, total_flow: 0, edges, first_edge, twin_of_arc, is_arc_rigid }
}

fn first_edges(node_count: Size, arcs: [Arc]) -> List<Int> {
  proved require are_valid(arcs, node_count)
  claim are_boundaries(result, node_count, 2 * arcs.size)
  claim every node in 0..node_count { result[node + 1] == result[node] + ends_at(arcs, node) }

  var first_edge = List.filled(node_count + 1, 0)
  for at, arc in arcs {
    invariant every node, count in first_edge { count == ends_at(arcs[..at], node - 1) }

    first_edge[arc.from + 1] += 1
    first_edge[arc.to + 1] += 1
  }

  for node in 0..node_count {
    invariant every each, count in first_edge {
      count == if each <= node { ends_before(arcs, each) } else { ends_at(arcs, each - 1) }
    }

    proof ends_add_up(arcs, node)
    first_edge[node + 1] += first_edge[node]
  }

  first_edge
}

// The flow along the arc at this position in the list that the network was made from.
pub fn Network.flow(self, arc: Int) -> i128 {
  proved require 0 <= arc < @arc_count()

  @edges[@twin_of_arc[arc]].room - spare_room(@is_arc_rigid[arc])
}

// How much closer an edge's ends can get before flow may run along it.
fn Network.slack(self, from: Int, edge: Edge) -> Int {
  proved require 0 <= from < @times.size and edge.to < @times.size

  gap = @times[edge.to] - @times[from]
  gap.checked_sub(edge.length) else panic("an arc's ends are out of order")
}

fn Network.is_tight(self, from: Int, edge: Edge) -> Bool {
  proved require 0 <= from < @times.size and edge.to < @times.size

  @times[edge.to] - @times[from] == edge.length
}

fn Network.is_open(self, from: Int, edge: Edge) -> Bool {
  proved require 0 <= from < @times.size and edge.to < @times.size

  edge.room > 0 and @is_tight(from, edge)
}

// Adds flow until the cheapest cut is full, by Dinic's algorithm. There has to be a cut that can be
// bought, so no longest chain may be made only of unlimited arcs.
pub fn Network.fill_cheapest_cut(edit self) {
  claim @times == old @times and @arc_count() == old @arc_count()

  while @levels() is some(levels) {
    decreases unlimited - @total_flow

    flow_before = @total_flow
    @fill_shortest_paths(levels)
    if @total_flow <= flow_before { never }
  }
}

// The number of open edges from each node to the sink, for those that are nearer than the source.
// It's none if the source can't reach the sink.
//
// The search starts at the sink because tasks start as early as they can. So open edges lead from
// the source to nearly every node, but only the longest chains lead on to the sink.
fn Network.levels(self) -> List<Int>? {
  claim if result is some(levels) {
    @lead_to_sink(levels, @first_edge) and levels[source] <= @times.size
  }

  var levels = List.filled(@times.size, unreached), queue: List<Int> = [sink]
  levels[sink] = 0

  // No node joins the queue twice.
  for done in 0..@times.size {
    invariant @lead_to_sink(levels, @first_edge) and is_queue_for(queue, levels)

    node = queue.get(done) else break
    for edge in @edges[@first_edge[node]..@first_edge[node + 1]] {
      if @is_tight(node, edge) and levels[edge.to] == unreached and @edges[edge.twin].room > 0 {
        levels[edge.to] = levels[node] + 1
        prove @descends(levels, edge.to, edge.twin)
        if edge.to == source { return levels }
        queue.push(edge.to)
      }
    }
  }

  none
}

// Adds flow until every path to the sink that descends one level at a time has a full edge.
fn Network.fill_shortest_paths(edit self, levels: [Int]) {
  proved require @lead_to_sink(levels, @first_edge) and levels[source] <= @times.size
  claim @total_flow > old @total_flow

  var next_edge = copy @first_edge, path = List<Int>()
  proof none_are_tried(@first_edge, @times.size)
  var level: Size = levels[source], untried: Size = @edges.size
  loop {
    invariant levels.size == @times.size and next_edge.size == @first_edge.size
    invariant every each in 0..@times.size {
      @first_edge[each] <= next_edge[each] <= @first_edge[each + 1]
    }

    invariant level == levels[source] - path.size
      and untried == untried_edges(@first_edge, next_edge)
    invariant is_descent(@edges, path, levels, next_edge)

    // There's no dead end before the first path is filled, so that one is always found.
    invariant @total_flow > old @total_flow
      or (@total_flow == old @total_flow and @lead_to_sink(levels, next_edge))
    decreases (unlimited - @total_flow, untried, level)

    node = if path.last() is some(at) { Int(@edges[at].to) } else { source }
    at = next_edge[node]
    if node == sink {
      flow_before = @total_flow
      path.truncate(@fill_path(path))
      if @total_flow <= flow_before { never }
      level = levels[source] - path.size
    } else if at == @first_edge[node + 1] {
      // This is a dead end, so the edge that led here is never tried again.
      last = path.pop() else return
      previous = @edges[@edges[last].twin].to
      proof passes_one_edge(@first_edge, next_edge, previous)
      next_edge[previous] = last + 1
      (level, untried) = (level + 1, untried - 1)
    } else if levels[@edges[at].to] == level - 1 and @is_open(node, @edges[at]) {
      path.push(at)
      level -= 1
    } else {
      proof passes_one_edge(@first_edge, next_edge, node)
      next_edge[node] += 1
      untried -= 1
    }
  }
}

// Sends all the flow that fits along a path of edges, and returns where its first full edge is.
fn Network.fill_path(edit self, path: [Int]) -> Int {
  proved require path.size > 0
    and every at in path { 0 <= at < @edges.size and @edges[at].room > 0 }
  proved require every later in 0..path.size {
    every step in 0..later { path[step] != path[later] }
  }

  claim 0 <= result < path.size
    and @total_flow > old @total_flow
    and have_same_ends(@edges, old @edges)
  claim every step in 0..result { @edges[path[step]].room > 0 }

  var narrowest = 0
  for step, at in path {
    invariant 0 <= narrowest < path.size and narrowest <= step
    invariant every each in 0..step {
      @edges[path[each]].room >= @edges[path[narrowest]].room + if each < narrowest { 1 } else { 0 }
    }

    if @edges[at].room < @edges[path[narrowest]].room { narrowest = step }
  }

  amount = @edges[path[narrowest]].room
  @total_flow = @total_flow.checked_add(amount) else panic("no cut can be bought")
  for step, at in path {
    invariant every each in 0..path.size {
      @edges[path[each]].room
        >= (old @edges)[path[each]].room - if each < step { amount } else { 0 }
    }

    @send(at, amount)
  }

  narrowest
}

fn Network.send(edit self, at: Int, amount: i128) {
  proved require 0 <= at < @edges.size and 0 < amount <= @edges[at].room
  claim have_same_ends(@edges, old @edges)
  claim every each, edge in @edges {
    edge.room >= (old @edges)[each].room - if each == at { amount } else { 0 }
  }

  @edges[at].room -= amount
  @edges[@edges[at].twin].room += amount
}

// Brings the sink earlier for as long as the price of a cut stays the same, and returns how far
// each node moved. The cheapest cut has to be full.
//
// All the nodes beyond the cut move earlier together. A node stops when an edge from one that has
// stopped runs out of slack, and everything stops with the sink. So how far a node moves is the
// least total slack on a path from the source, which Dijkstra's algorithm finds.
pub fn Network.shorten(edit self) -> List<Int> {
  claim result.size == @times.size
    and @times.size == old @times.size
    and @arc_count() == old @arc_count()
  claim every node, moved in result {
    0 <= moved <= result[sink] and @times[node] == (old @times)[node] - moved
  }

  var moved = @least_slacks()
  for node in 0..@times.size {
    moved[node] = min(moved[node], moved[sink])
    if moved[node] > @times[node] { panic("a node moved to before the start") }
    @times[node] -= moved[node]
  }

  moved
}

type Gains = i128 where 0 <= it <= 1 << 120

// The least total slack on a path from the source to each node. The search stops at the sink's, so
// any that are greater aren't exact.
fn Network.least_slacks(self) -> List<Int> {
  claim result.size == @times.size and every each in result { each >= 0 }

  var moved = List.filled(@times.size, @times[sink]), stopping = Heap<(Int, Int)>()
  var stopped = List<Int>()  // Nodes that stop at the current distance skip the heap.

  // This count is only kept to show that the loops end. A gain is a shorter path to a node, which
  // takes at least a unit off its distance, so there can only be so many.
  var gains_left: Gains = i128(@times.size) * @times[sink]
  moved[source] = 0
  stopping.push((0, source), stops_sooner)
  while stopping.pop(stops_sooner) is some((distance, first)) and distance < moved[sink] {
    invariant is_search(moved, stopping.items(), stopped, @times.size)
    invariant moved.sum() <= gains_left
    decreases gains_left + stopping.size

    if distance == moved[first] { stopped.push(first) }
    while stopped.pop() is some(node) {
      decreases gains_left + stopped.size

      for edge in @edges[@first_edge[node]..@first_edge[node + 1]] {
        invariant is_search(moved, stopping.items(), stopped, @times.size)
        invariant moved.sum() <= gains_left

        slack = @slack(node, edge)
        if edge.room > 0 and slack < min(moved[edge.to], moved[sink]) - distance {
          if slack < 0 { panic("an edge with room is too short") }
          moved[edge.to] = distance + slack
          gains_left -= 1
          if slack == 0 {
            stopped.push(edge.to)
          } else {
            stopping.push((moved[edge.to], edge.to), stops_sooner)
          }
        }
      }
    }
  }

  moved
}

fn stops_sooner(a: (Int, Int), b: (Int, Int)) -> Bool { a.0 < b.0 }
