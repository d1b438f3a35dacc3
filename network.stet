// A flow network whose nodes are moments in time, such as the start of a task.
//
// An arc asks that its ends be at least `length` apart, and its capacity is the price of each unit
// by which they're closer than that. Flow only runs along arcs whose ends are no further apart than
// they ask, which are those on the longest chains. So a maximum flow equals the price of the
// cheapest cut across those chains.

pub const source = 0
pub const sink = 1

// The capacity of an arc that can't be shortened at any price.
pub const unlimited = i128.max_value()

pub data Arc { from: Int, to: Int, length: Int, capacity: i128 }

// Each arc is stored as an edge that has room for more flow, and a twin in the other direction
// whose room is the flow so far. Using the twin takes that flow back.
type Edge { to: u32, twin: u32, length: Int, room: i128 }

pub type Network {
  pub readonly times: List<Int>,
  pub readonly total_flow: i128,
  edges: List<Edge>,      // These are grouped by the node that they leave.
  first_edge: List<Int>,  // Where each node's group begins, and then where the last one ends.
  twin_of_arc: List<u32>,
}

const unreached = Int.max_value()

// The times have to keep the ends of every arc at least its length apart.
pub fn Network.new(take times: List<Int>, arcs: [Arc]) -> Network {
  var first_edge = List.filled(times.size + 1, 0)
  for arc in arcs {
    first_edge[arc.from + 1] += 1
    first_edge[arc.to + 1] += 1
  }

  for node in 0..times.size { first_edge[node + 1] += first_edge[node] }

  var edges = List.filled(2 * arcs.size, Edge { to: 0, twin: 0, length: 0, room: 0 })
  var next_edge = copy first_edge, twin_of_arc = List<u32>()
  for arc in arcs {
    (forward, backward) = (u32(next_edge[arc.from]), u32(next_edge[arc.to]))
    next_edge[arc.from] += 1
    next_edge[arc.to] += 1
    edges[forward] = Edge {
      to: u32(arc.to),
      twin: backward,
      length: arc.length,
      room: arc.capacity,
    }

    edges[backward] = Edge { to: u32(arc.from), twin: forward, length: -arc.length, room: 0 }
    twin_of_arc.push(backward)
  }

  Network { times, total_flow: 0, edges, first_edge, twin_of_arc }
}

// The flow along the arc at this position in the list that the network was made from.
pub fn Network.flow(self, arc: Int) -> i128 { @edges[@twin_of_arc[arc]].room }

// How much closer an edge's ends can get before flow may run along it.
fn Network.slack(self, from: Int, edge: Edge) -> Int {
  @times[edge.to] - @times[from] - edge.length
}

fn Network.is_open(self, from: Int, edge: Edge) -> Bool {
  edge.room > 0 and @slack(from, edge) == 0
}

// Adds flow until the cheapest cut is full, by Dinic's algorithm. There has to be a cut that can be
// bought, so no longest chain may be made only of unlimited arcs.
pub fn Network.fill_cheapest_cut(edit self) {
  while @levels() is some(levels) { @fill_shortest_paths(levels) }
}

// The number of open edges from each node to the sink, for those that are nearer than the source.
// It's none if the source can't reach the sink.
//
// The search starts at the sink because tasks start as early as they can. So open edges lead from
// the source to nearly every node, but only the longest chains lead on to the sink.
fn Network.levels(self) -> List<Int>? {
  var levels = List.filled(@times.size, unreached), queue: List<Int> = [sink], done = 0
  levels[sink] = 0
  while done < queue.size {
    node = queue[done]
    done += 1
    for edge in @edges[@first_edge[node]..@first_edge[node + 1]] {
      if @slack(node, edge) == 0 and levels[edge.to] == unreached and @edges[edge.twin].room > 0 {
        levels[edge.to] = levels[node] + 1
        if edge.to == source { return levels }
        queue.push(edge.to)
      }
    }
  }

  none
}

// Adds flow until every path to the sink that descends one level at a time has a full edge.
fn Network.fill_shortest_paths(edit self, levels: [Int]) {
  var next_edge = copy @first_edge, path = List<Int>()
  loop {
    node = if path.last() is some(at) { Int(@edges[at].to) } else { source }
    at = next_edge[node]
    if node == sink {
      path.truncate(@fill_path(path))
    } else if at == @first_edge[node + 1] {
      // This is a dead end, so the edge that led here is never tried again.
      last = path.pop() else return
      next_edge[@edges[@edges[last].twin].to] += 1
    } else if levels[@edges[at].to] == levels[node] - 1 and @is_open(node, @edges[at]) {
      path.push(at)
    } else {
      next_edge[node] += 1
    }
  }
}

// Sends all the flow that fits along a path of edges, and returns where its first full edge is.
fn Network.fill_path(edit self, path: [Int]) -> Int {
  narrowest = path.find_min_by(at => @edges[at].room) else panic("the source isn't the sink")
  amount = @edges[path[narrowest]].room
  for at in path {
    @edges[at].room -= amount
    @edges[@edges[at].twin].room += amount
  }

  @total_flow += amount
  narrowest
}

// Brings the sink earlier for as long as the price of a cut stays the same, and returns how far
// each node moved. The cheapest cut has to be full.
//
// All the nodes beyond the cut move earlier together. A node stops when an edge from one that has
// stopped runs out of slack, and everything stops with the sink. So how far a node moves is the
// least total slack on a path from the source, which Dijkstra's algorithm finds.
pub fn Network.shorten(edit self) -> List<Int> {
  var moved = List.filled(@times.size, @times[sink]), stopping = Heap<(Int, Int)>()
  var stopped = List<Int>()  // Nodes that stop at the current distance skip the heap.
  moved[source] = 0
  stopping.push((0, source), stops_sooner)
  while stopping.pop(stops_sooner) is some((distance, first)) and distance < moved[sink] {
    if distance == moved[first] { stopped.push(first) }
    while stopped.pop() is some(node) {
      for edge in @edges[@first_edge[node]..@first_edge[node + 1]] {
        slack = @slack(node, edge)
        if (edge.room > 0) & (slack < min(moved[edge.to], moved[sink]) - distance) {
          moved[edge.to] = distance + slack
          if slack == 0 {
            stopped.push(edge.to)
          } else {
            stopping.push((distance + slack, edge.to), stops_sooner)
          }
        }
      }
    }
  }

  for node in 0..@times.size {
    moved[node] = min(moved[node], moved[sink])
    @times[node] -= moved[node]
  }

  moved
}

fn stops_sooner(a: (Int, Int), b: (Int, Int)) -> Bool { a.0 < b.0 }
