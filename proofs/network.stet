// The shape of a network and of its searches, which keeps their indexes in range and makes them
// end.

part of network

// Whether an edge and its twin point to each other, and share one arc's length and capacity.
spec fn is_paired(edges: [Edge], at: Int) -> Bool {
  0 <= at < edges.size
    and edges[at].twin < edges.size
    and edges[at].twin != at
    and edges[edges[at].twin].twin == at
    and edges[edges[at].twin].length == -edges[at].length
    and edges[at].room >= 0
    and edges[at].room + edges[edges[at].twin].room <= unlimited
}

spec fn are_paired(edges: [Edge], node_count: Int) -> Bool {
  every at, edge in edges { edge.to < node_count and is_paired(edges, at) }
}

// The node that an edge leaves.
spec fn start_of(edges: [Edge], at: Int) -> Int {
  if 0 <= at < edges.size and edges[at].twin < edges.size { edges[edges[at].twin].to } else { 0 }
}

// Whether these positions divide the edges into a group for each node.
spec fn are_boundaries(first_edge: [Int], node_count: Int, edge_count: Int) -> Bool {
  first_edge.size == node_count + 1
    and first_edge[0] == 0
    and first_edge[node_count] == edge_count
    and every later in 0..first_edge.size {
      0 <= first_edge[later] <= edge_count
        and every node in 0..later { first_edge[node] <= first_edge[later] }
    }
}

// Whether each node's group has just the edges that leave it.
spec fn are_grouped(edges: [Edge], first_edge: [Int], node_count: Int) -> Bool {
  node_count >= 0
    and are_boundaries(first_edge, node_count, edges.size)
    and every node in 0..node_count {
      every at in 0..edges.size {
        (first_edge[node] <= at < first_edge[node + 1]) == (start_of(edges, at) == node)
      }
    }
}

spec fn have_same_ends(edges: [Edge], others: [Edge]) -> Bool {
  edges.size == others.size
    and every at, edge in edges { edge.to == others[at].to and edge.twin == others[at].twin }
}

spec fn ends_at(arcs: [Arc], node: Int) -> Int {
  arcs.count(arc => arc.from == node) + arcs.count(arc => arc.to == node)
}

spec fn ends_before(arcs: [Arc], node: Int) -> Int {
  arcs.count(arc => arc.from < node) + arcs.count(arc => arc.to < node)
}

proof fn ends_add_up(arcs: [Arc], node: Int) {
  claim ends_before(arcs, node + 1) == ends_before(arcs, node) + ends_at(arcs, node)
}

// An arc that's still to be added has a place left in the groups of both its ends.
proof fn has_room(arcs: [Arc], at: Int) {
  require 0 <= at < arcs.size
  claim ends_at(arcs[..at], arcs[at].from) < ends_at(arcs, arcs[at].from)
  claim ends_at(arcs[..at], arcs[at].to) < ends_at(arcs, arcs[at].to)
}

// Whether each node's group is filled in up to its next edge, and so are those edges' twins.
spec fn are_filled_to(edges: [Edge], first_edge: [Int], next_edge: [Int]) -> Bool {
  next_edge.size == first_edge.size and every node in 0..first_edge.size - 1 {
    every at in first_edge[node]..next_edge[node] {
      is_paired(edges, at)
        and start_of(edges, at) == node
        and edges[at].to < first_edge.size - 1
        and first_edge[edges[at].to] <= edges[at].twin < next_edge[edges[at].to]
    }
  }
}

proof fn fills_two_more(
  before: [Edge],
  after: [Edge],
  first_edge: [Int],
  next_before: [Int],
  next_after: [Int],
  arc: Arc,
) {
  spec node_count = first_edge.size - 1

  require 0 <= arc.from < node_count, 0 <= arc.to < node_count, arc.from != arc.to
  require are_boundaries(first_edge, node_count, before.size),
    are_filled_to(before, first_edge, next_before)
  require next_after.size == next_before.size, after.size == before.size
  require every node in 0..node_count {
    first_edge[node] <= next_before[node]
      and next_after[node] <= first_edge[node + 1]
      and next_after[node]
        == next_before[node] + if node == arc.from or node == arc.to { 1 } else { 0 }
  }

  spec forward = next_before[arc.from]
  spec backward = next_before[arc.to]

  require every at, edge in after { at == forward or at == backward or edge == before[at] }
  require is_paired(after, forward), is_paired(after, backward), after[forward].twin == backward
  require after[forward].to == arc.to, after[backward].to == arc.from

  claim are_filled_to(after, first_edge, next_after)
}

proof fn all_filled(edges: [Edge], first_edge: [Int], next_edge: [Int]) {
  spec node_count = first_edge.size - 1

  require node_count >= 0,
    are_boundaries(first_edge, node_count, edges.size),
    are_filled_to(edges, first_edge, next_edge)
  require every node in 0..node_count { next_edge[node] == first_edge[node + 1] }

  claim are_paired(edges, node_count) and are_grouped(edges, first_edge, node_count)

  prove every at in 0..edges.size {
    any node in 0..node_count { first_edge[node] <= at < first_edge[node + 1] }
  }
}

// Whether one of a node's edges is open, and leads one level down.
spec fn Network.descends(self, levels: [Int], node: Int, at: Int) -> Bool {
  levels.size == @times.size
    and 0 <= node < levels.size
    and 0 <= at < @edges.size
    and levels[@edges[at].to] == levels[node] - 1
    and @edges[at].room > 0
    and @times[@edges[at].to] - @times[node] == @edges[at].length
}

// Whether each node that has a level is the sink, or has a way down that hasn't been passed over.
spec fn Network.lead_to_sink(self, levels: [Int], next_edge: [Int]) -> Bool {
  levels.size == @times.size
    and next_edge.size == @first_edge.size
    and every node, level in levels {
      level >= 0
        and (level == unreached
          or node == sink
          or any at in next_edge[node]..@first_edge[node + 1] { @descends(levels, node, at) })
    }
}

// Whether the queue has as many nodes as have been given a level, and only those.
spec fn is_queue_for(queue: [Int], levels: [Int]) -> Bool {
  queue.size + levels.count(level => level == unreached) == levels.size
    and (every node in queue { 0 <= node < levels.size and levels[node] != unreached })
    and every level in levels { level == unreached or level < queue.size }
}

// Whether each edge of a path has room, leads one level further down from the source, and is the
// one that its node is trying.
spec fn is_descent(edges: [Edge], path: [Int], levels: [Int], next_edge: [Int]) -> Bool {
  levels.size > 0 and every step, at in path {
    0 <= at < edges.size
      and edges[at].room > 0
      and start_of(edges, at) < min(levels.size, next_edge.size)
      and edges[at].to < levels.size
      and next_edge[start_of(edges, at)] == at
      and levels[start_of(edges, at)] == levels[source] - step
      and levels[edges[at].to] == levels[source] - step - 1
  }
}

// How many edges the nodes have yet to pass over.
spec fn untried_edges(first_edge: [Int], next_edge: [Int]) -> Int {
  require next_edge.size == first_edge.size

  range_list(1, first_edge.size).sum(end => first_edge[end] - next_edge[end - 1])
}

proof fn none_are_tried(first_edge: [Int], count: Int) {
  require 0 <= count < first_edge.size
  claim range_list(1, count + 1).sum(end => first_edge[end] - first_edge[end - 1])
    == first_edge[count] - first_edge[0]
}

proof fn passes_one_edge(first_edge: [Int], next_edge: [Int], node: Int) {
  require next_edge.size == first_edge.size, 0 <= node < first_edge.size - 1
  require every each in 0..first_edge.size - 1 { next_edge[each] <= first_edge[each + 1] }
  require next_edge[node] < first_edge[node + 1]

  spec after = next_edge.with_item_at(node, next_edge[node] + 1)
  claim untried_edges(first_edge, after) == untried_edges(first_edge, next_edge) - 1
  claim untried_edges(first_edge, after) >= 0

  sum_differs_at(
    range_list(1, first_edge.size),
    node,
    end => first_edge[end] - after[end - 1],
    end => first_edge[end] - next_edge[end - 1],
  )
}

// Whether a search for the least slacks has only real nodes, and no negative distance.
spec fn is_search(moved: [Int], stopping: [(Int, Int)], stopped: [Int], node_count: Int) -> Bool {
  moved.size == node_count
    and (every distance in moved { distance >= 0 })
    and (every entry in stopping { entry.0 >= 0 and 0 <= entry.1 < node_count })
    and every node in stopped { 0 <= node < node_count }
}
