// A second model of the spec, for projects that are too large to try every choice of durations. It
// calls none of the package's code, and never works out a plan.
//
// By linear programming duality, the least that it takes to meet a deadline is the most that can be
// earned by sending flow through the project, where each unit earns the time by which its path
// overruns. So it sends flow along the longest path that has room, again and again.

import ./model { Outcome, enters_by_finish, leaves_by_finish }
import ./samples { Sample }

// An arc's twin, which takes its flow back, is beside it in the list.
data Arc { from: Int, to: Int, length: Int, room: Int }
data Sent { length: Int, amount: Int }

const plenty = 1 << 40

// A unit of money counts for `scale` units of time, which is more than can be bought.
pub type FlowModel { pub readonly fastest: Int, scale: Int, sent: List<Sent> }

pub fn FlowModel.new(given: Sample) -> FlowModel {
  scale = given.tasks.sum(task => task.normal) + 1
  (start, finish) = (2 * given.tasks.size, 2 * given.tasks.size + 1)
  var arcs = List<Arc>()
  for at, task in given.tasks {
    add_arc(edit arcs, start, 2 * at, 0, plenty)
    add_arc(edit arcs, start, 2 * at, task.not_before, plenty)
    add_arc(edit arcs, 2 * at, 2 * at + 1, task.normal, task.price * scale + 1)
    add_arc(edit arcs, 2 * at, 2 * at + 1, task.shortest, plenty)
    add_arc(edit arcs, 2 * at + 1, 2 * at, -task.normal, plenty)
    add_arc(edit arcs, 2 * at + 1, finish, 0, plenty)
  }

  for link in given.dependencies {
    from = 2 * link.first + if leaves_by_finish(link) { 1 } else { 0 }
    to = 2 * link.then + if enters_by_finish(link) { 1 } else { 0 }
    add_arc(edit arcs, from, to, link.lag, plenty)
  }

  // Nothing finishes before the longest path that no money can shorten.
  fixed = arcs.filter(arc => arc.room == plenty)
  fastest = longest_path(fixed, start, finish).sum(at => fixed[at].length)
  var sent = List<Sent>()
  loop {
    path = longest_path(arcs, start, finish)
    length = path.sum(at => arcs[at].length)
    if length <= fastest { return FlowModel { fastest, scale, sent } }

    amount = path.map(at => arcs[at].room).min() else panic("the path takes time")
    for at in path {
      arcs[at].room -= amount
      arcs[at ^ 1].room += amount
    }

    sent.push(Sent { length, amount })
  }
}

// The least cost of a finish that can be achieved, and the least time that's bought at that cost.
pub fn FlowModel.best_at(self, finish: Int) -> Outcome {
  earned = @sent.sum(path => path.amount * max(path.length - finish, 0))
  Outcome { finish, cost: earned / @scale, time_bought: earned % @scale }
}

fn add_arc(edit arcs: List<Arc>, from: Int, to: Int, length: Int, room: Int) {
  arcs.push(Arc { from, to, length, room })
  arcs.push(Arc { from: to, to: from, length: -length, room: 0 })
}

// The arcs of the longest path that has room, by the Bellman-Ford algorithm. The last node is
// `finish`.
fn longest_path(arcs: [Arc], start: Int, finish: Int) -> List<Int> {
  var lengths = List<Int?>.filled(finish + 1, none), last_arcs = copy lengths, is_settled = false
  lengths[start] = 0
  while not is_settled {
    is_settled = true
    for at, arc in arcs {
      so_far = lengths[arc.from] else continue
      if arc.room > 0 and so_far + arc.length > (lengths[arc.to] else Int.min_value()) {
        (lengths[arc.to], last_arcs[arc.to], is_settled) = (so_far + arc.length, at, false)
      }
    }
  }

  var path = List<Int>(), node = finish
  while last_arcs[node] is some(at) {
    path.push(at)
    node = arcs[at].from
  }

  path
}
