fn arc(from: Int, to: Int, length: Int, capacity: i128) -> Arc {
  Arc { from, to, length, capacity }
}

test "only the longest chains carry flow" {
  arcs = [arc(source, 2, 4, 7), arc(2, sink, 6, 5), arc(source, sink, 9, 100)]
  var network = Network([0, 10, 4], arcs)
  network.fill_cheapest_cut()
  expect network.total_flow == 5
  expect [0, 1, 2].map(at => network.flow(at)) == [5, 5, 0]
}

type Node = Int where 0 <= it < 6

test "the flow equals the cheapest of all cuts" (links: List<(Node, Node, u8)>) {
  arcs = links.filter(link => link.0 != link.1).map(link => arc(link.0, link.1, 0, link.2))
  var network = Network(List.filled(6, 0), arcs)
  network.fill_cheapest_cut()

  // A cut is a set of nodes, one bit for each, that has the source and not the sink.
  var cheapest = unlimited
  for cut in 1..64 by 4 {
    var price: i128 = 0
    for link in arcs {
      if ((cut >> link.from) & 1) == 1 and ((cut >> link.to) & 1) == 0 { price += link.capacity }
    }

    cheapest = min(cheapest, price)
  }

  expect network.total_flow == cheapest
}

test "flow is taken back from a path that blocks two others" {
  pairs = [(source, 2), (2, 3), (3, sink), (2, 4), (4, 5), (5, sink), (source, 6), (6, 7), (7, 3)]
  var network = Network(List.filled(8, 0), pairs.map(((from, to)) => arc(from, to, 0, 1)))
  network.fill_cheapest_cut()
  expect network.total_flow == 2 and network.flow(1) == 0
}

test "shortening stops when another chain becomes as long, and then the cut costs more" {
  arcs = [arc(source, 2, 4, 7), arc(2, sink, 6, 5), arc(source, sink, 7, 100)]
  var network = Network([0, 10, 4], arcs)
  network.fill_cheapest_cut()
  expect network.shorten() == [0, 3, 0] and network.times == [0, 7, 4]
  network.fill_cheapest_cut()
  expect network.total_flow == 105
}

test "shortening carries on through another cut at the same price" {
  priced = [arc(source, 2, 4, 5), arc(2, sink, 6, 5)]
  limits = [arc(source, 2, 1, unlimited), arc(2, sink, 2, unlimited)]
  var network = Network([0, 10, 4], priced[..] + limits)
  network.fill_cheapest_cut()
  expect network.shorten() == [0, 7, 3] and network.times == [0, 3, 1]
}

test "a rigid arc carries flow backward, and its ends move together" {
  rigid = Arc { ..arc(3, 2, 4, 1), is_rigid: true }
  arcs = [arc(source, 2, 10, 5), rigid, arc(3, sink, 6, 9), arc(source, 3, 0, unlimited)]
  var network = Network([0, 12, 10, 6], arcs)
  network.fill_cheapest_cut()
  expect [0, 1, 2, 3].map(at => network.flow(at)) == [5, -5, 5, 0]
  expect network.shorten() == [0, 6, 6, 6] and network.times == [0, 6, 4, 0]
}
