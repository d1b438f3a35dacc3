// Why an order that has room for each task only once gives each of them a rank of its own.

part of project

spec fn ranks_in(order: [u32]) -> [Int] {
  range_list(0, order.size).map(task => order.find_where(each => each == task) else 0)
}

proof fn ranks_invert(order: [u32]) {
  require every task in 0..order.size {
    any each in order { each == task }
  }

  spec ranks = ranks_in(order)
  claim every task, rank in ranks { 0 <= rank < order.size and order[rank] == task }
  claim every rank, task in order { task < ranks.size and ranks[task] == rank }

  pigeonhole_in_range(ranks, rank => rank, 0, order.size)
}
