test "only the part of a move that's between the two finishes counts" {
  var history = History(2)
  history.add(Move { task: 1, direction: :hurry, from: 20, to: 15 })
  history.add(Move { task: 1, direction: :relax, from: 15, to: 13 })
  expect [20, 18, 15, 14, 0].map(to => history.changes(20, to)[1]) == [0, -2, -5, -4, -3]
  expect history.changes(16, 13) == [0, 1]
}

test "moves are joined only if there's no pause between them" {
  var history = History(1)
  for (from, to) in [(20, 15), (15, 12), (10, 9)] {
    history.add(Move { task: 0, direction: :hurry, from, to })
  }

  expect history.moves.size == 2 and history.changes(20, 0) == [-9]
}
