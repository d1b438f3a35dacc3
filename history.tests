test "only the part of a move that's above the finish counts" {
  var history = History(2)
  history.add(Move { task: 1, direction: :hurry, from: 20, to: 15 })
  history.add(Move { task: 1, direction: :relax, from: 15, to: 13 })
  expect [20, 18, 15, 14, 0].map(to => history.changes_at(to)[1]) == [0, -2, -5, -4, -3]
  expect history.changes_at(16) == [0, -4] and history.changes_at(13) == [0, -3]
}

test "moves are joined only if there's no pause between them" {
  var history = History(1)
  for (from, to) in [(20, 15), (15, 12), (10, 9)] {
    history.add(Move { task: 0, direction: :hurry, from, to })
  }

  expect history.moves.size == 2 and history.changes_at(0) == [-9]
}
