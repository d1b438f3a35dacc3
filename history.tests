import random

fn History.list_at(self, finish: Int) -> List<Int> {
  offsets = @offsets_at(finish)
  List.filled_by(@track_of_task.size, task => offsets.of(task))
}

test "only the part of a move that's above the finish counts" {
  var recorder = Recorder(2, 20)
  recorder.add(1, Move { direction: :hurry, from: 20, to: 15 })
  recorder.add(1, Move { direction: :relax, from: 15, to: 13 })
  history = recorder.into_history(13)
  expect [20, 18, 15, 14, 0].map(to => history.list_at(to)[1]) == [0, -2, -5, -4, -3]
  expect history.list_at(16) == [0, -4] and history.list_at(13) == [0, -3]
}

test "moves are joined only if there's no pause between them" {
  var recorder = Recorder(1, 20)
  for (from, to) in [(20, 15), (15, 12), (10, 9)] {
    recorder.add(0, Move { direction: :hurry, from, to })
  }

  expect recorder.recent[0].size == 2 and recorder.into_history(9).list_at(0) == [-9]
}

type FewTasks = Int where 0 <= it <= 12

// In each round, the tasks make one of a few moves or none, so they often move alike for a while.
test "a history agrees with a list of offsets for every finish" (seed: Int, task_count: FewTasks) {
  var rng = random.new(u64.wrap(seed)), finish = rng.below(1000)
  var recorder = Recorder(task_count, finish)
  var model = List.filled(finish + 1, List.filled(task_count, 0))
  while finish > 0 {
    end = max(finish - 1 - rng.below(4), 0)
    moves = List.filled_by(rng.below(4), _ => {
      from = finish - rng.below(finish - end)
      Move { direction: Direction.all[rng.below(2)], from, to: end + rng.below(from - end) }
    })

    for task in 0..task_count {
      move = moves.get(if rng.below(8) == 0 { rng.below(4) } else { task % 4 })
      if move is some(made) { recorder.add(task, made) }
      for to in reverse end..finish {
        model[to][task] = model[to + 1][task]
        if move is some(made) and made.to <= to < made.from {
          model[to][task] += made.direction.sign
        }
      }
    }

    finish = end
    recorder.reach(finish)
  }

  history = recorder.into_history(finish)
  for at, offsets in model { expect history.list_at(at) == offsets }
  expect history.list_at(Int.max_value()) == model[model.size - 1]
  expect history.list_at(Int.min_value()) == model[0]
}
