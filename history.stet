// Remembers how each task's duration changed along the curve, so that the plan for any finish can
// be recovered without solving again, and without a list of durations for each step.

// As the finish comes down from `from` to `to`, the task's duration changes by one for each unit.
pub data Move { task: Int, direction: Direction, from: Int, to: Int }

pub table Direction | change: Int {
  hurry             | -1
  relax             | 1
}

pub type History { moves: List<Move>, last_move_of_task: List<Int?> }

pub spec fn History.task_count(self) -> Int { @last_move_of_task.size }

// How far a task's duration is from normal, at a finish.
pub spec fn History.change_at(self, finish: Int, task: Int) -> Int {
  @moves.sum(move => move.change_at(finish, task))
}

spec fn Move.change_at(self, finish: Int, task: Int) -> Int {
  if @task == task { @direction.change * max(@from - max(finish, @to), 0) } else { 0 }
}

pub fn History.new(task_count: Size) -> History {
  claim result.task_count() == task_count

  History { moves: [], last_move_of_task: List.filled(task_count, none) }
}

// A task tends to stay in the cut for many steps, so a move that carries on from its last one is
// joined to that. Otherwise n tasks side by side would need n * n / 2 moves.
pub fn History.add(edit self, move: Move) {
  claim @task_count() == old @task_count()

  if @last_move_of_task[move.task] is some(at) {
    edit last = @moves[at]
    if last.direction == move.direction and last.to == move.from {
      last.to = move.to
      return
    }
  }

  @last_move_of_task[move.task] = @moves.size
  @moves.push(move)
}

// The net change in each task's duration as the finish comes down from `from` to `to`.
pub fn History.changes(self, from: Int, to: Int) -> List<Int> {
  claim result.size == @task_count()
  claim if from == Int.max_value() {
    every task, change in result { change == @change_at(to, task) }
  }

  claim every task, change in result {
    change == if to < from { @change_at(to, task) - @change_at(from, task) } else { 0 }
  }

  var changes = List.filled(@last_move_of_task.size, 0)
  for at, move in @moves {
    invariant changes.size == @task_count()
    invariant every task, change in changes {
      change
        == if to < from {
          @moves[..at].sum(done => done.change_at(to, task))
            - @moves[..at].sum(done => done.change_at(from, task))
        } else {
          0
        }
    }

    (high, low) = (min(from, move.from), max(to, move.to))
    if high > low { changes[move.task] += move.direction.change * (high - low) }
  }

  changes
}
