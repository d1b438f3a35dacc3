// Remembers how each task's duration changed along the curve, so that the plan for any finish can
// be recovered without solving again, and without a list of durations for each step.

// As the finish comes down from `from` to `to`, the task's duration changes by one for each unit.
pub data Move { task: Int, direction: Direction, from: Int, to: Int }

pub table Direction | change: Int {
  hurry             | -1
  relax             | 1
}

pub type History { moves: List<Move>, last_move_of_task: List<Int?> }
  claim every move in @moves {
    0 <= move.task < @last_move_of_task.size and 0 <= move.to < move.from
  }
  claim every task, last in @last_move_of_task {
    if last is some(at) { 0 <= at < @moves.size and @moves[at].task == task }
  }
  claim every task in 0..@last_move_of_task.size { time_moving(@moves, task) <= Int.max_value() }

pub spec fn History.task_count(self) -> Int { @last_move_of_task.size }

// How far a task's duration is from normal, at a finish.
pub spec fn History.change_at(self, finish: Int, task: Int) -> Int {
  @moves.sum(move => move.change_at(finish, task))
}

// How many units of the finish a task's moves cover, which limits how far its duration can change.
pub spec fn History.time_moving(self, task: Int) -> Int { time_moving(@moves, task) }

spec fn time_moving(moves: [Move], task: Int) -> Int {
  moves.sum(move => if move.task == task { move.from - move.to } else { 0 })
}

// Whether each task's moves would fit above this finish.
pub spec fn History.has_reached(self, finish: Int) -> Bool {
  every task in 0..@task_count() { @time_moving(task) <= Int.max_value() - finish }
}

spec fn Move.change_at(self, finish: Int, task: Int) -> Int {
  if @task == task { @direction.change * max(@from - max(finish, @to), 0) } else { 0 }
}

pub fn History.new(task_count: Size) -> History {
  claim result.task_count() == task_count and result.has_reached(Int.max_value())

  History { moves: [], last_move_of_task: List.filled(task_count, none) }
}

// A task tends to stay in the cut for many steps, so a move that carries on from its last one is
// joined to that. Otherwise n tasks side by side would need n * n / 2 moves.
pub fn History.add(edit self, move: Move) {
  proved require 0 <= move.task < @task_count() and 0 <= move.to < move.from
  proved require @time_moving(move.task) + (move.from - move.to) <= Int.max_value()
  claim @task_count() == old @task_count()
  claim every task in 0..@task_count() {
    @time_moving(task)
      == (old self).time_moving(task) + if task == move.task { move.from - move.to } else { 0 }
  }

  if @last_move_of_task[move.task] is some(at) {
    edit last = @moves[at]
    if last.direction == move.direction and last.to == move.from {
      last.to = move.to
      return
    }
  }

  @last_move_of_task[move.task] = @moves.size
  @moves.push(move)
}

// How far each task's duration is from normal, at a finish.
pub fn History.changes_at(self, finish: Int) -> List<Int> {
  claim result.size == @task_count()
  claim every task, change in result { change == @change_at(finish, task) }

  var changes = List.filled(@last_move_of_task.size, 0)
  for at, move in @moves {
    invariant changes.size == @task_count()
    invariant every task, change in changes {
      change == @moves[..at].sum(done => done.change_at(finish, task))
    }

    invariant every task, change in changes {
      -time_moving(@moves[..at], task) <= change <= time_moving(@moves[..at], task)
    }

    prove time_moving(@moves[..at + 1], move.task) <= time_moving(@moves, move.task)
    if move.from > finish {
      changes[move.task] += move.direction.change * (move.from - max(finish, move.to))
    }
  }

  changes
}
