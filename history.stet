// Remembers how each task's duration changed along the curve, so that the plan for any finish can
// be recovered without solving again, and without a list of durations for each step.

// As the finish comes down from `from` to `to`, the task's duration changes by one for each unit.
pub data Move { task: Int, direction: Direction, from: Int, to: Int }

pub table Direction | change: Int {
  hurry             | -1
  relax             | 1
}

pub type History { moves: List<Move>, last_move_of_task: List<Int?> }

pub fn History.new(task_count: Size) -> History {
  History { moves: [], last_move_of_task: List.filled(task_count, none) }
}

// A task tends to stay in the cut for many steps, so a move that carries on from its last one is
// joined to that. Otherwise n tasks side by side would need n * n / 2 moves.
pub fn History.add(edit self, move: Move) {
  if @last_move_of_task[move.task] is some(at) {
    edit last = @moves[at]
    if last.direction == move.direction and last.to == move.from {
      last.to = move.to
      return
    }
  }

  @last_move_of_task[move.task] = @moves.size
  @moves.push(move)
}

// The net change in each task's duration as the finish comes down from `from` to `to`.
pub fn History.changes(self, from: Int, to: Int) -> List<Int> {
  var changes = List.filled(@last_move_of_task.size, 0)
  for move in @moves {
    (high, low) = (min(from, move.from), max(to, move.to))
    if high > low { changes[move.task] += move.direction.change * (high - low) }
  }

  changes
}
