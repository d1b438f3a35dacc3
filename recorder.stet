// Builds a history as the finish comes down. It shares tracks as it goes, since keeping every
// task's moves until the end could take gigabytes.

part of history

pub type Recorder {
  past: List<PastStretch>,  // These lead from the normal finish down to the current stretch.

  // The current stretch: where it starts, each task's moves, and how many more it takes to end it.
  from: Int,
  recent: List<List<Move>>,
  room: Size,
}
  claim @recent.size <= max_tasks and lead_to(@past, @recent.size, @from)

// A stretch that has ended. Its depth is the number of times that it's halved.
data PastStretch { history: History, depth: Int }

// Whether each history is of this many tasks, and ends where the next starts, or else at `end`.
spec fn lead_to(past: [PastStretch], task_count: Int, end: Int) -> Bool {
  every at, each in past {
    each.history.task_count() == task_count
      and each.history.stretch.to
        == if at + 1 < past.size { past[at + 1].history.stretch.from } else { end }
  }
}

// A stretch ends once it has this many moves for each task. That bounds the moves that a plan
// reads, and pays for the pass over every task that it takes to end one.
const moves_per_task = 4

pub spec fn Recorder.task_count(self) -> Int { @recent.size }

// The offset that the moves so far give a task, at a finish.
spec fn Recorder.offset_at(self, finish: Int, task: Int) -> Int {
  moves = @recent.get(task) else return 0
  offset_in(@past, finish, task) + moves.sum(move => move.offset_at(finish))
}

spec fn offset_in(past: [PastStretch], finish: Int, task: Int) -> Int {
  past.sum(each => each.history.offset_at(finish, task))
}

// Whether a task has no move below this finish.
pub spec fn Recorder.has_task_reached(self, task: Int, finish: Int) -> Bool {
  finish <= @from and @recent.get(task) is some(moves) and are_in_order(moves, @from, finish)
}

pub spec fn Recorder.has_reached(self, finish: Int) -> Bool {
  0 <= finish <= @from and every task in 0..@task_count() { @has_task_reached(task, finish) }
}

pub fn Recorder.new(task_count: Size, finish: Int) -> Recorder {
  proved require task_count <= max_tasks and finish >= 0
  claim result.task_count() == task_count and result.has_reached(finish)
  claim every at: Int {
    every task in 0..task_count { result.offset_at(at, task) == 0 }
  }

  Recorder {
    past: [],
    from: finish,
    recent: List.filled(task_count, []),
    room: moves_per_task * task_count,
  }
}

// A task tends to stay in the cut for many steps, so a move that carries on from its last one is
// joined to that, and takes no room.
pub fn Recorder.add(edit self, task: Int, move: Move) {
  proved require 0 <= task < @task_count()
    and move.to < move.from
    and @has_task_reached(task, move.from)
  claim @task_count() == old @task_count() and @has_task_reached(task, move.to)
  claim @from == old @from
    and every other, moves in @recent { other == task or moves == (old @recent)[other] }

  claim every finish: Int {
    every each in 0..@task_count() {
      @offset_at(finish, each)
        == (old self).offset_at(finish, each)
          + if each == task { move.offset_at(finish) } else { 0 }
    }
  }

  edit moves = @recent[task]
  if edit moves.last() is some(last) and last.direction == move.direction and last.to == move.from {
    last.to = move.to
  } else {
    moves.push(move)
    if @room > 0 { @room -= 1 }
  }
}

// Notes that every move down to this finish has been added, so that a stretch can end there.
pub fn Recorder.reach(edit self, finish: Int) {
  proved require @has_reached(finish)
  claim @task_count() == old @task_count() and @has_reached(finish)
  claim every at: Int {
    every task in 0..@task_count() { @offset_at(at, task) == (old self).offset_at(at, task) }
  }

  if @room > 0 { return }

  // Only stretches of the same depth are joined, which keeps the whole history shallow.
  var latest = History.listed(@recent, @from, finish), depth = 0
  while @past.last() is some(last) and last.depth == depth {
    invariant lead_to(@past, @recent.size, latest.stretch.from)
    invariant latest.task_count() == @recent.size and latest.stretch.to == finish
    invariant (old self).is_kept_by(@past, latest)
    decreases @past.size

    slower = @past.pop() else never
    (latest, depth) = (History.joined(take slower.history, latest), depth + 1)
  }

  @past.push(PastStretch { history: latest, depth })
  for edit moves in @recent { moves.clear() }
  (@from, @room) = (finish, moves_per_task * @recent.size)
}

pub fn Recorder.into_history(take self, finish: Int) -> History {
  proved require @has_reached(finish)
  claim result.task_count() == (old self).task_count()
  claim every at: Int {
    every task in 0..result.task_count() {
      result.offset_at(at, task) == (old self).offset_at(at, task)
    }
  }

  var history = History.listed(@recent, @from, finish)
  while @past.pop() is some(slower) {
    invariant lead_to(@past, @recent.size, history.stretch.from)
      and history.task_count() == @recent.size
    invariant (old self).is_kept_by(@past, history)

    history = History.joined(take slower.history, history)
  }

  history
}
