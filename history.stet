// Remembers how each task's duration changed along the curve, so that the plan for any finish can
// be recovered without solving again, and without a list of durations for each step.
//
// Where prices take turns, thousands of tasks can stop and start at every step, but over a short
// stretch of the curve most of them move alike. So the curve is halved again and again, and in each
// stretch, the tasks that move alike share one *track*. A plan only reads the stretches that its
// finish is in, and none of those has more tracks than there are tasks.

// As the finish comes down from `from` to `to`, a task's duration changes by one for each unit.
pub data Move { direction: Direction, from: Int, to: Int }

pub table Direction | change: Int {
  hurry             | -1
  relax             | 1
}

spec fn Move.change_at(self, finish: Int) -> Int {
  @direction.change * max(@from - max(finish, @to), 0)
}

// Whether the moves come one after another, between these two finishes.
spec fn are_in_order(moves: [Move], from: Int, to: Int) -> Bool {
  (every move in moves { to <= move.to < move.from <= from })
    and every at in 1..moves.size { moves[at].from <= moves[at - 1].to }
}

fn total_change(moves: [Move], finish: Int) -> Int {
  var change = 0
  for move in moves {
    if move.from > finish {
      change += move.direction.change * (move.from - max(finish, move.to))
    }
  }

  change
}

// The part of the curve from one finish down to another.
type Stretch { from: Int, to: Int, tracks: Tracks }

type Tracks = listed(List<List<Move>>) | halved(Box<Halves>)

type Halves {
  slower: Stretch,
  faster: Stretch,
  pairs: List<(u32, u32)>,  // Each track is one of the slower half's, and then one of the faster's.
  changes_at_middle: List<Int>,  // For each of the slower half's tracks.
}

spec fn Stretch.change_at(self, finish: Int, track: Int) -> Int {
  match @tracks {
    :listed(tracks) => {
      moves = tracks.get(track) else return 0
      moves.sum(move => move.change_at(finish))
    }
    :halved(halves) => {
      (first, second) = halves.pairs.get(track) else return 0
      halves.slower.change_at(finish, first) + halves.faster.change_at(finish, second)
    }
  }
}

// How much each track changes a duration, from the start of the stretch to a finish.
fn Stretch.changes_at(self, finish: Int) -> List<Int> {
  match @tracks {
    :listed(tracks) => tracks.map(moves => total_change(moves, finish))
    :halved(halves) => if finish >= halves.slower.to {
      changes = halves.slower.changes_at(finish)
      halves.pairs.map(((first, _)) => changes[first])
    } else {
      changes = halves.faster.changes_at(finish)
      halves.pairs.map(((first, second)) => halves.changes_at_middle[first] + changes[second])
    }
  }
}

pub type History { stretch: Stretch, track_of_task: List<u32> }

pub spec fn History.task_count(self) -> Int { @track_of_task.size }

// How far a task's duration is from normal, at a finish.
pub spec fn History.change_at(self, finish: Int, task: Int) -> Int {
  track = @track_of_task.get(task) else return 0
  @stretch.change_at(finish, track)
}

fn History.listed(moves_of_task: [List<Move>], from: Int, to: Int) -> History {
  (tracks, track_of_task) = distinct(moves_of_task)
  History { stretch: Stretch { from, to, tracks: :listed(tracks) }, track_of_task }
}

fn History.joined(take slower: History, take faster: History) -> History {
  (pairs, track_of_task) = distinct(List.filled_by(slower.track_of_task.size, task => {
    (slower.track_of_task[task], faster.track_of_task[task])
  }))

  (from, to) = (slower.stretch.from, faster.stretch.to)
  changes_at_middle = slower.stretch.changes_at(slower.stretch.to)
  halves = Halves {
    slower: take slower.stretch,
    faster: take faster.stretch,
    pairs,
    changes_at_middle,
  }

  History { stretch: Stretch { from, to, tracks: :halved(Box.of(halves)) }, track_of_task }
}

// One of each different item, and where each of the items is among those.
fn distinct<T: Key + Copy>(items: [T]) -> (List<T>, List<u32>) {
  var seen = Map<T, ()>(), positions = List<u32>()
  for item in items { positions.push(u32(seen.position_or_insert(item, ()))) }
  (seen.keys(), positions)
}

// How far each task's duration is from normal, at a finish.
pub fn History.changes_at(self, finish: Int) -> List<Int> {
  changes = @stretch.changes_at(finish)
  @track_of_task.map(track => changes[track])
}

// Builds a history as the finish comes down, and shares its tracks as it goes.
pub type Recorder {
  // The stretches that have ended, in order, each with the number of times that it's halved.
  past: List<(History, Int)>,

  // Each task's moves since then, which was at the finish `from`.
  recent: List<List<Move>>,
  recent_count: Int,
  from: Int,
}

// A stretch ends once it has more moves than this for each task. That bounds the moves that a plan
// reads, and pays for the pass over every task that it takes to end one.
const moves_per_task = 4

pub spec fn Recorder.task_count(self) -> Int { @recent.size }

// Whether a task has no move below this finish.
pub spec fn Recorder.has_task_reached(self, task: Int, finish: Int) -> Bool {
  finish <= @from and @recent.get(task) is some(moves) and are_in_order(moves, @from, finish)
}

pub spec fn Recorder.has_reached(self, finish: Int) -> Bool {
  0 <= finish <= @from and every task in 0..@task_count() { @has_task_reached(task, finish) }
}

pub fn Recorder.new(task_count: Size, finish: Int) -> Recorder {
  Recorder { past: [], recent: List.filled(task_count, []), recent_count: 0, from: finish }
}

// A task tends to stay in the cut for many steps, so a move that carries on from its last one is
// joined to that. Otherwise n tasks side by side would need n * n / 2 moves.
pub fn Recorder.add(edit self, task: Int, move: Move) {
  edit moves = @recent[task]
  if edit moves.last() is some(last) and last.direction == move.direction and last.to == move.from {
    last.to = move.to
  } else {
    moves.push(move)
    @recent_count += 1
  }
}

// Notes that every move down to this finish has been added.
pub fn Recorder.reach(edit self, finish: Int) {
  if @recent_count <= moves_per_task * @recent.size { return }

  // Only stretches of the same depth are joined, which keeps the whole history shallow.
  var latest = History.listed(@recent, @from, finish), depth = 0
  while @past.last() is some((_, last_depth)) and last_depth == depth {
    (slower, _) = @past.pop() else never
    (latest, depth) = (History.joined(slower, latest), depth + 1)
  }

  @past.push((latest, depth))
  for edit moves in @recent { moves.clear() }
  (@recent_count, @from) = (0, finish)
}

pub fn Recorder.into_history(take self, finish: Int) -> History {
  var history = History.listed(@recent, @from, finish)
  while @past.pop() is some((slower, _)) { history = History.joined(slower, history) }
  history
}
