// Remembers how each task's duration changed along the curve, so that the plan for any finish can
// be recovered without solving again, and without a list of durations for each step. A task's
// *offset* is how far its duration is from normal, so it's negative if the task is hurried.
//
// Where prices take turns, thousands of tasks can stop and start at every step, but over a short
// stretch of the curve most of them move alike. So the curve is halved again and again, and in each
// stretch, the tasks that move alike share one *track*. A plan only reads the stretches that its
// finish is in, and none of those has more tracks than there are tasks.

part recorder, proofs/history

import ./project { max_tasks }

// As the finish comes down from `from` to `to`, a task's duration changes by one for each unit.
pub data Move { direction: Direction, from: Int, to: Int }

pub table Direction | sign: Int {
  hurry             | -1
  relax             | 1
}

spec fn Move.offset_at(self, finish: Int) -> Int {
  @direction.sign * max(@from - max(finish, @to), 0)
}

// Whether the moves come one after another, between these two finishes.
spec fn are_in_order(moves: [Move], from: Int, to: Int) -> Bool {
  (every move in moves { to <= move.to < move.from <= from })
    and every at in 1..moves.size { moves[at].from <= moves[at - 1].to }
}

fn total_offset(moves: [Move], finish: Int) -> Int {
  proved require are_in_order(moves, Int.max_value(), 0)
  claim result == moves.sum(move => move.offset_at(finish))

  var offset = 0
  for at, move in moves {
    invariant offset == moves[..at].sum(done => done.offset_at(finish))

    proof stays_within(moves[..at + 1], Int.max_value(), 0, finish)
    if move.from > finish {
      offset += move.direction.sign * (move.from - max(finish, move.to))
    }
  }

  offset
}

// The part of the curve from one finish down to another.
type Stretch { from: Int, to: Int, tracks: Tracks }
  claim 0 <= @to <= @from
  claim match @tracks {
    :listed(tracks) => every moves in tracks { are_in_order(moves, @from, @to) }
    :halved(halves) => halves.slower.from == @from and halves.faster.to == @to
  }

// A short stretch lists each track's moves.
type Tracks = listed(List<List<Move>>) | halved(Box<Halves>)

type Halves {
  slower: Stretch,
  faster: Stretch,
  pairs: List<TrackPair>,
  offsets_at_middle: List<Int>,  // For each of the slower half's tracks.
}
  claim @faster.to < @faster.from and @faster.from == @slower.to and @slower.to < @slower.from
  claim @slower.has_offsets(@slower.to, @offsets_at_middle)
  claim every pair in @pairs {
    pair.slower < @slower.track_count() and pair.faster < @faster.track_count()
  }

// A track of a halved stretch is one of the slower half's, and then one of the faster's.
data TrackPair { slower: u32, faster: u32 }

spec fn Stretch.track_count(self) -> Int {
  match @tracks {
    :listed(tracks) => tracks.size
    :halved(halves) => halves.pairs.size
  }
}

spec fn Stretch.has_offsets(self, finish: Int, offsets: [Int]) -> Bool {
  offsets.size == @track_count()
    and every track, offset in offsets { offset == @offset_at(finish, track) }
}

// The sum of all of a track's moves down to a finish, in both halves.
spec fn Stretch.offset_at(self, finish: Int, track: Int) -> Int {
  match @tracks {
    :listed(tracks) => {
      moves = tracks.get(track) else return 0
      moves.sum(move => move.offset_at(finish))
    }
    :halved(halves) => {
      pair = halves.pairs.get(track) else return 0
      halves.slower.offset_at(finish, pair.slower) + halves.faster.offset_at(finish, pair.faster)
    }
  }
}

// What each track adds to an offset, from the start of the stretch to a finish.
fn Stretch.offsets_at(self, finish: Int) -> List<Int> {
  claim @has_offsets(finish, result)

  // This goes down in a loop and comes back along the path, since the prover can't tell that a
  // recursion would be shallow enough for the stack.
  var path = List<read Halves>(), stretch: read Stretch = self
  while stretch.tracks is :halved(halves) {
    invariant @leads_through(path, finish) and stretch == @half_after(path, finish)
    decreases i128(stretch.from) - stretch.to

    half = halves.half_with(finish)

    // The claims on Halves already say that a half is shorter. `stet add` doesn't read claims, so
    // without this test it would warn the package's users that the loop may not end.
    if not (0 < i128(half.from) - half.to < i128(stretch.from) - stretch.to) { never }

    path.push(halves.value)
    stretch = half
  }

  :listed(tracks) = stretch.tracks else never
  var offsets = tracks.map(moves => total_offset(moves, finish))
  for at, halves in reverse path {
    invariant @half_after(path[..at], finish).has_offsets(finish, offsets)

    offsets = halves.offsets_at(finish, offsets)
  }

  offsets
}

fn Halves.half_with(self, finish: Int) -> read Stretch {
  if finish >= @slower.to { @slower } else { @faster }
}

// The offsets of the whole stretch's tracks, from those of the half that the finish is in.
fn Halves.offsets_at(self, finish: Int, in_half: [Int]) -> List<Int> {
  proved require @half_with(finish).has_offsets(finish, in_half)
  claim result.size == @pairs.size
  claim every track, pair in @pairs {
    result[track] == @slower.offset_at(finish, pair.slower) + @faster.offset_at(finish, pair.faster)
  }

  proof only_moves_inside(@slower, finish)
  proof only_moves_inside(@faster, finish)
  if finish >= @slower.to { return @pairs.map(pair => in_half[pair.slower]) }
  @pairs.map(pair => @offsets_at_middle[pair.slower] + in_half[pair.faster])
}

pub type History { stretch: Stretch, track_of_task: List<u32> }
  claim @track_of_task.size <= max_tasks
  claim every track in @track_of_task { track < @stretch.track_count() }

pub spec fn History.task_count(self) -> Int { @track_of_task.size }

pub spec fn History.offset_at(self, finish: Int, task: Int) -> Int {
  track = @track_of_task.get(task) else return 0
  @stretch.offset_at(finish, track)
}

fn History.listed(moves_of_task: [List<Move>], from: Int, to: Int) -> History {
  proved require moves_of_task.size <= max_tasks and 0 <= to <= from
  proved require every moves in moves_of_task { are_in_order(moves, from, to) }
  claim result.task_count() == moves_of_task.size
  claim result.stretch.from == from and result.stretch.to == to
  claim every finish: Int {
    every task, moves in moves_of_task {
      result.offset_at(finish, task) == moves.sum(move => move.offset_at(finish))
    }
  }

  (tracks, track_of_task) = distinct(moves_of_task)
  History { stretch: Stretch { from, to, tracks: :listed(tracks) }, track_of_task }
}

fn History.joined(take slower: History, take faster: History) -> History {
  proved require slower.task_count() == faster.task_count()
  proved require slower.stretch.to == faster.stretch.from
  claim result.task_count() == (old slower).task_count()
  claim result.stretch.from == (old slower).stretch.from
    and result.stretch.to == (old faster).stretch.to
  claim every finish: Int {
    every task in 0..result.task_count() {
      result.offset_at(finish, task)
        == (old slower).offset_at(finish, task) + (old faster).offset_at(finish, task)
    }
  }

  proof empty_has_no_offsets(slower.stretch)
  proof empty_has_no_offsets(faster.stretch)
  if slower.stretch.from == slower.stretch.to { return faster }
  if faster.stretch.from == faster.stretch.to { return slower }

  (pairs, track_of_task) = distinct(List.filled_by(slower.track_of_task.size, task => {
    TrackPair { slower: slower.track_of_task[task], faster: faster.track_of_task[task] }
  }))

  (from, to) = (slower.stretch.from, faster.stretch.to)
  offsets_at_middle = slower.stretch.offsets_at(slower.stretch.to)
  halves = Halves {
    slower: take slower.stretch,
    faster: take faster.stretch,
    pairs,
    offsets_at_middle,
  }

  History { stretch: Stretch { from, to, tracks: :halved(Box.of(halves)) }, track_of_task }
}

// One of each different item, and where each of the items is among those.
fn distinct<T: Key + Copy>(items: [T]) -> (List<T>, List<u32>) {
  proved require items.size <= max_tasks
  claim result.1.size == items.size
  claim every at, position in result.1 {
    position < result.0.size and result.0[position] == items[at]
  }

  claim every item in result.0 { items.has(item) }

  var seen = Map<T, ()>(), positions = List<u32>()
  for at, item in items {
    invariant positions.size == at and seen.size <= at
    invariant every done, position in positions {
      position < seen.size and seen.keys()[position] == items[done]
    }

    invariant every key in seen.keys() { items.has(key) }

    positions.push(u32(seen.position_or_insert(item, ())))
  }

  (seen.keys(), positions)
}

// Every task's offset at one finish. It's looked up by track, which saves each plan from filling a
// list for the offsets as well as one for the durations.
pub type Offsets { of_track: List<Int>, track_of_task: [u32] }
  claim every track in @track_of_task { track < @of_track.size }

pub spec fn Offsets.task_count(self) -> Int { @track_of_task.size }

pub fn Offsets.of(self, task: Int) -> Int {
  proved require 0 <= task < @task_count()

  @of_track[@track_of_task[task]]
}

pub fn History.offsets_at(self, finish: Int) -> Offsets {
  claim result.task_count() == @task_count()
  claim every task in 0..@task_count() { result.of(task) == @offset_at(finish, task) }

  Offsets { of_track: @stretch.offsets_at(finish), track_of_task: @track_of_task }
}
