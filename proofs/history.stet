// Why a plan needn't read the stretches that its finish isn't in, why its sums fit in an Int,
// and why sharing tracks loses no move.

part of history

// A duration changes by at most one for each unit of the finish.
proof fn stays_within(moves: [Move], from: Int, to: Int, finish: Int) {
  require to <= from, are_in_order(moves, from, to)
  claim to - from <= moves.sum(move => move.offset_at(finish)) <= from - to

  if moves.last() is some(last) {
    stays_within(moves[..moves.size - 1], from, last.from, finish)
  }
}

proof fn only_moves_inside(stretch: Stretch, finish: Int) {
  claim every track: Int {
    stretch.to - stretch.from <= stretch.offset_at(finish, track) <= stretch.from - stretch.to
  }

  claim if finish >= stretch.from {
    every track: Int { stretch.offset_at(finish, track) == 0 }
  }

  claim if finish <= stretch.to {
    every track: Int {
      stretch.offset_at(finish, track) == stretch.offset_at(stretch.to, track)
    }
  }

  match stretch.tracks {
    :listed(tracks) => prove every moves in tracks {
      stretch.to - stretch.from
        <= moves.sum(move => move.offset_at(finish))
        <= stretch.from - stretch.to
    } by {
      stays_within(moves, stretch.from, stretch.to, finish)
    }
    :halved(halves) => {
      only_moves_inside(halves.slower, finish)
      only_moves_inside(halves.slower, stretch.to)
      only_moves_inside(halves.faster, finish)
    }
  }
}

proof fn empty_has_no_offsets(stretch: Stretch) {
  claim if stretch.from == stretch.to {
    every finish: Int {
      every track: Int { stretch.offset_at(finish, track) == 0 }
    }
  }
}

// Whether a path goes down from the stretch, through each half that the finish is in.
spec fn Stretch.leads_through(self, path: [read Halves], finish: Int) -> Bool {
  every at, passed in path {
    @half_after(path[..at], finish).tracks is :halved(halves) and halves.value == passed
  }
}

spec fn Stretch.half_after(self, path: [read Halves], finish: Int) -> Stretch {
  if path.last() is some(halves) { halves.half_with(finish) } else { self }
}

// Whether these histories together have every task's offsets, just as the recorder does.
spec fn Recorder.is_kept_by(self, past: [PastStretch], latest: History) -> Bool {
  every finish: Int {
    every task in 0..@task_count() {
      offset_in(past, finish, task) + latest.offset_at(finish, task) == @offset_at(finish, task)
    }
  }
}
