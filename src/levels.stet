// Chooses a series of symbols for each run of long returns.
import ./returns { Run }
import ./symbols { Series }

// No series can mark the run at this index, which has to use one from level `lowest` on.
pub data NoSeries { run: Size, lowest: Size }

pub fn top(run: Run) -> Size {
  claim result == run.last()

  run[run.size - 1]
}

// Whether these levels, one for each run, keep the rules. The runs are in the order that they're
// followed, so one encloses an earlier one if it ends higher up: its mark there waits all the while
// that the other is read.
pub spec fn fits(runs: [Run], levels: [Series], chosen: [Size]) -> Bool {
  chosen.size == runs.size
    and every i in 0..runs.size { can_take(runs, levels, chosen, i, chosen[i]) }
}

// Whether a run may have this level, given those chosen for the runs before it. The series has to
// have enough symbols, and come after that of each run that this one encloses.
pub spec fn can_take(runs: [Run], levels: [Series], chosen: [Size], run: Int, level: Int) -> Bool {
  0 <= run < runs.size
    and run <= chosen.size
    and 0 <= level < levels.size
    and runs[run].size <= levels[level].size
    and every inner in 0..run {
      if top(runs[run]) < top(runs[inner]) { chosen[inner] < level }
    }
}

// Returns a level for each run. As in textbooks, the innermost runs take the first series, and a
// series is passed over if it's too short, as 上 中 下 is for a run of four.
pub fn assign(runs: [Run], levels: [Series]) -> List<Size> {
  claim never panics
  claim if succeeds { fits(runs, levels, result) }

  // No series that would do is passed over.
  claim if succeeds {
    every i in 0..runs.size {
      every level in 0..result[i] { not can_take(runs, levels, result, i, level) }
    }
  }

  // It only fails if there's no way at all to choose the levels.
  claim every other: List<Size> {
    if fits(runs, levels, other) { succeeds }
  }

  claim if fails NoSeries { run, .. } { run < runs.size }

  // For each level, the furthest down the text that one of its runs has ended, or 0 if none has.
  var furthest = List.filled(levels.size, 0), assigned = List<Size>()
  for index, run in runs {
    invariant every i in 0..index {
      assigned[i] < furthest.size and top(runs[i]) <= furthest[assigned[i]]
    }

    invariant every level, end in furthest {
      end == 0 or any i in 0..index { assigned[i] == level and top(runs[i]) == end }
    }

    invariant every i in 0..index {
      every level in 0..assigned[i] { not can_take(runs, levels, assigned, i, level) }
    }

    invariant every other: List<Size> {
      if fits(runs, levels, other) {
        every i in 0..index { assigned[i] <= other[i] }
      }
    }

    var lowest = 0
    if furthest.find_last_where(end => end > top(run)) is some(enclosed) { lowest = enclosed + 1 }

    offset = levels[lowest..].find_where(series => series.size >= run.size)
      else fail NoSeries { run: index, lowest }

    level = lowest + offset
    furthest[level] = max(furthest[level], top(run))
    assigned.push(level)
  }

  assigned
}
