// Chooses a series of symbols for each run of long returns.
import ./returns { Run }
import ./symbols { Series }

// No series can mark the run at this index, which has to use one from level `lowest` on.
pub data NoSeries { run: Size, lowest: Size }

fn top(run: Run) -> Size {
  claim result == run.last()

  run[run.size - 1]
}

// Returns a level for each run. The runs are in the order that they're followed, so one encloses
// an earlier one if it ends higher up: its mark there waits all the while that the other is read.
//
// As in textbooks, the innermost runs take the first series, and a series is passed over if it's
// too short, as 上 中 下 is for a run of four.
pub fn assign(runs: [Run], levels: [Series]) -> List<Size> {
  claim if succeeds {
    result.size == runs.size and every i in 0..runs.size {
      result[i] < levels.size and runs[i].size <= levels[result[i]].size
    }
  }

  // A run that encloses another has a later series.
  claim if succeeds {
    every outer in 0..runs.size {
      every inner in 0..outer {
        if top(runs[outer]) < top(runs[inner]) { result[outer] > result[inner] }
      }
    }
  }

  // For each level, the furthest down the text that one of its runs has ended, or 0 if none has.
  var furthest = List.filled(levels.size, 0), assigned = List<Size>()
  for index, run in runs {
    invariant every i in 0..index {
      assigned[i] < furthest.size and top(runs[i]) <= furthest[assigned[i]]
    }

    var lowest = 0
    if furthest.find_last_where(end => end > top(run)) is some(enclosed) { lowest = enclosed + 1 }
    offset = levels[lowest..].find_where(series => series.size >= run.size)
      else fail NoSeries { run: index, lowest }

    level = lowest + offset
    furthest[level] = max(furthest[level], top(run))
    assigned.push(level)
  }

  assigned
}
