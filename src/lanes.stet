// Assigns each return's guide arrow to a lane beside the text. Lane 0 is the nearest.
import ./returns { Return, are_nested }

// The returns are in the order that they're made, so inner ones come first and get inner lanes.
// One arrow can end at the character where the next starts, and those two can share a lane.
pub fn assign(arrows: [Return], size: Size) -> List<Size> {
  require every back in arrows { back.from < size }
  proved require are_nested(arrows)
  claim result.size == arrows.size

  // No two arrows share a point, whether in their lanes or on the way out to them and back.
  claim every later in 0..arrows.size {
    every earlier in 0..later {
      every x: Int {
        every y: Int {
          not (covers(arrows[earlier], result[earlier], x, y)
            and covers(arrows[later], result[later], x, y))
        }
      }
    }
  }

  // Where two arrows pass the same stretch of text, the later one runs further out.
  claim every later in 0..arrows.size {
    every earlier in 0..later {
      if run_alongside(arrows[earlier], arrows[later]) { result[earlier] < result[later] }
    }
  }

  // For the gap below each character, the first lane that's outside all the arrows so far.
  var free = List.filled(size, Size(0)), lanes = List<Size>()
  for done, back in arrows {
    invariant every i in 0..done {
      every gap in arrows[i].to..arrows[i].from { lanes[i] < free[gap] }
    }

    lane = take_lane(edit free, back)

    // Two arrows that run alongside each other both pass the gap below the lower of their tips.
    prove every i in 0..done {
      if run_alongside(arrows[i], back) { free[max(arrows[i].to, back.to)] == lane + 1 }
    }

    lanes.push(lane)
  }

  lanes
}

fn take_lane(edit free: List<Size>, back: Return) -> Size {
  claim free.size == (old free).size
  claim every gap in 0..free.size {
    if back.to <= gap < back.from {
      (old free)[gap] <= result and free[gap] == result + 1
    } else {
      free[gap] == (old free)[gap]
    }
  }

  var lane = 0
  for gap in back.to..back.from { lane = max(lane, free[gap]) }
  for gap in back.to..back.from { free[gap] = lane + 1 }
  lane
}

spec fn run_alongside(a: Return, b: Return) -> Bool { a.to < b.from and b.to < a.from }

// Whether an arrow passes through a point, where x counts lanes, and y counts half characters from
// the top. It leaves from the upper half of one character, and arrives at the lower half of
// another.
spec fn covers(back: Return, lane: Int, x: Int, y: Int) -> Bool {
  (start, tip) = (2 * back.from, 2 * back.to + 1)
  (x == lane and tip <= y <= start) or (x <= lane and (y == start or y == tip))
}
