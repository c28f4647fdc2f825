part of holds

spec fn Hold.takes(self, position: Int) -> Bool {
  @slots.contains(position) and @slots.rank_of(position) < @count
}

pub spec fn Hold.fits(self, lines: Int) -> Bool {
  @first_line < @end_line <= lines and @job.unit is :video | :sound
}

pub spec fn Hold.is_part_of(self, fetch: Fetch) -> Bool {
  @job == fetch.job and every line in @first_line..@end_line {
    every position: Int {
      if @has(line, position) { fetch.reserves(line, position) }
    }
  }
}

pub spec fn is_held(fetch: Fetch, holds: [Hold], lines: Int) -> Bool {
  every line in 0..lines {
    every position: Int {
      if fetch.reserves(line, position) {
        any hold in holds { hold.job == fetch.job and hold.has(line, position) }
      }
    }
  }
}

// A fetch has all of its slots on some lines, and then its first few on one more.
proof fn reserved_lines(fetch: Fetch) {
  require fetch.width == fetch.slots.width()
  claim every line: Int {
    every position: Int {
      fetch.reserves(line, position) == is_in_rows(fetch, line, position)
    }
  }
}

spec fn is_in_rows(fetch: Fetch, line: Int, position: Int) -> Bool {
  (row, column) = (line - fetch.first_line, fetch.slots.rank_of(position))
  fetch.slots.contains(position)
    and row >= 0
    and column < fetch.width
    and (row < fetch.size / fetch.width
      or (row == fetch.size / fetch.width and column < fetch.size % fetch.width))
}

pub spec fn Sweep.is_sound(self) -> Bool {
  opaque

  (every hold in @holds { hold.fits(@lines) })
    and has_room(@held, @holds)
    and are_changes_of(@changes, @holds)
    and is_in_order(@changes)
    and @next <= @changes.size
    and is_swept(@held, @holds, @changes, @next)
    and every at, change in @changes { (at < @next) == (change.line < @line) }
}

spec fn has_room(held: [Masks], holds: [Hold]) -> Bool {
  every hold in holds { hold.slots.words.size <= held.size }
}

spec fn is_in_order(changes: [Change]) -> Bool {
  every later in 0..changes.size {
    every earlier in 0..later { changes[earlier].order() <= changes[later].order() }
  }
}

spec fn are_changes_of(changes: [Change], holds: [Hold]) -> Bool {
  (every change in changes {
    holds.get(change.index) is some(hold)
      and change.line == if change.starts { hold.first_line } else { hold.end_line }
  })
    and every index in 0..holds.size {
      is_made(changes, changes.size, index, true) and is_made(changes, changes.size, index, false)
    }
}

// Whether a hold's start or end is among the first `count` changes.
spec fn is_made(changes: [Change], count: Int, index: Int, starts: Bool) -> Bool {
  any at, change in changes {
    at < count and change.index == index and change.starts == starts
  }
}

spec fn is_on(changes: [Change], count: Int, index: Int) -> Bool {
  is_made(changes, count, index, true) and not is_made(changes, count, index, false)
}

// The masks have the slots of the holds that are on, and no two that have started clash.
spec fn is_swept(held: [Masks], holds: [Hold], changes: [Change], count: Int) -> Bool {
  opaque

  (every unit: Unit {
    every position: Int {
      gives(held, unit, position) == is_taken(holds, changes, count, unit, position)
    }
  })
    and every a, hold in holds {
      every b, other in holds {
        if a != b and is_made(changes, count, a, true) and is_made(changes, count, b, true) {
          not meet(hold, other)
        }
      }
    }
}

spec fn is_taken(holds: [Hold], changes: [Change], count: Int, unit: Unit, position: Int) -> Bool {
  any index, hold in holds {
    is_on(changes, count, index) and hold.job.unit == unit and hold.takes(position)
  }
}

spec fn meet(hold: Hold, other: Hold) -> Bool {
  hold.first_line < other.end_line
    and other.first_line < hold.end_line
    and any position: Int { hold.takes(position) and other.takes(position) }
}

spec fn is_changed(before: [Masks], after: [Masks], hold: Hold, starts: Bool) -> Bool {
  every position: Int { is_changed_at(before, after, hold, starts, position) }
}

spec fn is_changed_at(
  before: [Masks],
  after: [Masks],
  hold: Hold,
  starts: Bool,
  position: Int,
) -> Bool {
  (video, sound) = (gives(before, :video, position), gives(before, :sound, position))
  is_own = hold.takes(position)
  not (starts and is_own and (video or sound))
    and gives(after, :video, position)
      == (if is_own and hold.job.unit is :video { starts } else { video })
    and gives(after, :sound, position)
      == (if is_own and hold.job.unit is :sound { starts } else { sound })
}

proof fn change_keeps_swept(
  before: [Masks],
  after: [Masks],
  holds: [Hold],
  changes: [Change],
  count: Int,
) {
  require every hold in holds {
    hold.first_line < hold.end_line and hold.job.unit is :video | :sound
  }

  require are_changes_of(changes, holds), is_in_order(changes), 0 <= count < changes.size
  require is_swept(before, holds, changes, count)
  require is_changed(before, after, holds[changes[count].index], changes[count].starts)
  claim is_swept(after, holds, changes, count + 1)

  change = changes[count]
  changed = holds[change.index]
  prove every index, hold in holds { is_timely(changes, count, index, hold, change.order()) }

  prove every index in 0..holds.size {
    is_on(changes, count + 1, index)
      == if index == change.index { change.starts } else { is_on(changes, count, index) }
  }

  prove every unit: Unit {
    every position: Int {
      gives(after, unit, position) == is_taken(holds, changes, count + 1, unit, position)
    }
  } by {
    prove is_changed_at(before, after, changed, change.starts, position)
  }

  prove every index, other in holds {
    if change.starts and index != change.index and is_made(changes, count, index, true) {
      not meet(changed, other) and not meet(other, changed)
    }
  }
}

// Whether a hold's start and end have been made if they come before `order`, and not if after.
spec fn is_timely(changes: [Change], count: Int, index: Int, hold: Hold, order: Int) -> Bool {
  (start, end) = (2 * hold.first_line + 1, 2 * hold.end_line)
  (if is_made(changes, count, index, true) { start <= order } else { start >= order })
    and if is_made(changes, count, index, false) { end <= order } else { end >= order }
}

proof fn swept_is_held(held: [Masks], holds: [Hold], changes: [Change], count: Int, line: Int) {
  require are_changes_of(changes, holds), is_swept(held, holds, changes, count)
  require every at, change in changes { (at < count) == (change.line <= line) }
  claim are_held(held, holds, line)

  prove every index, hold in holds {
    is_made(changes, count, index, true) == (hold.first_line <= line)
      and is_made(changes, count, index, false) == (hold.end_line <= line)
  }
}
