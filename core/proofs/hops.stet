part of hops

pub spec fn is_free(line: [Use], line_slots: Int, slot: Int) -> Bool {
  line_slots >= 1 and line.get(slot % line_slots) == Use.free
}

pub spec fn has_free_slot(cursor: Cursor) -> Bool {
  line_slots = cursor.reserved.line_slots
  cursor.slot < cursor.stretch_end and any position in 0..line_slots {
    is_free(cursor.reserved.line_of(cursor.pattern), line_slots, position)
  }
}

// Whether `end` is the first free slot from `start`.
spec fn is_stall(line: [Use], line_slots: Int, start: Int, end: Int) -> Bool {
  start <= end
    and is_free(line, line_slots, end)
    and every slot in start..end { not is_free(line, line_slots, slot) }
}

proof fn stall_repeats(line: [Use], line_slots: Int, slot: Int, start: Int, end: Int) {
  require line_slots >= 1, slot >= 0, start >= 0

  spec position = slot % line_slots
  claim if is_stall(line, line_slots, position + start, position + end) {
    is_stall(line, line_slots, slot + start, slot + end)
  }

  prove every later in slot + start..slot + end + 1 {
    is_free(line, line_slots, later) == is_free(line, line_slots, position + later - slot)
  }
}

// Whether each hop makes one more access than the one a line before it.
spec fn are_hops(hops: [Hop], line: [Use], line_slots: Int, spacing: Int) -> Bool {
  line_slots >= 1 and every index, hop in hops {
    is_hop(
      hop,
      if index < line_slots { 0 } else { Int(hops[index - line_slots].slots) },
      line,
      line_slots,
      spacing,
      index % line_slots,
    )
  }
}

spec fn is_hop(
  hop: Hop,
  shorter: Int,
  line: [Use],
  line_slots: Int,
  spacing: Int,
  position: Int,
) -> Bool {
  is_stall(line, line_slots, position + shorter + spacing, position + hop.slots - 1)
    and hop.position == (position + hop.slots) % line_slots
}

proof fn one_more_hop(
  hops: [Hop],
  single: [Hop],
  line: [Use],
  line_slots: Int,
  spacing: Size,
  longer: Hop,
) {
  require are_hops(hops, line, line_slots, spacing), are_hops(single, line, line_slots, spacing)
  require hops.size >= single.size == line_slots

  spec shorter = hops[hops.size - line_slots]

  require single.get(shorter.position) is some(last)
    and longer.slots == shorter.slots + last.slots
    and longer.position == last.position

  claim are_hops(hops + [longer], line, line_slots, spacing)

  position = hops.size % line_slots
  next = single[shorter.position]
  stall_repeats(line, line_slots, position + shorter.slots, spacing, next.slots - 1)
  reservations.positions_add(position + shorter.slots, next.slots, line_slots)
}

// How long `count` accesses take from a position.
spec fn slots_for(hops: [Hop], line_slots: Int, position: Int, count: Int) -> Int {
  if count > 0 and hops.get((count - 1) * line_slots + position) is some(hop) {
    hop.slots
  } else {
    0
  }
}

// Whether one of the first `count` accesses from a position is in this slot.
spec fn has_access(hops: [Hop], line_slots: Int, position: Int, count: Int, slot: Int) -> Bool {
  count > 0
    and (slots_for(hops, line_slots, position, count) == slot + 1
      or has_access(hops, line_slots, position, count - 1, slot))
}

spec fn are_masks(
  masks: [u64; 2],
  hops: [Hop],
  line_slots: Int,
  position: Int,
  count: Int,
) -> Bool {
  every slot in 0..mask_slots {
    in_pair(masks, slot) == has_access(hops, line_slots, position, count, slot)
  }
}

spec fn is_table(hops: [Hop], masks: [[u64; 2]], line: [Use], spacing: Int) -> Bool {
  opaque

  hops.size == most_accesses * masks.size
    and are_hops(hops, line, masks.size, spacing)
    and every position, pair in masks { are_masks(pair, hops, masks.size, position, most_accesses) }
}

spec fn Table.slots(self, position: Int, count: Int) -> Int {
  slots_for(@hops, @line_slots, position, count)
}

proof fn hop_in_table(table: Table, position: Int, count: Int) {
  require 0 <= position < table.line_slots, 1 <= count <= most_accesses

  spec index = (count - 1) * table.line_slots + position
  claim table.hops.get(index) is some(hop)
    and is_hop(
      hop,
      table.slots(position, count - 1),
      table.line,
      table.line_slots,
      table.spacing,
      position,
    )
  claim table.slots(position, count - 1) < table.slots(position, count)
}

// Later accesses come after the first `count`.
proof fn later_accesses(table: Table, position: Int, count: Int, more: Int) {
  require 0 <= position < table.line_slots, 0 <= count <= more <= most_accesses
  decreases more
  claim table.slots(position, count) <= table.slots(position, more)
  claim every slot in 0..table.slots(position, count) {
    has_access(table.hops, table.line_slots, position, more, slot)
      == has_access(table.hops, table.line_slots, position, count, slot)
  }

  if more > count { later_accesses(table, position, count, more - 1) }
}

// The rules give a step the accesses that the table has.
proof fn accesses_follow_rules(
  table: Table,
  run: Run,
  delay: Size,
  index: Int,
  start: Int,
  end: Int,
  count: Int,
  flipped: Int,
) {
  require run.rests(index, start, flipped), index < run.steps.size, start >= 0

  spec (step, position) = (run.steps[index], start % table.line_slots)

  require table.line_slots >= 1,
    0 <= count <= most_accesses,
    count <= rules.accesses_of(step),
    rules.accesses_of(step) > 0
  require table.spacing == rules.pause_of(step) + delay, run.has_delay(start, end, delay, index + 1)
  require reservations.follow(run.uses, table.line, table.line_slots, start, end)

  spec now = start + table.slots(position, count)

  require now <= end
  decreases count

  claim if count < rules.accesses_of(step) {
    run.reaches(rules.Request { step: index, made: count, since: now, flipped }, now)
  } else {
    run.rests(index + 1, now, flipped)
  }

  claim every slot in start..now {
    run.serves(slot) == has_access(table.hops, table.line_slots, position, count, slot - start)
  }

  claim every slot: Int {
    if has_access(table.hops, table.line_slots, position, count, slot) { start + slot < now }
  }

  if count > 0 {
    earlier = start + table.slots(position, count - 1)
    hop_in_table(table, position, count)
    accesses_follow_rules(table, run, delay, index, start, end, count - 1, flipped)
    stall_repeats(
      table.line,
      table.line_slots,
      start,
      earlier - start + table.spacing,
      now - start - 1,
    )

    request = rules.Request { step: index, made: count - 1, since: earlier, flipped }
    rules.waits_through(run, request, earlier, now - 1)
    rules.one_slot(run, now - 1)
  }
}

proof fn hop_follows_rules(
  table: Table,
  briefs: [Brief],
  course: Course,
  step: Int,
  now: Int,
  accesses: Int,
) {
  require table.suits(briefs, course),
    is_along(briefs, course, step, now, accesses),
    step < briefs.size

  spec (count, position) = (Int(briefs[step].count), now % table.line_slots)
  spec slots = table.slots(position, count)

  require 1 <= count <= most_accesses, briefs[step].pause == course.pause, now + slots <= course.end

  claim is_along(briefs, course, step + 1, now + slots, accesses + count)
  claim table.hops.get((count - 1) * table.line_slots + position) is some(hop)
    and hop.position == (now + slots) % table.line_slots
  claim every slot in 0..min(slots, mask_slots) {
    in_pair(table.masks[position], slot) == course.run.serves(now + slot)
  }

  accesses_follow_rules(
    table,
    course.run,
    course.delay,
    course.first + step,
    now,
    course.end,
    count,
    course.flipped,
  )
  later_accesses(table, position, count, most_accesses)
}

proof fn hop_is_marked(run: Run, before: Page, page: Page, now: Int, masks: [u64; 2], slots: Int) {
  require run.has_page(before, now), page.is_like(before), 0 <= slots <= mask_slots
  require now + slots <= page.end
  require every slot in 0..slots { in_pair(masks, slot) == run.serves(now + slot) }
  require every slot: Int {
    page.has(slot) == (before.has(slot) or (slot - now < slots and in_pair(masks, slot - now)))
  }

  claim run.has_page(page, now + slots)
}

proof fn work_follows_rules(
  briefs: [Brief],
  course: Course,
  page: Page,
  step: Int,
  now: Int,
  line_slots: Int,
) {
  spec run = course.run

  require script.are_briefs(briefs, run.steps, course.first),
    0 <= step < briefs.size,
    briefs[step].count == 0
  require run.rests(course.first + step, now, course.flipped), now >= 0, line_slots >= 1

  spec (pause, index) = (Int(briefs[step].pause), course.first + step)
  claim run.rests(index + 1, now + pause, course.flipped)
    and if run.has_page(page, now) { run.has_page(page, now + pause) }
  claim rules.served_before(run.steps, index + 1) == rules.served_before(run.steps, index)
  claim (now % line_slots + pause) % line_slots == (now + pause) % line_slots

  rules.works_through(
    run,
    rules.Request { step: index, since: now, flipped: course.flipped },
    now,
    now + pause,
  )
}
