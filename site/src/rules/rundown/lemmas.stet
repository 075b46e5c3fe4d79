// Steps that the proofs about a rundown need. None of this runs.
part of rundown

// A segment starts where it did, if those before it take the time that they did.
proof fn same_starts(before: [Segment], after: [Segment], index: Int) {
  require is_end_to_end(before), is_end_to_end(after), 0 <= index < min(before.size, after.size)
  require every i in 0..index { before[i].airtime() == after[i].airtime() }
  claim every i in 0..=index { before[i].start == after[i].start }

  if index > 0 { same_starts(before, after, index - 1) }
}

// Extra time for a break that has yet to start changes nothing that's on `now`.
pub proof fn extra_time_is_ahead(before: Rundown, after: Rundown, id: Int, extra: Int, now: Int) {
  require now >= 0, after.sets_extra(before, id, extra)
  require before.is_to_come(id, now)
  claim every slot: Slot {
    if slot.start <= now and before.offers(slot) { after.offers(slot) }
  }

  claim after.could_take_standby(now) == before.could_take_standby(now)
  claim after.is_to_come(id, now)

  index = before.index_of(id)
  same_starts(before.segments, after.segments, index)
}

// Giving a break its extra time and then taking that off leaves the rundown as it was.
pub proof fn extra_time_undone(first: Rundown, longer: Rundown, last: Rundown, id: Int) {
  require every was in first.segments {
    was.id != id or has_extra(break_timing(was), break_timing(was), 0)
  }

  require longer.sets_extra(first, id, 30), last.sets_extra(longer, id, 0)
  claim last == first

  if first.segments.size > 0 {
    same_starts(first.segments, last.segments, first.segments.size - 1)
  }
}

// Canceling or restoring a break that has yet to start changes nothing that's on `now`.
pub proof fn canceling_is_ahead(
  before: Rundown,
  after: Rundown,
  id: Int,
  is_canceled: Bool,
  now: Int,
) {
  require now >= 0, after.sets_canceled(before, id, is_canceled)
  require before.has_break_after(id, now)
  claim every slot: Slot {
    if slot.start <= now and before.offers(slot) { after.offers(slot) }
  }

  claim after.could_take_standby(now) == before.could_take_standby(now)
  claim after.has_break_after(id, now)

  index = before.index_of(id)
  same_starts(before.segments, after.segments, index)
}

// Restoring a break and then canceling it leaves the rundown as it was.
pub proof fn restoring_undone(first: Rundown, restored: Rundown, last: Rundown, id: Int) {
  require every was in first.segments { was.id != id or break_timing(was).is_canceled }
  require restored.sets_canceled(first, id, false), last.sets_canceled(restored, id, true)
  claim last == first

  if first.segments.size > 0 {
    same_starts(first.segments, last.segments, first.segments.size - 1)
  }
}
