// Steps that the proofs about a rundown need. None of this runs.
part of rundown

// A segment starts where it did, if those before it take the time that they did.
proof fn same_starts(before: [Segment], after: [Segment], index: Int) {
  require is_end_to_end(before), is_end_to_end(after), 0 <= index < min(before.size, after.size)
  require every i in 0..index { before[i].airtime() == after[i].airtime() }
  claim every i in 0..=index { before[i].start == after[i].start }

  if index > 0 { same_starts(before, after, index - 1) }
}

// A change to a break that has yet to start changes nothing that's on `now`.
pub proof fn change_is_ahead(before: Rundown, after: Rundown, id: Int, now: Int) {
  require now >= 0, after.retimes(before, id), before.starts_after(id, now)
  claim every slot: Slot {
    if slot.start <= now and before.offers(slot) { after.offers(slot) }
  }

  claim after.could_take_standby(now) == before.could_take_standby(now)
  claim after.starts_after(id, now)

  index = before.index_of(id)
  same_starts(before.segments, after.segments, index)
}

// Changing a break and then giving it back its timing leaves the rundown as it was.
pub proof fn change_undone(first: Rundown, changed: Rundown, last: Rundown, id: Int) {
  require changed.retimes(first, id), last.retimes(changed, id)
  require every i, was in first.segments {
    was.id != id or break_timing(last.segments[i]) == break_timing(was)
  }

  claim last == first

  if first.segments.size > 0 {
    same_starts(first.segments, last.segments, first.segments.size - 1)
  }
}
