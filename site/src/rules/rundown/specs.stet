// The words that claims use about a rundown. None of this runs. It has its own numbers, and calls
// as little of the code as it can, so that one slip can't change both.
part of rundown

// The break that goes by a segment's id is its standby break if it has one, or else the segment.
spec fn break_start(segment: Segment) -> Int { segment.start + (segment.standby?.offset else 0) }

spec fn break_timing(segment: Segment) -> Timing { segment.standby?.timing else segment.timing }

spec fn with_break_timing(segment: Segment, timing: Timing) -> Segment {
  standby = segment.standby else return Segment { ..segment, timing }
  Segment { ..segment, standby: Standby { ..standby, timing } }
}

spec fn is_end_to_end(segments: [Segment]) -> Bool {
  every j, later in segments {
    later.start == (if j == 0 { 0 } else { segments[j - 1].start + segments[j - 1].airtime() })
      and every i in 0..j { segments[i].start + segments[i].airtime() <= later.start }
  }
}

spec fn has_own_ids(segments: [Segment]) -> Bool {
  every j, later in segments {
    later.id < segments.size and every i in 0..j { segments[i].id != later.id }
  }
}

// A standby break is within a stoppage, and is over ten seconds before that is.
spec fn holds_its_standby(segment: Segment) -> Bool {
  if segment.standby is some(standby) {
    segment.kind is :stoppage(_)
      and not segment.timing.is_canceled
      and standby.offset + standby.timing.length + 10 <= segment.timing.length
  } else {
    true
  }
}

spec fn is_at_most_30_over(segment: Segment) -> Bool {
  segment.timing.length <= segment.timing.allotted + 30
    and break_timing(segment).length <= break_timing(segment).allotted + 30
}

// Whether the segment would still keep those two rules, if its break had this timing.
spec fn could_have(segment: Segment, timing: Timing) -> Bool {
  retimed = with_break_timing(segment, timing)
  holds_its_standby(retimed) and is_at_most_30_over(retimed)
}

// Whether the segment would still hold any standby break that it has, after this change to it.
spec fn could_hold(segment: Segment, change: Change) -> Bool {
  standby = segment.standby else return true
  spare = segment.timing.length - (standby.offset + standby.timing.allotted + 10)
  match change {
    :cancel | :restore => true
    :add_time => spare >= 30
    :drop_time => spare >= 0
  }
}

spec fn stoppages_lead_to_play(segments: [Segment]) -> Bool {
  every i, segment in segments {
    segment.kind is not :stoppage(_) or (i + 1 < segments.size and segments[i + 1].kind is :play(_))
  }
}

// Whether nothing but standby breaks has changed, so that the game and every other break are as
// they were.
pub spec fn Rundown.is_timed_as(self, before: Rundown) -> Bool {
  @segments.size == before.segments.size and every i, segment in @segments {
    segment == Segment { ..before.segments[i], standby: segment.standby }
  }
}

// Whether the same stoppages have standby breaks, and none of those or their breaks has slid.
pub spec fn Rundown.keeps_standbys(self, before: Rundown) -> Bool {
  before.segments.size <= @segments.size and every i, segment in @segments {
    if i < before.segments.size and before.segments[i].standby is some(was) {
      segment.id == before.segments[i].id
        and segment.start == before.segments[i].start
        and segment.standby?.offset == was.offset
    } else {
      segment.standby is none
    }
  }
}

// Whether each break that there was is still allotted the same length.
pub spec fn Rundown.allots_as(self, before: Rundown) -> Bool {
  every was in before.segments {
    any segment in @segments {
      segment.id == was.id
        and segment.timing.allotted == was.timing.allotted
        and (was.standby is none
          or segment.standby?.timing.allotted == was.standby?.timing.allotted)
    }
  }
}

// Whether no timing has changed but that of the break with this id, and the rest have only slid.
pub spec fn Rundown.retimes(self, before: Rundown, id: Int) -> Bool {
  @bulletins == before.bulletins
    and @segments.size == before.segments.size
    and every i, was in before.segments {
      slid = Segment { ..was, start: @segments[i].start }
      @segments[i]
        == if was.id == id { with_break_timing(slid, break_timing(@segments[i])) } else { slid }
    }
}

// Whether the break with this id has had just this change, and the rest have only slid.
pub spec fn Rundown.makes_change(self, before: Rundown, id: Int, change: Change) -> Bool {
  @retimes(before, id) and every i, was in before.segments {
    was.id != id or is_changed(break_timing(@segments[i]), break_timing(was), change)
  }
}

spec fn is_changed(timing: Timing, was: Timing, change: Change) -> Bool {
  match change {
    :cancel => timing == Timing { ..was, is_canceled: true }
    :restore => timing == Timing { ..was, is_canceled: false }
    :add_time =>
      timing == Timing { ..was, length: timing.length } and timing.length == was.allotted + 30
    :drop_time => timing == Timing { ..was, length: was.allotted }
  }
}

pub spec fn Rundown.has_no_standby_after(self, time: Int) -> Bool {
  every segment in @segments { segment.standby is none or segment.start <= time }
}

// Whether this segment starts after every other that has a standby break, and so can't slide one.
pub spec fn Rundown.is_past_standbys(self, id: Int) -> Bool {
  every segment in @segments {
    segment.id != id or segment.standby is not none or @has_no_standby_after(segment.start - 1)
  }
}

pub spec fn Rundown.is_standby(self, id: Int) -> Bool {
  any segment in @segments { segment.id == id and segment.standby is not none }
}

// Whether the stoppage with this id has a standby break that starts at `time`, or was to.
pub spec fn Rundown.has_standby_at(self, id: Int, time: Int) -> Bool {
  any segment in @segments {
    segment.id == id and segment.standby is some(standby) and segment.start + standby.offset == time
  }
}

pub spec fn Rundown.has_standby_to_come(self, now: Int) -> Bool {
  any segment in @segments {
    segment.standby is some(standby) and now < segment.start + standby.offset
  }
}

// Whether the shortest standby break would fit, if it were called at `now`.
pub spec fn Rundown.could_take_standby(self, now: Int) -> Bool {
  now + 70 <= closing_time and not @has_news_at(now) and any segment in @segments {
    segment.kind is :stoppage(_)
      and segment.standby is none
      and segment.start <= now <= segment.start + segment.airtime() - 80
  }
}

pub spec fn Rundown.has_play_at(self, time: Int) -> Bool {
  any segment in @segments {
    segment.kind is :play(_) and segment.start <= time < segment.start + segment.airtime()
  }
}

pub spec fn Rundown.has_news_at(self, time: Int) -> Bool {
  any bulletin in @bulletins { bulletin.start <= time < bulletin.end }
}

// Whether there's a break with just this airtime, which nothing keeps from starting.
pub spec fn Rundown.offers(self, slot: Slot) -> Bool {
  slot.start + slot.length <= closing_time
    and not @has_news_at(slot.start)
    and any segment in @segments { is_open_as(segment, slot) }
}

// Whether the break with this id starts after `time`, canceled or not.
pub spec fn Rundown.starts_after(self, id: Int, time: Int) -> Bool {
  any segment in @segments { segment.id == id and time < break_start(segment) }
}

// Whether the break with this id has no airtime from `time` on.
pub spec fn Rundown.is_done_with(self, id: Int, time: Int) -> Bool {
  every segment in @segments {
    segment.id != id
      or break_timing(segment).is_canceled
      or break_start(segment) + break_timing(segment).length <= time
  }
}

spec fn is_open_as(segment: Segment, slot: Slot) -> Bool {
  timing = break_timing(segment)
  segment.id == slot.id
    and (slot.is_standby or segment.kind is :commercials(_))
    and slot.is_standby == (segment.standby is not none)
    and not timing.is_canceled
    and timing.missed is none
    and break_start(segment) == slot.start
    and timing.length == slot.length
}
