// The evening's segments, end to end. Whenever one changes length, those after it slide.
import ./breaks { Slot, are_in_order }
import ./clock { Span, closing_time }
import ./schedule
import ./segments { Loss, Part, Segment, Standby }

// What the coordinator may add to a break.
pub const extra_time = 30

// A standby break starts this long after it's called, and ends at least this long before play.
const standby_notice = 10
const standby_margin = 10

const shortest_standby = 60
const longest_standby = 120
const standby_step = 15

// News doesn't move anything. The game goes on underneath a bulletin, unseen.
pub type Rundown {
  pub readonly segments: List<Segment> = [],
  pub readonly bulletins: List<Span> = [],
}
  claim is_end_to_end(@segments)
  claim has_own_ids(@segments)
  claim every segment in @segments { holds_its_standby(segment) }
  claim stoppages_lead_to_play(@segments)
  // No break ever has more than 30 seconds of the coordinator's extra time.
  claim every segment in @segments { is_at_most_30_over(segment) }

spec fn is_end_to_end(segments: [Segment]) -> Bool {
  every j, later in segments {
    later.start == (if j == 0 { 0 } else { segments[j - 1].start + segments[j - 1].airtime() })
      and every i in 0..j { segments[i].start + segments[i].airtime() <= later.start }
  }
}

spec fn has_own_ids(segments: [Segment]) -> Bool {
  every j, later in segments {
    later.id < segments.size and every i in 0..j { segments[i].id != later.id }
  }
}

// A standby break is within a stoppage, and is over ten seconds before that is.
spec fn holds_its_standby(segment: Segment) -> Bool {
  if segment.standby is some(standby) {
    segment.kind is :stoppage(_)
      and not segment.is_canceled
      and standby.offset + standby.length + 10 <= segment.length
  } else {
    true
  }
}

// Whether it would still hold its standby break, if that had `extra` seconds.
spec fn could_hold(segment: Segment, extra: Int) -> Bool {
  if segment.standby is some(standby) {
    standby.offset + standby.allotted + extra + 10 <= segment.length
  } else {
    true
  }
}

spec fn is_at_most_30_over(segment: Segment) -> Bool {
  segment.length <= segment.allotted + 30
    and if segment.standby is some(standby) {
      standby.length <= standby.allotted + 30
    } else {
      true
    }
}

spec fn stoppages_lead_to_play(segments: [Segment]) -> Bool {
  every i, segment in segments {
    segment.kind is not :stoppage(_) or (i + 1 < segments.size and segments[i + 1].kind is :play(_))
  }
}

// Whether nothing but standby breaks has changed, so that the game and every other break are as
// they were.
pub spec fn Rundown.is_timed_as(self, before: Rundown) -> Bool {
  @segments.size == before.segments.size and every i, segment in @segments {
    segment == Segment { ..before.segments[i], standby: segment.standby }
  }
}

// Whether the same stoppages have standby breaks, and none of those or their breaks has slid.
pub spec fn Rundown.keeps_standbys(self, before: Rundown) -> Bool {
  before.segments.size <= @segments.size and every i, segment in @segments {
    if i < before.segments.size and before.segments[i].standby is some(was) {
      segment.id == before.segments[i].id
        and segment.start == before.segments[i].start
        and segment.standby?.offset == was.offset
    } else {
      segment.standby is none
    }
  }
}

// Whether each break that there was is still allotted the same length.
pub spec fn Rundown.allots_as(self, before: Rundown) -> Bool {
  every was in before.segments {
    any segment in @segments {
      segment.id == was.id
        and segment.allotted == was.allotted
        and (was.standby is none or segment.standby?.allotted == was.standby?.allotted)
    }
  }
}

// Whether the break with this id now has `extra` seconds, and the rest have done nothing but slide.
pub spec fn Rundown.sets_extra(self, before: Rundown, id: Int, extra: Int) -> Bool {
  @bulletins == before.bulletins
    and @segments.size == before.segments.size
    and every i, was in before.segments {
      if was.id == id {
        has_extra(@segments[i], was, extra)
      } else {
        @segments[i] == Segment { ..was, start: @segments[i].start }
      }
    }
}

spec fn has_extra(segment: Segment, was: Segment, extra: Int) -> Bool {
  match was.standby {
    some(held) => segment == Segment { ..was, start: segment.start, standby: segment.standby }
      and segment.standby is some(standby)
      and standby == Standby { ..held, length: standby.length }
      and standby.length == held.allotted + extra
    none => segment == Segment { ..was, start: segment.start, length: segment.length }
      and segment.length == was.allotted + extra
  }
}

// Whether the break with this id is now canceled, or restored, and the rest have only slid.
pub spec fn Rundown.sets_canceled(self, before: Rundown, id: Int, is_canceled: Bool) -> Bool {
  @bulletins == before.bulletins
    and @segments.size == before.segments.size
    and every i, was in before.segments {
      if was.id == id {
        is_marked(@segments[i], was, is_canceled)
      } else {
        @segments[i] == Segment { ..was, start: @segments[i].start }
      }
    }
}

spec fn is_marked(segment: Segment, was: Segment, is_canceled: Bool) -> Bool {
  match was.standby {
    some(held) => segment
      == Segment { ..was, start: segment.start, standby: Standby { ..held, is_canceled } }
    none => segment == Segment { ..was, start: segment.start, is_canceled }
  }
}

pub spec fn Rundown.has_no_standby_after(self, time: Int) -> Bool {
  every segment in @segments { segment.standby is none or segment.start <= time }
}

// Whether this segment starts after every other that has a standby break, and so can't slide one.
pub spec fn Rundown.is_past_standbys(self, id: Int) -> Bool {
  every segment in @segments {
    segment.id != id or segment.standby is not none or @has_no_standby_after(segment.start - 1)
  }
}

pub spec fn Rundown.is_standby(self, id: Int) -> Bool {
  any segment in @segments { segment.id == id and segment.standby is not none }
}

// Whether the stoppage with this id has a standby break that starts at `time`, or was to.
pub spec fn Rundown.has_standby_at(self, id: Int, time: Int) -> Bool {
  any segment in @segments {
    segment.id == id and segment.standby is some(standby) and segment.start + standby.offset == time
  }
}

pub spec fn Rundown.has_standby_to_come(self, now: Int) -> Bool {
  any segment in @segments {
    segment.standby is some(standby) and now < segment.start + standby.offset
  }
}

// Whether the shortest standby break would fit, if it were called at `now`.
pub spec fn Rundown.could_take_standby(self, now: Int) -> Bool {
  now + 70 <= closing_time and not @has_news_at(now) and any segment in @segments {
    segment.kind is :stoppage(_)
      and segment.standby is none
      and segment.start <= now <= segment.start + segment.airtime() - 80
  }
}

pub spec fn Rundown.has_play_at(self, time: Int) -> Bool {
  any segment in @segments {
    segment.kind is :play(_) and segment.start <= time < segment.start + segment.airtime()
  }
}

pub spec fn Rundown.has_news_at(self, time: Int) -> Bool {
  any bulletin in @bulletins { bulletin.start <= time < bulletin.end }
}

// Whether there's a break with just this airtime, which nothing keeps from starting.
pub spec fn Rundown.offers(self, slot: Slot) -> Bool {
  slot.start + slot.length <= closing_time
    and not @has_news_at(slot.start)
    and any segment in @segments { is_open_as(segment, slot) }
}

// Whether the break with this id starts after `time`, and isn't canceled.
pub spec fn Rundown.is_to_come(self, id: Int, time: Int) -> Bool {
  any segment in @segments {
    segment.id == id and match segment.standby {
      some(standby) => not standby.is_canceled and time < segment.start + standby.offset
      none => not segment.is_canceled and time < segment.start
    }
  }
}

// Whether there's a break with this id that starts after `time`, canceled or not.
pub spec fn Rundown.has_break_after(self, id: Int, time: Int) -> Bool {
  any segment in @segments {
    segment.id == id and match segment.standby {
      some(standby) => time < segment.start + standby.offset
      none => segment.kind is :commercials(_) and time < segment.start
    }
  }
}

// Whether the break with this id has no airtime from `time` on.
pub spec fn Rundown.is_done_with(self, id: Int, time: Int) -> Bool {
  every segment in @segments {
    segment.id != id or match segment.standby {
      some(standby) =>
        standby.is_canceled or segment.start + standby.offset + standby.length <= time
      none => segment.is_canceled or segment.start + segment.length <= time
    }
  }
}

spec fn is_open_as(segment: Segment, slot: Slot) -> Bool {
  segment.id == slot.id and match segment.standby {
    some(standby) => slot.is_standby
      and not standby.is_canceled
      and standby.missed is none
      and segment.start + standby.offset == slot.start
      and standby.length == slot.length
    none => not slot.is_standby
      and segment.kind is :commercials(_)
      and not segment.is_canceled
      and segment.missed is none
      and segment.start == slot.start
      and segment.length == slot.length
  }
}

pub fn Rundown.as_printed() -> Rundown {
  claim every segment in result.segments { segment.standby is none }

  var rundown = Rundown {}
  insert(edit rundown.segments, 0, schedule.printed())
  rundown
}

fn Rundown.index_at(self, time: Int) -> Int {
  @segments.partition_point(segment => segment.end() <= time)
}

fn Rundown.index_of(self, id: Int) -> Int {
  @segments.find_where(segment => segment.id == id) else panic("segments are never removed")
}

pub fn Rundown.at(self, time: Int) -> read Segment {
  claim @segments.has(result)
  claim if time >= 0 { result.start <= time < result.start + result.airtime() }

  @segments[@index_at(time)]
}

// A standby break goes by its stoppage's id, so for that id this is the break.
pub fn Rundown.segment(self, id: Int) -> Segment { @segments[@index_of(id)].as_logged() }

pub fn Rundown.breaks(self) -> List<Segment> {
  @segments.map(segment => segment.as_logged()).filter(segment => segment.is_break())
}

// How long after closing time the last show would end. It's negative if the evening is early.
pub fn Rundown.overrun(self) -> Int { @segments[@segments.size - 1].start - closing_time }

pub fn Rundown.loss(self, segment: Segment) -> Loss? {
  if segment.missed is some(loss) { return loss }
  if segment.is_canceled { return :canceled }
  if segment.end() > closing_time { return :out_of_time }
  if @bulletin_at(segment.start) is not none { return :news }
  none
}

// Whether the channel is with this break at `time`.
pub fn Rundown.is_showing(self, slot: Slot, time: Int) -> Bool {
  claim if time >= 0 {
    result
      == (@offers(slot)
        and slot.start <= time < slot.start + slot.length
        and not @has_news_at(time))
  }

  @open_slot(@at(time)) == slot and slot.start <= time < slot.end() and @bulletin_at(time) is none
}

// The airtime of the break that this segment is or holds, if that's able to air. A break that was
// left in its first second has none.
fn Rundown.open_slot(self, segment: Segment) -> Slot? {
  claim every slot: Slot {
    (result == slot)
      == (is_open_as(segment, slot)
        and slot.start + slot.length <= closing_time
        and not @has_news_at(slot.start))
  }

  logged = segment.as_logged()
  if not logged.is_break() or @loss(logged) is not none or logged.length == 0 { return none }
  is_standby = segment.standby is not none
  Slot { id: logged.id, start: logged.start, length: logged.length, is_standby }
}

// A break that can't start on time stays lost, even if the reason goes away afterward.
pub fn Rundown.note_missed_break(edit self, now: Int) {
  claim @bulletins == old @bulletins
  claim every slot: Slot { @offers(slot) == old @offers(slot) }
  claim @keeps_standbys(old self)

  index = @index_at(now)
  logged = @segments[index].as_logged()
  if not logged.is_break() or logged.start != now { return }
  missed = @loss(logged)
  edit segment = @segments[index]
  if edit segment.standby is some(standby) {
    standby.missed = missed
  } else {
    segment.missed = missed
  }
}

// The airtime of each break that starts after `now` and is able to air.
pub fn Rundown.slots_after(self, now: Int) -> List<Slot> {
  claim every slot in result { now < slot.start and @offers(slot) }
  claim every slot: Slot {
    if now < slot.start and @offers(slot) { result.has(slot) }
  }

  claim are_in_order(result)

  var slots = List<Slot>()
  for at, segment in @segments {
    invariant are_in_order(slots)
    invariant every slot in slots {
      now < slot.start and any i in 0..at { @open_slot(@segments[i]) == slot }
    }

    invariant every i in 0..at {
      if @open_slot(@segments[i]) is some(slot) and now < slot.start { slots.has(slot) }
    }

    if @open_slot(segment) is some(slot) and slot.start > now { slots.push(slot) }
  }

  slots
}

fn slide(edit segments: List<Segment>) {
  claim is_end_to_end(segments) and segments.size == old segments.size
  claim every i, was in old segments { segments[i] == Segment { ..was, start: segments[i].start } }

  var start = 0
  for edit segment in segments {
    segment.start = start
    start = segment.end()
  }
}

fn insert(edit segments: List<Segment>, index: Int, parts: [Part]) {
  proved require has_own_ids(segments)
  require 0 <= index <= segments.size
  claim is_end_to_end(segments) and has_own_ids(segments)
  claim segments.size == old segments.size + parts.size
  claim every i, segment in segments {
    if i < index {
      segment == Segment { ..(old segments)[i], start: segment.start }
    } else if i < index + parts.size {
      segment.kind == parts[i - index].kind and segment.standby is none
    } else {
      segment == Segment { ..(old segments)[i - parts.size], start: segment.start }
    }
  }

  for offset, part in parts {
    Part { kind, length } = part
    segment = Segment { id: segments.size, kind, start: 0, length, allotted: length }
    segments.insert(index + offset, segment)
  }

  slide(edit segments)
}

// A segment starts where it did, if those before it take the time that they did.
proof fn same_starts(before: [Segment], after: [Segment], index: Int) {
  require is_end_to_end(before), is_end_to_end(after), 0 <= index < min(before.size, after.size)
  require every i in 0..index { before[i].airtime() == after[i].airtime() }
  claim every i in 0..=index { before[i].start == after[i].start }

  if index > 0 { same_starts(before, after, index - 1) }
}

// Extra time for a break that has yet to start changes nothing that's on `now`.
pub proof fn extra_time_is_ahead(before: Rundown, after: Rundown, id: Int, extra: Int, now: Int) {
  require now >= 0, after.sets_extra(before, id, extra)
  require before.is_to_come(id, now)
  claim every slot: Slot {
    if slot.start <= now and before.offers(slot) { after.offers(slot) }
  }

  claim after.could_take_standby(now) == before.could_take_standby(now)
  claim after.is_to_come(id, now)

  index = before.index_of(id)
  same_starts(before.segments, after.segments, index)
}

// Giving a break its extra time and then taking that off leaves the rundown as it was.
pub proof fn extra_time_undone(first: Rundown, longer: Rundown, last: Rundown, id: Int) {
  require every was in first.segments { was.id != id or has_extra(was, was, 0) }
  require longer.sets_extra(first, id, 30), last.sets_extra(longer, id, 0)
  claim last == first

  if first.segments.size > 0 {
    same_starts(first.segments, last.segments, first.segments.size - 1)
  }
}

// Canceling or restoring a break that has yet to start changes nothing that's on `now`.
pub proof fn canceling_is_ahead(
  before: Rundown,
  after: Rundown,
  id: Int,
  is_canceled: Bool,
  now: Int,
) {
  require now >= 0, after.sets_canceled(before, id, is_canceled)
  require before.has_break_after(id, now)
  claim every slot: Slot {
    if slot.start <= now and before.offers(slot) { after.offers(slot) }
  }

  claim after.could_take_standby(now) == before.could_take_standby(now)
  claim after.has_break_after(id, now)

  index = before.index_of(id)
  same_starts(before.segments, after.segments, index)
}

// Restoring a break and then canceling it leaves the rundown as it was.
pub proof fn restoring_undone(first: Rundown, restored: Rundown, last: Rundown, id: Int) {
  require every was in first.segments { was.id != id or is_marked(was, was, true) }
  require restored.sets_canceled(first, id, false), last.sets_canceled(restored, id, true)
  claim last == first

  if first.segments.size > 0 {
    same_starts(first.segments, last.segments, first.segments.size - 1)
  }
}

// The officials never change a standby break.
pub fn Rundown.resize(edit self, id: Int, length: Int) {
  proved require not @is_standby(id)
  claim @bulletins == old @bulletins
  claim if old @is_past_standbys(id) { @keeps_standbys(old self) }

  index = @index_of(id)
  @segments[index].length = length
  @segments[index].allotted = length
  slide(edit @segments)
  proof same_starts(old @segments, @segments, index)
}

// Ends the break that's on at `time`.
pub fn Rundown.cut_short(edit self, time: Int) {
  require time >= 0 and @at(time).as_logged().start <= time < @at(time).as_logged().end()
  claim @bulletins == old @bulletins
  claim every was in old @segments {
    if was.start <= time < was.start + was.airtime() {
      @is_done_with(was.id, time) and (was.standby is none or @is_timed_as(old self))
    }
  }

  claim if old @has_no_standby_after(time) { @keeps_standbys(old self) }

  index = @index_at(time)
  seconds = time - @segments[index].as_logged().start
  if edit @segments[index].standby is some(standby) {
    standby.length = seconds
    return
  }

  @segments[index].length = seconds
  slide(edit @segments)
  proof same_starts(old @segments, @segments, index)
}

pub fn Rundown.set_canceled(edit self, id: Int, is_canceled: Bool) {
  claim @sets_canceled(old self, id, is_canceled)
  claim if old @is_standby(id) { @is_timed_as(old self) }
  claim if old @is_past_standbys(id) { @keeps_standbys(old self) }

  index = @index_of(id)
  if edit @segments[index].standby is some(standby) {
    standby.is_canceled = is_canceled
    return
  }

  @segments[index].is_canceled = is_canceled
  slide(edit @segments)
  proof same_starts(old @segments, @segments, index)
}

// A standby break can't push play back, so it has room only if its stoppage has the time to spare.
pub fn Rundown.has_room_for_extra_time(self, id: Int) -> Bool {
  segment = @segments[@index_of(id)]
  logged = segment.as_logged()
  end = logged.start + logged.length + extra_time
  logged.length == logged.allotted
    and end <= closing_time
    and (segment.standby is none or end <= segment.end() - standby_margin)
}

pub fn Rundown.set_extra_time(edit self, id: Int, is_added: Bool) {
  spec extra = if is_added { 30 } else { 0 }
  proved require every segment in @segments { segment.id != id or could_hold(segment, extra) }
  claim @sets_extra(old self, id, extra)
  claim if old @is_standby(id) { @is_timed_as(old self) }
  claim if old @is_past_standbys(id) { @keeps_standbys(old self) }

  index = @index_of(id)
  length = @segments[index].as_logged().allotted + (if is_added { extra_time } else { 0 })
  if edit @segments[index].standby is some(standby) {
    standby.length = length
    return
  }

  @segments[index].length = length
  slide(edit @segments)
  proof same_starts(old @segments, @segments, index)
}

// The length of the standby break that could be called at `now`, if there's a place for one.
pub fn Rundown.room_for_standby(self, now: Int) -> Int? {
  require now >= 0
  spec on = @at(now)
  spec limit = min(on.start + on.airtime() - 10, closing_time) - (now + 10)
  claim (result is not none)
    == (on.kind is :stoppage(_) and on.standby is none and not @has_news_at(now) and limit >= 60)
  claim (result is not none) == @could_take_standby(now)
  claim if result is some(length) {
    length % 15 == 0 and 60 <= length <= min(limit, 120) and min(limit, 120) < length + 15
  }

  stoppage = @at(now)
  if stoppage.kind is not :stoppage(_) or stoppage.standby is not none { return none }
  if @bulletin_at(now) is not none { return none }
  room = min(stoppage.end() - standby_margin, closing_time) - (now + standby_notice)
  if room < shortest_standby { return none }
  min(room, longest_standby) / standby_step * standby_step
}

pub fn Rundown.add_standby(edit self, now: Int, length: Int) {
  proved require now >= 0 and @room_for_standby(now) == length
  claim @bulletins == old @bulletins and @is_timed_as(old self)
  claim every i, was in old @segments {
    if was.start <= now < was.start + was.airtime() {
      was.standby is none
        and @segments[i].standby
          == Standby { offset: now + 10 - was.start, length, allotted: length }
    } else {
      @segments[i].standby == was.standby
    }
  }

  edit stoppage = @segments[@index_at(now)]
  stoppage.standby = Standby {
    offset: now + standby_notice - stoppage.start,
    length,
    allotted: length,
  }
}

// Puts `part` in at `time`, after which whatever was on picks up where it left off.
pub fn Rundown.interrupt(edit self, time: Int, part: Part) {
  proved require time >= 0 and @has_play_at(time)
  claim @bulletins == old @bulletins
  claim if old @has_no_standby_after(time) { @keeps_standbys(old self) }

  index = @index_at(time)
  rest = Part { kind: @segments[index].kind, length: @segments[index].end() - time }
  @segments[index].length -= rest.length
  insert(edit @segments, index + 1, [part, rest])
  proof same_starts(old @segments, @segments, index)
}

pub fn Rundown.add_overtime(edit self, period: Int) {
  claim @bulletins == old @bulletins and @keeps_standbys(old self)

  index = @last_play()
  insert(edit @segments, index + 1, schedule.overtime(period))
  proof same_starts(old @segments, @segments, index)
}

fn Rundown.last_play(self) -> Int {
  @segments.find_last_where(it => it.kind is :play(_)) else panic("there's a game")
}

// When the final buzzer is due, or when it went.
pub fn Rundown.game_end(self) -> Int { @segments[@last_play()].end() }

pub fn Rundown.bulletin_at(self, time: Int) -> Span? { @bulletins.first_where(it => it.has(time)) }

pub fn Rundown.add_bulletin(edit self, span: Span) { @bulletins.push(span) }

pub fn Rundown.end_bulletin(edit self, time: Int) {
  for edit bulletin in @bulletins {
    if bulletin.has(time) { bulletin.end = time }
  }
}
