// The evening's segments, end to end. Whenever one changes length, those after it slide.
import ./breaks { Slot, are_in_order }
import ./clock { Span, closing_time }
import ./schedule
import ./segments { Loss, Part, Segment, Standby, Timing }

part rundown/standby, rundown/specs, rundown/lemmas

// What the coordinator may add to a break.
pub const extra_time = 30

// What a call can do to a break that has yet to start.
pub type Change = cancel | restore | add_time | drop_time

// News doesn't move anything. The game goes on underneath a bulletin, unseen.
pub type Rundown {
  pub readonly segments: List<Segment> = [],
  pub readonly bulletins: List<Span> = [],
}
  claim is_end_to_end(@segments)
  claim has_own_ids(@segments)
  claim every segment in @segments { holds_its_standby(segment) }
  claim stoppages_lead_to_play(@segments)
  // No break ever has more than 30 seconds of the coordinator's extra time.
  claim every segment in @segments { is_at_most_30_over(segment) }

pub fn Rundown.as_printed() -> Rundown {
  claim every segment in result.segments { segment.standby is none }

  var rundown = Rundown {}
  insert(edit rundown.segments, 0, schedule.printed())
  rundown
}

fn Rundown.index_at(self, time: Int) -> Int {
  @segments.partition_point(segment => segment.end() <= time)
}

fn Rundown.index_of(self, id: Int) -> Int {
  @segments.find_where(segment => segment.id == id) else panic("segments are never removed")
}

// During a standby break, this is the stoppage that holds it.
pub fn Rundown.segment_at(self, time: Int) -> read Segment {
  claim @segments.has(result)
  claim if time >= 0 { result.start <= time < result.start + result.airtime() }

  @segments[@index_at(time)]
}

// A standby break goes by its stoppage's id.
pub fn Rundown.break_by_id(self, id: Int) -> Segment { @segments[@index_of(id)].as_logged() }

pub fn Rundown.breaks(self) -> List<Segment> {
  @segments.map(segment => segment.as_logged()).filter(segment => segment.is_break())
}

// How long after closing time the last show would end. It's negative if the evening is early.
pub fn Rundown.overrun(self) -> Int { @segments[@segments.size - 1].start - closing_time }

pub fn Rundown.loss(self, segment: Segment) -> Loss? {
  if segment.timing.missed is some(loss) { return loss }
  if segment.timing.is_canceled { return :canceled }
  if segment.end() > closing_time { return :out_of_time }
  if @bulletin_at(segment.start) is not none { return :news }
  none
}

// Whether the channel is with this break at `time`.
pub fn Rundown.is_showing(self, slot: Slot, time: Int) -> Bool {
  claim if time >= 0 {
    result
      == (@offers(slot)
        and slot.start <= time < slot.start + slot.length
        and not @has_news_at(time))
  }

  @open_slot(@segment_at(time)) == slot
    and slot.start <= time < slot.end()
    and @bulletin_at(time) is none
}

// The airtime of the break that this segment is or holds, if that's able to air. A break that was
// left in its first second has none.
fn Rundown.open_slot(self, segment: Segment) -> Slot? {
  claim every slot: Slot {
    (result == slot)
      == (is_open_as(segment, slot)
        and slot.start + slot.length <= closing_time
        and not @has_news_at(slot.start))
  }

  logged = segment.as_logged()
  length = logged.timing.length
  if not logged.is_break() or @loss(logged) is not none or length == 0 { return none }
  Slot { id: logged.id, start: logged.start, length, is_standby: segment.standby is not none }
}

// The airtime of each break that starts after `now` and is able to air.
pub fn Rundown.slots_after(self, now: Int) -> List<Slot> {
  claim every slot in result { now < slot.start and @offers(slot) }
  claim every slot: Slot {
    if now < slot.start and @offers(slot) { result.has(slot) }
  }

  claim are_in_order(result)

  var slots = List<Slot>()
  for at, segment in @segments {
    invariant are_in_order(slots)
    invariant every slot in slots {
      now < slot.start and any i in 0..at { @open_slot(@segments[i]) == slot }
    }

    invariant every i in 0..at {
      if @open_slot(@segments[i]) is some(slot) and now < slot.start { slots.has(slot) }
    }

    if @open_slot(segment) is some(slot) and slot.start > now { slots.push(slot) }
  }

  slots
}

fn slide(edit segments: List<Segment>) {
  claim is_end_to_end(segments) and segments.size == old segments.size
  claim every i, was in old segments { segments[i] == Segment { ..was, start: segments[i].start } }

  var start = 0
  for edit segment in segments {
    segment.start = start
    start = segment.end()
  }
}

fn insert(edit segments: List<Segment>, index: Int, parts: [Part]) {
  proved require has_own_ids(segments)
  require 0 <= index <= segments.size
  claim is_end_to_end(segments) and has_own_ids(segments)
  claim segments.size == old segments.size + parts.size
  claim every i, segment in segments {
    if i < index {
      segment == Segment { ..(old segments)[i], start: segment.start }
    } else if i < index + parts.size {
      segment.kind == parts[i - index].kind and segment.standby is none
    } else {
      segment == Segment { ..(old segments)[i - parts.size], start: segment.start }
    }
  }

  for offset, part in parts {
    segment = Segment { id: segments.size, kind: part.kind, start: 0, timing: Timing(part.length) }
    segments.insert(index + offset, segment)
  }

  slide(edit segments)
}

// Gives a new timing to the break that this segment is or holds. A standby break uses its
// stoppage's time, so only another kind slides what follows.
fn Rundown.retime(edit self, index: Int, timing: Timing) {
  proved require 0 <= index < @segments.size and could_have(@segments[index], timing)
  spec was = (old @segments)[index]
  claim @retimes(old self, was.id) and break_timing(@segments[index]) == timing
  claim if was.standby is not none { @is_timed_as(old self) }
  claim every i, segment in old @segments {
    if i <= index or @segments[index].airtime() == was.airtime() {
      @segments[i].start == segment.start
    }
  }

  if edit @segments[index].standby is some(standby) {
    standby.timing = timing
    return
  }

  @segments[index].timing = timing
  slide(edit @segments)
}

// A break that can't start on time stays lost, even if the reason goes away afterward.
pub fn Rundown.note_missed_break(edit self, now: Int) {
  claim @bulletins == old @bulletins
  claim every slot: Slot { @offers(slot) == old @offers(slot) }
  claim @keeps_standbys(old self)

  index = @index_at(now)
  logged = @segments[index].as_logged()
  if not logged.is_break() or logged.start != now { return }
  @retime(index, Timing { ..logged.timing, missed: @loss(logged) })
}

// The officials never change a standby break.
pub fn Rundown.resize(edit self, id: Int, length: Int) {
  proved require not @is_standby(id)
  claim @bulletins == old @bulletins
  claim if old @is_past_standbys(id) { @keeps_standbys(old self) }

  index = @index_of(id)
  @retime(index, Timing { ..@segments[index].timing, length, allotted: length })
}

// Ends the break that's on at `time`.
pub fn Rundown.cut_short(edit self, time: Int) {
  require time >= 0
    and @segment_at(time).as_logged().start <= time < @segment_at(time).as_logged().end()
  claim @bulletins == old @bulletins
  claim every was in old @segments {
    if was.start <= time < was.start + was.airtime() {
      @is_done_with(was.id, time) and (was.standby is none or @is_timed_as(old self))
    }
  }

  claim if old @has_no_standby_after(time) { @keeps_standbys(old self) }

  index = @index_at(time)
  logged = @segments[index].as_logged()
  @retime(index, Timing { ..logged.timing, length: time - logged.start })
}

// A standby break can't push play back, so it has room only if its stoppage has the time to spare.
pub fn Rundown.has_room_for_extra_time(self, id: Int) -> Bool {
  segment = @segments[@index_of(id)]
  logged = segment.as_logged()
  end = logged.start + logged.timing.length + extra_time
  logged.timing.length == logged.timing.allotted
    and end <= closing_time
    and (segment.standby is none or end <= segment.end() - standby_margin)
}

pub fn Rundown.change_break(edit self, id: Int, change: Change) {
  proved require every segment in @segments { segment.id != id or could_hold(segment, change) }
  claim @makes_change(old self, id, change)
  claim if old @is_standby(id) { @is_timed_as(old self) }
  claim if old @is_past_standbys(id) { @keeps_standbys(old self) }

  index = @index_of(id)
  var timing = @segments[index].as_logged().timing
  match change {
    :cancel => timing.is_canceled = true
    :restore => timing.is_canceled = false
    :add_time => timing.length = timing.allotted + extra_time
    :drop_time => timing.length = timing.allotted
  }

  @retime(index, timing)
}

// Puts `part` in at `time`, after which whatever was on picks up where it left off.
pub fn Rundown.interrupt(edit self, time: Int, part: Part) {
  proved require time >= 0 and @has_play_at(time)
  claim @bulletins == old @bulletins
  claim if old @has_no_standby_after(time) { @keeps_standbys(old self) }

  index = @index_at(time)
  rest = Part { kind: @segments[index].kind, length: @segments[index].end() - time }
  @segments[index].timing.length -= rest.length
  insert(edit @segments, index + 1, [part, rest])
  proof same_starts(old @segments, @segments, index)
}

pub fn Rundown.add_overtime(edit self, period: Int) {
  claim @bulletins == old @bulletins and @keeps_standbys(old self)

  index = @last_play()
  insert(edit @segments, index + 1, schedule.overtime(period))
  proof same_starts(old @segments, @segments, index)
}

fn Rundown.last_play(self) -> Int {
  @segments.find_last_where(it => it.kind is :play(_)) else panic("there's a game")
}

// When the final buzzer is due, or when it went.
pub fn Rundown.game_end(self) -> Int { @segments[@last_play()].end() }

pub fn Rundown.bulletin_at(self, time: Int) -> Span? { @bulletins.first_where(it => it.has(time)) }

pub fn Rundown.add_bulletin(edit self, span: Span) { @bulletins.push(span) }

pub fn Rundown.end_bulletin(edit self, time: Int) {
  for edit bulletin in @bulletins {
    if bulletin.has(time) { bulletin.end = time }
  }
}
