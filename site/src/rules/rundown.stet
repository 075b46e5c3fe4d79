// The evening's segments, end to end. Whenever one changes length, those after it slide.
import ./breaks { Slot, are_in_order }
import ./clock { Span, closing_time }
import ./schedule
import ./segments { Loss, Part, Segment, Standby }

// A standby break starts this long after it's called, and ends at least this long before play.
const standby_notice = 10
const standby_margin = 10

const shortest_standby = 60
const longest_standby = 120
const standby_step = 15

// News doesn't move anything. The game goes on underneath a bulletin, unseen.
pub type Rundown {
  pub readonly segments: List<Segment> = [],
  pub readonly bulletins: List<Span> = [],
}
  claim is_end_to_end(@segments)
  claim has_own_ids(@segments)

spec fn is_end_to_end(segments: [Segment]) -> Bool {
  every j, later in segments {
    later.start == (if j == 0 { 0 } else { segments[j - 1].start + segments[j - 1].airtime() })
      and every i in 0..j { segments[i].start + segments[i].airtime() <= later.start }
  }
}

spec fn has_own_ids(segments: [Segment]) -> Bool {
  every j, later in segments {
    later.id < segments.size and every i in 0..j { segments[i].id != later.id }
  }
}

pub spec fn Rundown.has_news_at(self, time: Int) -> Bool {
  any bulletin in @bulletins { bulletin.start <= time < bulletin.end }
}

// Whether there's a break with just this airtime, which nothing keeps from starting.
pub spec fn Rundown.offers(self, slot: Slot) -> Bool {
  slot.start + slot.length <= closing_time
    and not @has_news_at(slot.start)
    and any segment in @segments { is_open_as(segment, slot) }
}

// Whether the break with this id has no airtime from `time` on.
pub spec fn Rundown.is_done_with(self, id: Int, time: Int) -> Bool {
  every segment in @segments {
    segment.id != id or match segment.standby {
      some(standby) =>
        standby.is_canceled or segment.start + standby.offset + standby.length <= time
      none => segment.is_canceled or segment.start + segment.length <= time
    }
  }
}

spec fn is_open_as(segment: Segment, slot: Slot) -> Bool {
  segment.id == slot.id and match segment.standby {
    some(standby) => slot.is_standby
      and not standby.is_canceled
      and standby.missed is none
      and segment.start + standby.offset == slot.start
      and standby.length == slot.length
    none => not slot.is_standby
      and segment.kind is :commercials(_)
      and not segment.is_canceled
      and segment.missed is none
      and segment.start == slot.start
      and segment.length == slot.length
  }
}

pub fn Rundown.as_printed() -> Rundown {
  var rundown = Rundown {}
  insert(edit rundown.segments, 0, schedule.printed())
  rundown
}

fn Rundown.index_at(self, time: Int) -> Int {
  @segments.partition_point(segment => segment.end() <= time)
}

fn Rundown.index_of(self, id: Int) -> Int {
  @segments.find_where(segment => segment.id == id) else panic("segments are never removed")
}

pub fn Rundown.at(self, time: Int) -> read Segment {
  claim @segments.has(result)
  claim if time >= 0 { result.start <= time < result.start + result.airtime() }

  @segments[@index_at(time)]
}

// A standby break goes by its stoppage's id, so for that id this is the break.
pub fn Rundown.segment(self, id: Int) -> Segment { @segments[@index_of(id)].as_logged() }

pub fn Rundown.breaks(self) -> List<Segment> {
  @segments.map(segment => segment.as_logged()).filter(segment => segment.is_break())
}

// How long after closing time the last show would end. It's negative if the evening is early.
pub fn Rundown.overrun(self) -> Int { @segments[@segments.size - 1].start - closing_time }

pub fn Rundown.loss(self, segment: Segment) -> Loss? {
  if segment.missed is some(loss) { return loss }
  if segment.is_canceled { return :canceled }
  if segment.end() > closing_time { return :out_of_time }
  if @bulletin_at(segment.start) is not none { return :news }
  none
}

// Whether the channel is with this break at `time`.
pub fn Rundown.is_showing(self, slot: Slot, time: Int) -> Bool {
  claim if time >= 0 {
    result
      == (@offers(slot)
        and slot.start <= time < slot.start + slot.length
        and not @has_news_at(time))
  }

  @open_slot(@at(time)) == slot and slot.start <= time < slot.end() and @bulletin_at(time) is none
}

// The airtime of the break that this segment is or holds, if that's able to air. A break that was
// left in its first second has none.
fn Rundown.open_slot(self, segment: Segment) -> Slot? {
  logged = segment.as_logged()
  if not logged.is_break() or @loss(logged) is not none or logged.length == 0 { return none }
  is_standby = segment.standby is not none
  Slot { id: logged.id, start: logged.start, length: logged.length, is_standby }
}

// A break that can't start on time stays lost, even if the reason goes away afterward.
pub fn Rundown.note_missed_break(edit self, now: Int) {
  claim @bulletins == old @bulletins
  claim every slot: Slot { @offers(slot) == old @offers(slot) }

  index = @index_at(now)
  logged = @segments[index].as_logged()
  if not logged.is_break() or logged.start != now { return }
  missed = @loss(logged)
  edit segment = @segments[index]
  if edit segment.standby is some(standby) {
    standby.missed = missed
  } else {
    segment.missed = missed
  }
}

// The airtime of each break that starts after `now` and is able to air.
pub fn Rundown.slots_after(self, now: Int) -> List<Slot> {
  claim every slot in result { now < slot.start and @offers(slot) }
  claim every slot: Slot {
    if now < slot.start and @offers(slot) { result.has(slot) }
  }

  claim are_in_order(result)

  @segments.filter_map(segment => @open_slot(segment)).filter(slot => slot.start > now)
}

fn slide(edit segments: List<Segment>) {
  claim is_end_to_end(segments) and segments.size == old segments.size
  claim every i, was in old segments { segments[i] == Segment { ..was, start: segments[i].start } }

  var start = 0
  for edit segment in segments {
    segment.start = start
    start = segment.end()
  }
}

fn insert(edit segments: List<Segment>, index: Int, parts: [Part]) {
  proved require has_own_ids(segments)
  claim is_end_to_end(segments) and has_own_ids(segments)

  for offset, part in parts {
    segment = Segment { id: segments.size, kind: part.kind, start: 0, length: part.length }
    segments.insert(index + offset, segment)
  }

  slide(edit segments)
}

pub fn Rundown.resize(edit self, id: Int, length: Int) {
  claim @bulletins == old @bulletins

  @segments[@index_of(id)].length = length
  slide(edit @segments)
}

// Ends the break that's on at `time`.
pub fn Rundown.cut_short(edit self, time: Int) {
  claim @bulletins == old @bulletins
  claim every was in old @segments {
    if was.start <= time < was.start + was.airtime() { @is_done_with(was.id, time) }
  }

  index = @index_at(time)
  seconds = time - @segments[index].as_logged().start
  edit segment = @segments[index]
  if edit segment.standby is some(standby) {
    standby.length = seconds
  } else {
    segment.length = seconds
  }

  slide(edit @segments)
  prove every i in 0..=index { @segments[i].start == (old @segments)[i].start }
}

pub fn Rundown.set_canceled(edit self, id: Int, is_canceled: Bool) {
  claim @bulletins == old @bulletins
  claim every segment in @segments {
    if segment.id == id { segment.as_logged().is_canceled == is_canceled }
  }

  edit segment = @segments[@index_of(id)]
  if edit segment.standby is some(standby) {
    standby.is_canceled = is_canceled
  } else {
    segment.is_canceled = is_canceled
  }

  slide(edit @segments)
}

// The length of the standby break that could be called at `now`, if there's a place for one.
pub fn Rundown.room_for_standby(self, now: Int) -> Int? {
  stoppage = @at(now)
  if stoppage.kind is not :stoppage(_) or stoppage.standby is not none { return none }
  if @bulletin_at(now) is not none { return none }
  room = min(stoppage.end() - standby_margin, closing_time) - (now + standby_notice)
  if room < shortest_standby { return none }
  min(room, longest_standby) / standby_step * standby_step
}

pub fn Rundown.add_standby(edit self, now: Int, length: Int) {
  proved require @room_for_standby(now) == length

  edit stoppage = @segments[@index_at(now)]
  stoppage.standby = Standby { offset: now + standby_notice - stoppage.start, length }
}

// Puts `part` in at `time`, after which whatever was on picks up where it left off.
pub fn Rundown.interrupt(edit self, time: Int, part: Part) {
  index = @index_at(time)
  rest = Part { kind: @segments[index].kind, length: @segments[index].end() - time }
  @segments[index].length -= rest.length
  insert(edit @segments, index + 1, [part, rest])
}

pub fn Rundown.add_overtime(edit self, period: Int) {
  insert(edit @segments, @last_play() + 1, schedule.overtime(period))
}

fn Rundown.last_play(self) -> Int {
  @segments.find_last_where(it => it.kind is :play(_)) else panic("there's a game")
}

// When the final buzzer is due, or when it went.
pub fn Rundown.game_end(self) -> Int { @segments[@last_play()].end() }

pub fn Rundown.bulletin_at(self, time: Int) -> Span? { @bulletins.first_where(it => it.has(time)) }

pub fn Rundown.add_bulletin(edit self, span: Span) { @bulletins.push(span) }

pub fn Rundown.end_bulletin(edit self, time: Int) {
  for edit bulletin in @bulletins {
    if bulletin.has(time) { bulletin.end = time }
  }
}
