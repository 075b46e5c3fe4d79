// The evening's segments, end to end. Whenever one changes length, those after it slide.
import ./breaks { Slot }
import ./clock { Span, closing_time }
import ./schedule
import ./segments { Loss, Part, Segment }

// News doesn't move anything. The game goes on underneath a bulletin, unseen.
pub type Rundown {
  pub readonly segments: List<Segment> = [],
  pub readonly bulletins: List<Span> = [],
}

pub fn Rundown.as_printed() -> Rundown {
  var rundown = Rundown {}
  rundown.insert(0, schedule.printed())
  rundown
}

fn Rundown.index_at(self, time: Int) -> Int {
  @segments.partition_point(segment => segment.end() <= time)
}

fn Rundown.index_of(self, id: Int) -> Int {
  @segments.find_where(segment => segment.id == id) else panic("segments are never removed")
}

pub fn Rundown.at(self, time: Int) -> read Segment { @segments[@index_at(time)] }

pub fn Rundown.segment(self, id: Int) -> read Segment { @segments[@index_of(id)] }

pub fn Rundown.breaks(self) -> List<Segment> { @segments.filter(segment => segment.is_break()) }

// How long after closing time the last show would end. It's negative if the evening is early.
pub fn Rundown.overrun(self) -> Int { @segments[@segments.size - 1].start - closing_time }

pub fn Rundown.loss(self, segment: Segment) -> Loss? {
  if segment.missed is some(loss) { return loss }
  if segment.is_canceled { return :canceled }
  if segment.end() > closing_time { return :out_of_time }
  if @bulletin_at(segment.start) is not none { return :news }
  none
}

// A break that can't start on time stays lost, even if the reason goes away afterward.
pub fn Rundown.note_missed_break(edit self, now: Int) {
  index = @index_at(now)
  if @segments[index].is_break() and @segments[index].start == now {
    @segments[index].missed = @loss(@segments[index])
  }
}

// The airtime of each break that starts after `now` and is able to air.
pub fn Rundown.slots_after(self, now: Int) -> List<Slot> {
  claim every slot in result { now < slot.start }

  @breaks()
    .filter(it => it.start > now and @loss(it) is none)
    .map(it => Slot { id: it.id, start: it.start, length: it.length })
}

fn Rundown.slide(edit self) {
  var start = 0
  for edit segment in @segments {
    segment.start = start
    start = segment.end()
  }
}

fn Rundown.insert(edit self, index: Int, parts: [Part]) {
  for offset, part in parts {
    segment = Segment { id: @segments.size, kind: part.kind, start: 0, length: part.length }
    @segments.insert(index + offset, segment)
  }

  @slide()
}

pub fn Rundown.resize(edit self, id: Int, length: Int) {
  @segments[@index_of(id)].length = length
  @slide()
}

pub fn Rundown.set_canceled(edit self, id: Int, is_canceled: Bool) {
  @segments[@index_of(id)].is_canceled = is_canceled
  @slide()
}

// Puts `part` in at `time`, after which whatever was on picks up where it left off.
pub fn Rundown.interrupt(edit self, time: Int, part: Part) {
  index = @index_at(time)
  rest = Part { kind: @segments[index].kind, length: @segments[index].end() - time }
  @segments[index].length -= rest.length
  @insert(index + 1, [part, rest])
}

pub fn Rundown.add_overtime(edit self, period: Int) {
  last_play = @segments.find_last_where(it => it.kind is :play(_)) else panic("there's a game")
  @insert(last_play + 1, schedule.overtime(period))
}

pub fn Rundown.bulletin_at(self, time: Int) -> Span? { @bulletins.first_where(it => it.has(time)) }

pub fn Rundown.add_bulletin(edit self, span: Span) { @bulletins.push(span) }

pub fn Rundown.end_bulletin(edit self, time: Int) {
  for edit bulletin in @bulletins {
    if bulletin.has(time) { bulletin.end = time }
  }
}
