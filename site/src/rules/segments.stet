// The pieces that an evening is made of.
pub table Show | title: Str {
  pregame      | "Tip-Off Tonight"
  halftime     | "The Halftime Report"
  postgame     | "The Last Word"
  legends      | "Hardwood Legends"
  highlights   | "Plays of the Week"
}

// Each kind of stoppage lasts from `shortest` to `longest` seconds.
pub table Stoppage | title: Str             | shortest: Int | longest: Int {
  free_throws      | "Free throws"          | 40            | 80
  review           | "Replay review"        | 70            | 200
  injury           | "Injury on the floor"  | 110           | 260
  wet_floor        | "Mopping the lane"     | 30            | 70
  shot_clock       | "Shot clock trouble"   | 60            | 180
  argument         | "A coach has opinions" | 40            | 110
}

pub type Kind = show(Show) | play(period: Int) | stoppage(Stoppage) | commercials(name: Text)

pub type Seconds = Int where it >= 0

// A segment that hasn't been given its place in the evening yet.
pub data Part { kind: Kind, length: Int }

// Why a break can't air.
pub type Loss = canceled | news | out_of_time

// How long a break or any other segment runs, and whether it does. `allotted` is the length that
// the schedule or the officials gave it, without any of the coordinator's extra time. `missed` is
// set for a break that couldn't air when its time came.
pub data Timing {
  length: Seconds,
  allotted: Seconds,
  is_canceled: Bool = false,
  missed: Loss? = none,
}

pub fn Timing.new(length: Seconds) -> Timing { Timing { length, allotted: length } }

// A break that begins `offset` seconds into a stoppage, and uses time that it takes anyway.
pub data Standby { offset: Seconds, timing: Timing }

// A stoppage has room for just one `standby`, which goes by the stoppage's id.
pub data Segment { key id: Int, kind: Kind, start: Int, timing: Timing, standby: Standby? = none }

// A canceled break keeps its length, in case it's restored, but takes no time.
pub fn Segment.airtime(self) -> Seconds {
  if @timing.is_canceled { 0 } else { @timing.length }
}

pub fn Segment.end(self) -> Int { @start + @airtime() }

pub fn Segment.is_break(self) -> Bool { @kind is :commercials(_) }

pub fn Segment.has_extra_time(self) -> Bool { @timing.length > @timing.allotted }

// What the log has for this segment, which is its standby break if it has one, or else itself.
pub fn Segment.as_logged(self) -> Segment {
  standby = @standby else return self
  Segment {
    id: @id,
    kind: :commercials("Standby break"),
    start: @start + standby.offset,
    timing: standby.timing,
  }
}

pub fn Segment.title(self) -> Text {
  match @kind {
    :show(show) => show.title
    :play(period) => period_name(period)
    :stoppage(stoppage) => stoppage.title
    :commercials(name) => name
  }
}

pub const quarters = 4

pub fn period_name(period: Int) -> Text {
  if period <= quarters { return "Q{period}" }
  if period == quarters + 1 { "OT" } else { "{period - quarters}OT" }
}

expect [1, 4, 5, 6].map(period_name) == ["Q1", "Q4", "OT", "2OT"]
