// The rows that the live log shows.
import ./breaks { Break }
import ./evening { Evening }
import ./playout { Playout }
import ./rundown { Rundown }
import ./segments { Loss, Segment }

pub const printed = Rundown.as_printed()

pub type Status = planned(Break) | on_air(Playout) | aired(Playout) | lost(Loss)

// `slip` is how far the break is from its printed time, and is none if the game added it.
pub data LogRow { key id: Int, name: Text, start: Int, slip: Int?, status: Status }

// The last break to air stays at the top until the next one starts, to show how it went.
pub fn log_rows(evening: Evening) -> List<LogRow> {
  from = evening.traffic.playouts().last()?.plan.slot.start else 0
  evening.rundown.breaks().filter(segment => segment.start >= from).map(segment => LogRow {
    id: segment.id,
    name: segment.title(),
    start: segment.start,
    slip: printed_start(segment).map(start => segment.start - start),
    status: status(evening, segment),
  })
}

pub fn printed_start(segment: Segment) -> Int? {
  printed.segments.first_where(it => it.id == segment.id)?.start
}

fn status(evening: Evening, segment: Segment) -> Status {
  traffic = evening.traffic
  if traffic.on_air is some(playout) and playout.plan.slot.id == segment.id {
    return :on_air(playout)
  }

  if traffic.aired.first_where(it => it.plan.slot.id == segment.id) is some(playout) {
    return :aired(playout)
  }

  if evening.rundown.loss(segment) is some(loss) { return :lost(loss) }
  :planned(traffic.planned.first_where(it => it.slot.id == segment.id) else panic("it can air"))
}
