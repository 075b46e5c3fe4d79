// The paperwork at the end of the evening.
import csv
import fields
import ./clock { closing_time, exact_time }
import ./evening { Evening }
import ./reasons { Reason }
import ./playout { Airing, Playout }
import ./segments { Segment }
import ./spots { Spot }

pub table Outcome | label: Str {
  aired           | "Aired"
  replacement     | "Replacement"
  cut_off         | "Cut off"
  promo           | "Promo"
}

// One line of the record of what really aired. `spot_id` is none for a promo.
pub data AsRunLine {
  time: Text,
  break_name: Text,
  title: Text,
  spot_id: Int?,
  length: Int,
  seconds_aired: Int,
  outcome: Outcome,
  billed: Int,
}

pub AsRunLine is fields.Fields

// Whether this line tells the truth about an airing in the break with this id.
spec fn AsRunLine.records(self, airing: Airing, break_id: Int) -> Bool {
  @length == airing.cue.item.length()
    and @seconds_aired == airing.seconds
    and match airing.cue.item {
      :promo(_) => @spot_id is none and @outcome is :promo and @billed == 0
      :spot(spot) if airing.seconds != spot.length =>
        @spot_id == spot.id and @outcome is :cut_off and @billed == 0
      :spot(spot) if spot.booked_break == break_id =>
        @spot_id == spot.id and @outcome is :aired and @billed == spot.price
      :spot(spot) => @spot_id == spot.id and @outcome is :replacement and @billed == spot.price
    }
}

pub fn as_run(evening: Evening) -> List<AsRunLine> {
  // The record's charges add up to the bill, and its seconds to the time that the breaks ran.
  claim result.sum(line => line.billed) == evening.traffic.finished_spots().sum(spot => spot.price)
  claim result.sum(line => line.seconds_aired) == evening.traffic.playouts().sum(it => it.seconds)

  playouts = evening.traffic.playouts()
  var lines = List<AsRunLine>()
  for at, playout in playouts {
    invariant lines.sum(line => line.billed)
      == playouts[..at].flat_map(it => it.finished_spots()).sum(spot => spot.price)

    lines.extend(lines_for(playout, evening.rundown.break_by_id(playout.plan.slot.id)))
  }

  lines
}

fn lines_for(playout: Playout, segment: Segment) -> List<AsRunLine> {
  proved require segment.id == playout.plan.slot.id
  claim result.size == playout.airings().size
  claim every i, airing in playout.airings() { result[i].records(airing, playout.plan.slot.id) }
  claim result.sum(line => line.billed) == playout.finished_spots().sum(spot => spot.price)
  claim result.sum(line => line.seconds_aired) == playout.seconds

  playout.airings().map(airing => as_run_line(airing, segment))
}

fn as_run_line(airing: Airing, segment: Segment) -> AsRunLine {
  // The record never shows a charge beside something that was cut short.
  claim if result.seconds_aired < result.length { result.billed == 0 }
  claim result.records(airing, segment.id)

  AsRunLine {
    time: exact_time(airing.cue.start),
    break_name: segment.title(),
    title: airing.cue.item.title(),
    spot_id: airing.spot()?.id,
    length: airing.cue.item.length(),
    seconds_aired: airing.seconds,
    outcome: outcome_of(airing, segment),
    billed: airing.charge(),
  }
}

fn outcome_of(airing: Airing, segment: Segment) -> Outcome {
  spot = airing.spot() else return :promo
  if not airing.is_complete() { return :cut_off }
  if spot.booked_break == segment.id { :aired } else { :replacement }
}

// A replacement airing that the channel owes, and why the spot lost its last place.
pub data OwedLine { spot_id: Int, title: Text, length: Int, hours: Text, reason: Text, price: Int }
pub OwedLine is fields.Fields

spec fn is_billed_or_owed(spot: Spot, billed: [Spot], lines: [OwedLine]) -> Bool {
  billed.count_of(spot) + lines.count(line => line.spot_id == spot.id) == 1
}

spec fn blames_loss_of_break(reason: Str) -> Bool {
  reason == "Its break was canceled"
    or reason == "Its break was lost to news"
    or reason == "Its break ran past 10:00"
}

// Whether the break in which this spot lost its place has gone on the air.
spec fn has_its_break_aired(evening: Evening, spot: Spot) -> Bool {
  any playout in evening.traffic.playouts() {
    evening.traffic.loss_of(spot)?.from?.id == playout.plan.slot.id
  }
}

pub fn owed(evening: Evening) -> List<OwedLine> {
  // At closing time, each spot that was sold has been billed once or is owed once, and not both.
  spec billed = evening.traffic.finished_spots()
  claim if evening.now == closing_time {
    every spot in evening.traffic.sold { is_billed_or_owed(spot, billed, result) }
  }

  claim if evening.now == closing_time {
    result.sum(line => line.price)
      == evening.traffic.sold.sum(it => it.price) - billed.sum(it => it.price)
  }

  claim every line in result {
    any spot in evening.traffic.sold {
      line.spot_id == spot.id and line.length == spot.length and line.price == spot.price
    }
  }

  // No airing is owed for the loss of a break that went on the air, and no other is said to have
  // come back.
  claim every line in result {
    any spot in evening.traffic.sold {
      line.spot_id == spot.id
        and if has_its_break_aired(evening, spot) {
          not blames_loss_of_break(line.reason)
        } else {
          line.reason != "Its break came back without it"
        }
    }
  }

  waiting = evening.traffic.waiting()
  prove if evening.now == closing_time { evening.traffic.spots_to_come().is_empty() }
  lines = waiting.map(spot => OwedLine {
    spot_id: spot.id,
    title: spot.advertiser.brand,
    length: spot.length,
    hours: spot.hours.label(),
    reason: reason_owed(evening, spot).label,
    price: spot.price,
  })

  prove every spot in evening.traffic.sold {
    if evening.now == closing_time { is_billed_or_owed(spot, billed, lines) }
  } by {
    billed_or_owed(evening.traffic.sold, billed, waiting, lines, spot)
  }

  lines
}

// A line names its spot only by id, which is enough since no two spots share one.
proof fn billed_or_owed(
  sold: [Spot],
  billed: [Spot],
  waiting: [Spot],
  lines: [OwedLine],
  spot: Spot,
) {
  require sold.all_distinct(it => it.id), sold.has(spot), is_permutation(sold, billed + waiting)
  require lines.size == waiting.size, every i, line in lines { line.spot_id == waiting[i].id }
  claim is_billed_or_owed(spot, billed, lines)

  counted_once(sold, spot)
  permutation_count_of(sold, billed + waiting, spot)
  prove every i, line in lines { (line.spot_id == spot.id) == (waiting[i] == spot) }
}

proof fn counted_once(spots: [Spot], spot: Spot) {
  require spots.all_distinct(it => it)
  claim spots.count_of(spot) <= 1
}

fn reason_owed(evening: Evening, spot: Spot) -> Reason {
  loss = evening.traffic.loss_of(spot) else panic("every spot began with a place")
  has_come_back = evening.traffic.playouts().any(it => loss.is_contradicted_by(it.plan.slot))
  if has_come_back { :came_back } else { loss.reason }
}

// What this game would have cost if the coordinator had touched nothing.
pub fn loss_if_left_alone(seed: Int) -> Int {
  var evening = Evening(seed)
  evening.advance(closing_time)
  evening.traffic.waiting().sum(spot => spot.price)
}

pub fn as_run_csv(lines: [AsRunLine]) -> Text {
  var sheet = csv.Writer.for_people(',')
  sheet.write_row(["Time", "Break", "Item", "Length", "Seconds aired", "Outcome", "Billed"])
  for line in lines {
    sheet.write_row([
      "{line.time} PM", line.break_name, line.title, "{line.length}", "{line.seconds_aired}",
      line.outcome.label, "{line.billed}",
    ])
  }

  sheet.take_text()
}

pub fn owed_csv(lines: [OwedLine]) -> Text {
  var sheet = csv.Writer.for_people(',')
  sheet.write_row(["Advertiser", "Length", "Permitted hours", "Reason", "Price"])
  for line in lines {
    sheet.write_row([line.title, "{line.length}", line.hours, line.reason, "{line.price}"])
  }

  sheet.take_text()
}
