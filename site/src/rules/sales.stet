// Makes up the spots that the sales department sold for the evening.
import random { Rng }
import ./advertisers { Advertiser, Trade }
import ./breaks { Break, Slot }
import ./clock { Span, closing_time, eight_pm, hour, nine_pm, seven_pm }
import ./spots { Length, Spot }

const usual_lengths: List<Length> = [30, 30, 30, 30, 30, 15, 15, 15, 20, 20, 45, 60]

// Sales stops once a break has no more than this many seconds left.
const slack = 25

// Returns spots that all fit in the breaks that they're booked for. A spot's id is its position.
pub fn sell(slots: [Slot], seed: Int) -> List<Spot> {
  claim every position, spot in result { spot.id == position }

  var rng = random.new(seed), sold = List<Spot>()
  for slot in slots {
    var plan = Break(slot)
    for advertiser in rng.sample(Advertiser.all, Advertiser.all.size) {
      if plan.unsold_seconds() <= slack { break }
      spot = offer(sold.size, advertiser, slot, edit rng)
      if plan.add(spot) { sold.push(spot) }
    }
  }

  sold
}

fn offer(id: Int, advertiser: Advertiser, slot: Slot, edit rng: Rng) -> Spot {
  length = usual_lengths[rng.below(usual_lengths.size)]
  haggled = length * dollars_a_second(slot.start) * rng.between(75, 130) / 100
  hours = permitted_hours(advertiser.trade, slot.start, is_choosy: rng.chance(0.35))
  Spot { id, advertiser, length, price: haggled / 50 * 50, hours, booked_break: slot.id }
}

// The audience builds through the game, and leaves when it ends.
fn dollars_a_second(time: Int) -> Int {
  if time < eight_pm { 110 } else if time < nine_pm { 160 } else { 60 }
}

// Toys are for early evening and beer is for later. Other buyers may insist on the hour they chose.
fn permitted_hours(trade: Trade, booked: Int, is_choosy: Bool) -> Span {
  if trade is :toys { return Span { start: seven_pm, end: eight_pm } }
  if trade is :beer { return Span { start: eight_pm, end: closing_time } }
  if not is_choosy { return Span { start: seven_pm, end: closing_time } }
  start = booked / hour * hour
  Span { start, end: start + hour }
}
