import ./promos { Promo }
import ./spots { Length, Spot }

// The airtime that a break has to fill.
pub data Slot { id: Int, start: Int, length: Length }

pub fn Slot.end(self) -> Int { @start + @length }

// The whole break has to be within a spot's hours, so its place in the break doesn't matter.
pub fn Slot.is_in_hours_of(self, spot: Spot) -> Bool {
  spot.hours.start <= @start and @end() <= spot.hours.end
}

// A planned break. Only this file can make or change one, so no packer can break these rules.
pub type Break {
  pub readonly slot: Slot,
  pub readonly spots: List<Spot>,
  pub readonly promos: List<Promo>,
}
  // It's filled to the exact second.
  claim @spots.sum(spot => spot.length) + @promos.sum(promo => promo.length) == @slot.length
  // No two of its spots are from the same trade.
  claim every i, one in @spots {
    every j, other in @spots { i == j or one.advertiser.trade != other.advertiser.trade }
  }
  // It's within the permitted hours of all its spots.
  claim every spot in @spots {
    spot.hours.start <= @slot.start and @slot.start + @slot.length <= spot.hours.end
  }

// Why a break can't take a spot.
pub type Obstacle = outside_hours | rival | full

pub fn Break.new(slot: Slot) -> Break {
  claim result.slot == slot and result.spots.is_empty()

  Break { slot, spots: [], promos: promos.fill(slot.length) }
}

pub fn Break.revenue(self) -> Int { @spots.sum(spot => spot.price) }

pub fn Break.unsold_seconds(self) -> Int { @promos.sum(promo => promo.length) }

pub fn Break.obstacle(self, spot: Spot) -> Obstacle? {
  if not @slot.is_in_hours_of(spot) { return :outside_hours }
  if @spots.any(other => other.competes_with(spot)) { return :rival }
  if spot.length > @unsold_seconds() { return :full }
  none
}

// Puts the spot in place of some promos, and returns false if a rule forbids that.
pub fn Break.add(edit self, spot: Spot) -> Bool {
  // A spot is never turned away without a reason.
  claim result
    == (spot.hours.start <= @slot.start
      and @slot.start + @slot.length <= spot.hours.end
      and (old @spots).all(other => other.advertiser.trade != spot.advertiser.trade)
      and (old @spots).sum(other => other.length) + spot.length <= @slot.length)
  claim if result { @spots == old @spots + [spot] } else { identical(self, old self) }
  claim @slot == old @slot

  if @obstacle(spot) is not none { return false }
  @promos = promos.fill(@unsold_seconds() - spot.length)
  @spots.push(spot)
  true
}

// Returns this break with promos in place of the spot.
pub fn Break.without(self, spot: Spot) -> Break {
  Break.of(@slot, @spots.filter(other => other.id != spot.id))
}

// Returns a break with as many of these spots as the rules allow, taken in order.
pub fn Break.of(slot: Slot, wanted: [Spot]) -> Break {
  claim result.slot == slot

  var filled = Break(slot)
  for spot in wanted { _ = filled.add(spot) }
  filled
}
