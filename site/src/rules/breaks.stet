import ./promos { Promo }
import ./spots { Length, Spot }

// The airtime that a break has to fill.
pub data Slot { id: Int, start: Int, length: Length, is_standby: Bool = false }

pub fn Slot.end(self) -> Int { @start + @length }

// The whole break has to be within a spot's hours, so its place in the break doesn't matter.
pub fn Slot.is_in_hours_of(self, spot: Spot) -> Bool {
  spot.hours.start <= @start and @end() <= spot.hours.end
}

// Each slot has its own id, and ends before the later ones start.
pub spec fn are_in_order(slots: [Slot]) -> Bool {
  every j, later in slots {
    every i in 0..j {
      slots[i].id != later.id and slots[i].start + slots[i].length <= later.start
    }
  }
}

// There's only one way to put the same slots in order.
pub proof fn same_slots(one: [Slot], other: [Slot]) {
  require are_in_order(one), are_in_order(other)
  require every slot in one { other.has(slot) }
  require every slot in other { one.has(slot) }
  claim one == other

  if one.size > 0 { same_slots(one[1..], other[1..]) }
}

// A planned break. Only this file can make or change one, so no packer can break these rules.
pub type Break {
  pub readonly slot: Slot,
  pub readonly spots: List<Spot>,
  pub readonly promos: List<Promo>,
}
  // It's filled to the exact second.
  claim @spots.sum(spot => spot.length) + @promos.sum(promo => promo.length) == @slot.length
  // No two of its spots are from the same trade.
  claim every i, one in @spots {
    every j, other in @spots { i == j or one.advertiser.trade != other.advertiser.trade }
  }
  // It's within the permitted hours of all its spots.
  claim every spot in @spots {
    spot.hours.start <= @slot.start and @slot.start + @slot.length <= spot.hours.end
  }

// No spot runs behind one that pays less for each second.
pub spec fn is_dearest_first(spots: [Spot]) -> Bool {
  every later in 0..spots.size {
    every earlier in 0..later { not pays_more(spots[later], spots[earlier]) }
  }
}

spec fn pays_more(one: Spot, other: Spot) -> Bool {
  one.price * other.length > other.price * one.length
}

// Why a break can't take a spot.
pub type Obstacle = outside_hours | rival | full

pub fn Break.new(slot: Slot) -> Break {
  claim result.slot == slot and result.spots.is_empty()

  Break { slot, spots: [], promos: promos.fill(slot.length) }
}

pub fn Break.revenue(self) -> Int { @spots.sum(spot => spot.price) }

pub fn Break.unsold_seconds(self) -> Int { @promos.sum(promo => promo.length) }

pub spec fn Break.could_take(self, spot: Spot) -> Bool {
  spot.hours.start <= @slot.start
    and @slot.start + @slot.length <= spot.hours.end
    and @spots.all(other => other.advertiser.trade != spot.advertiser.trade)
    and @spots.sum(other => other.length) + spot.length <= @slot.length
}

pub fn Break.obstacle(self, spot: Spot) -> Obstacle? {
  claim (result is none) == @could_take(spot)

  if not @slot.is_in_hours_of(spot) { return :outside_hours }
  if @spots.any(other => other.competes_with(spot)) { return :rival }
  if spot.length > @unsold_seconds() { return :full }
  none
}

// Puts the spot in place of some promos, and returns false if a rule forbids that.
pub fn Break.add(edit self, spot: Spot) -> Bool {
  // A spot is never turned away without a reason.
  claim result == old @could_take(spot)
  claim if result { @spots == old @spots + [spot] } else { identical(self, old self) }
  claim @slot == old @slot

  if @obstacle(spot) is not none { return false }
  @promos = promos.fill(@unsold_seconds() - spot.length)
  @spots.push(spot)
  true
}

// Returns this break with promos in place of the spot.
pub fn Break.without(self, spot: Spot) -> Break {
  claim result.slot == @slot
  claim every kept in result.spots { @spots.has(kept) and kept.id != spot.id }

  Break.of(@slot, @spots.filter(other => other.id != spot.id))
}

pub fn Break.without_any_of(self, spots: [Spot]) -> Break {
  claim result.slot == @slot
  claim every kept in result.spots { @spots.has(kept) and spots.all(it => it.id != kept.id) }

  Break.of(@slot, @spots.filter(other => spots.all(it => it.id != other.id)))
}

// Returns this break in the order that loses its cheapest seconds if it ends early. A tie goes to
// the spot that was sold first.
pub fn Break.dearest_first(self) -> Break {
  claim result.slot == @slot and is_permutation(result.spots, @spots)
  claim is_dearest_first(result.spots)
  claim every spot: Spot { result.could_take(spot) == @could_take(spot) }

  var spots = @spots.sorted_by(spot => spot.id)
  prove every a in spots {
    every b in spots {
      every c in spots { pays_more(a, b) or pays_more(b, c) or not pays_more(a, c) }
    }
  } by {
    rates_chain(a, b, c)
  }

  prove is_strict_weak_order(spots, (one, other) => one.is_dearer_than(other))
  spots.sort_with((one, other) => one.is_dearer_than(other))
  Break { ..self, spots }
}

// Comparing by cross-multiplying is a true order, as a sort needs.
proof fn rates_chain(a: Spot, b: Spot, c: Spot) {
  claim pays_more(a, b) or pays_more(b, c) or not pays_more(a, c)
}

// Returns a break with as many of these spots as the rules allow, taken in order.
pub fn Break.of(slot: Slot, wanted: [Spot]) -> Break {
  claim result.slot == slot
  claim every spot in result.spots { wanted.has(spot) }

  var filled = Break(slot)
  for spot in wanted { _ = filled.add(spot) }
  filled
}
