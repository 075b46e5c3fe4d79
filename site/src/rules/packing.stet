// Refills the breaks to come. It only proposes places, and each Break decides whether it may take
// a spot, so a mistake here can cost money but can't break a rule.
import ./best_mix { best_mix }
import ./breaks { Break, Slot, is_dearest_first }
import ./spots { Spot }

// `unaired` is every spot that still needs an airing, whether or not it has a place.
type Packer { slots: [Slot], unaired: [Spot], breaks: List<Break> }
  claim @breaks.size == @slots.size
  claim every i, slot in @slots { @breaks[i].slot == slot }
  claim @unaired.all_distinct(spot => spot.id)
  claim draws_from(@breaks, @unaired) and shares_no_spot(@breaks)

pub spec fn draws_from(breaks: [Break], spots: [Spot]) -> Bool {
  every plan in breaks {
    every spot in plan.spots { spots.has(spot) }
  }
}

pub spec fn shares_no_spot(breaks: [Break]) -> Bool {
  every i, one in breaks {
    every j, other in breaks {
      i == j or every spot in one.spots { lacks(other, spot) }
    }
  }
}

spec fn lacks(plan: Break, spot: Spot) -> Bool {
  every other in plan.spots { other.id != spot.id }
}

spec fn is_unplaced(breaks: [Break], spot: Spot) -> Bool {
  every plan in breaks { lacks(plan, spot) }
}

spec fn fits_nowhere(breaks: [Break], spot: Spot) -> Bool {
  every plan in breaks { not plan.could_take(spot) }
}

// Returns a break for each slot. A spot stays where it was in `before` unless there's a reason to
// move it, since every move has to be explained to an advertiser. None leaves a standby break.
pub fn repack(before: [Break], slots: [Slot], unaired: [Spot]) -> List<Break> {
  proved require slots.all_distinct(slot => slot.id) and unaired.all_distinct(spot => spot.id)
  proved require draws_from(before, unaired) and shares_no_spot(before)
  claim result.size == slots.size
  claim every i, slot in slots { result[i].slot == slot }
  claim every plan in result { is_dearest_first(plan.spots) }

  // Only spots that still need an airing are placed, and none is in two breaks.
  claim draws_from(result, unaired)
  claim shares_no_spot(result)

  // No spot is left out while a break could take it in place of promos.
  claim every spot in unaired {
    if is_unplaced(result, spot) { fits_nowhere(result, spot) }
  }

  var packer = Packer { slots, unaired, breaks: carry_over(before, slots) }

  // This ends, because each round but the last earns more, or earns the same from more spots.
  loop {
    while packer.send_one_home() {}
    spec at_first = packer.breaks
    var has_changed = false
    waiting = packer.waiting()
    for at, spot in waiting {
      invariant packer.slots == slots and packer.unaired == unaired
      invariant every i in at..waiting.size { is_unplaced(packer.breaks, waiting[i]) }
      invariant has_changed or packer.breaks == at_first
      invariant has_changed or every i in 0..at { fits_nowhere(at_first, waiting[i]) }

      if packer.find_room(spot) { has_changed = true }
    }

    if packer.outbid_once() { has_changed = true }
    if not has_changed { break }
  }

  prove every spot in unaired {
    if is_unplaced(packer.breaks, spot) { fits_nowhere(packer.breaks, spot) }
  }

  ordered = packer.breaks.map(plan => plan.dearest_first())
  prove every i, plan in ordered {
    every spot in plan.spots { packer.breaks[i].spots.has(spot) }
  }

  prove every i, plan in packer.breaks {
    every spot in plan.spots { ordered[i].spots.has(spot) }
  }

  ordered
}

// Returns `before`, with a break for the standby slot if that's new among `slots`. It takes the
// best mix of the spots with no place, and then all that it can from the breaks after the game.
pub fn open_standby(before: [Break], slots: [Slot], unaired: [Spot], game_end: Int) -> List<Break> {
  proved require draws_from(before, unaired) and shares_no_spot(before)
  claim draws_from(result, unaired) and shares_no_spot(result)

  slot = joining_standby(before, slots) else return before
  bumped = unaired.filter(spot => slot.is_in_hours_of(spot) and break_with(before, spot) is none)
  late = before.filter(plan => plan.slot.start >= game_end).reversed().flat_map(plan => plan.spots)
  standby = Break.of(slot, best_mix(bumped, slot.length) + late)
  [standby] + before.map(plan => plan.without_any_of(standby.spots))
}

pub fn joining_standby(before: [Break], slots: [Slot]) -> Slot? {
  slots.first_where(slot => slot.is_standby and not before.any(plan => plan.slot.id == slot.id))
}

pub fn break_with(breaks: [Break], spot: Spot) -> Int? {
  breaks.find_where(plan => plan.spots.any(other => other.id == spot.id))
}

// Each break keeps those of its spots that its new slot allows.
fn carry_over(before: [Break], slots: [Slot]) -> List<Break> {
  claim result.size == slots.size
  claim every i, plan in result { plan.slot == slots[i] and is_carried_over(plan, before) }

  var carried = List<Break>()
  for slot in slots {
    if before.first_where(plan => plan.slot.id == slot.id) is some(same) {
      carried.push(Break.of(slot, same.spots))
    } else {
      carried.push(Break(slot))
    }
  }

  carried
}

spec fn is_carried_over(plan: Break, before: [Break]) -> Bool {
  every spot in plan.spots {
    any was in before { was.slot.id == plan.slot.id and was.spots.has(spot) }
  }
}

// The spots that have no place, dearest first.
fn Packer.waiting(self) -> List<Spot> {
  claim result.all_distinct(spot => spot.id)
  claim every spot in result { @unaired.has(spot) and is_unplaced(@breaks, spot) }
  claim every spot in @unaired {
    if is_unplaced(@breaks, spot) { result.has(spot) }
  }

  @unaired.filter(spot => break_with(@breaks, spot) is none).sorted_by(spot => -spot.price)
}

// Returns a spot to the break that it was sold for, or gives false if none can go back.
fn Packer.send_one_home(edit self) -> Bool {
  claim @slots == old @slots and @unaired == old @unaired

  for spot in @unaired {
    home = @slots.find_where(slot => slot.id == spot.booked_break) else continue
    if @breaks[home].obstacle(spot) is not none { continue }
    if break_with(@breaks, spot) is some(away) {
      if @slots[away].is_standby { continue }
      @breaks[away] = @breaks[away].without(spot)
    }

    return @breaks[home].add(spot)
  }

  false
}

// The earliest break is the safest, since the later ones may yet slide off the log.
fn Packer.first_opening(self, spot: Spot) -> Int? {
  @breaks.find_where(plan => plan.obstacle(spot) is none)
}

// Places the spot if that takes no more than moving one other spot to another break.
fn Packer.find_room(edit self, spot: Spot) -> Bool {
  proved require @unaired.has(spot) and is_unplaced(@breaks, spot)
  claim result or (identical(self, old self) and fits_nowhere(@breaks, spot))
  claim @slots == old @slots and @unaired == old @unaired
  claim every idle in @unaired {
    if idle.id != spot.id and is_unplaced(old @breaks, idle) { is_unplaced(@breaks, idle) }
  }

  if @first_opening(spot) is some(opening) { return @breaks[opening].add(spot) }
  for index in 0..@breaks.size {
    invariant identical(self, old self)

    if @slots[index].is_in_hours_of(spot) and @make_way(index, spot) { return true }
  }

  false
}

fn Packer.make_way(edit self, index: Int, spot: Spot) -> Bool {
  proved require @unaired.has(spot) and is_unplaced(@breaks, spot)
  claim result or identical(self, old self)
  claim @slots == old @slots and @unaired == old @unaired
  claim every idle in @unaired {
    if idle.id != spot.id and is_unplaced(old @breaks, idle) { is_unplaced(@breaks, idle) }
  }

  if @slots[index].is_standby { return false }
  for other in copy @breaks[index].spots {
    opening = @first_opening(other) else continue
    var swapped = @breaks[index].without(other)
    if swapped.add(spot) {
      @breaks[index] = swapped
      return @breaks[opening].add(other)
    }
  }

  false
}

// Finds a break that would earn more with some waiting spots in place of its own. It stops at one,
// so that the spots put out can look for free room before they put out others.
fn Packer.outbid_once(edit self) -> Bool {
  claim result or identical(self, old self)
  claim @slots == old @slots and @unaired == old @unaired

  waiting = @waiting()
  for index, slot in @slots {
    if slot.is_standby { continue }
    bidders = waiting.filter(spot => slot.is_in_hours_of(spot))
    if bidders.is_empty() { continue }
    richer = Break.of(slot, best_mix(@breaks[index].spots + bidders, slot.length))
    if richer.revenue() > @breaks[index].revenue() {
      @breaks[index] = richer
      return true
    }
  }

  false
}
