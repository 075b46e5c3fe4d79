// Refills the breaks to come. It only proposes places, and each Break decides whether it may take
// a spot, so a mistake here can cost money but can't break a rule.
import ./best_mix { best_mix }
import ./breaks { Break, Slot, is_dearest_first }
import ./spots { Spot }

// `unaired` is every spot that still needs an airing, whether or not it has a place.
type Packer { slots: [Slot], unaired: [Spot], breaks: List<Break> }
  claim @breaks.size == @slots.size
  claim every i, slot in @slots { @breaks[i].slot == slot }

// Returns a break for each slot. A spot stays where it was in `before` unless there's a reason to
// move it, since every move has to be explained to an advertiser.
pub fn repack(before: [Break], slots: [Slot], unaired: [Spot]) -> List<Break> {
  claim result.size == slots.size
  claim every i, slot in slots { result[i].slot == slot }
  claim every plan in result { is_dearest_first(plan.spots) }

  var packer = Packer { slots, unaired, breaks: slots.map(slot => carry_over(before, slot)) }

  // This ends, because each round but the last earns more.
  loop {
    while packer.send_one_home() {}
    revenue = packer.revenue()
    for spot in packer.waiting() { packer.find_room(spot) }
    packer.outbid_once()
    if packer.revenue() == revenue { return packer.breaks.map(plan => plan.dearest_first()) }
  }
}

pub fn break_with(breaks: [Break], spot: Spot) -> Int? {
  breaks.find_where(plan => plan.spots.any(other => other.id == spot.id))
}

fn carry_over(before: [Break], slot: Slot) -> Break {
  same = before.first_where(plan => plan.slot.id == slot.id) else return Break(slot)
  Break.of(slot, same.spots)
}

fn Packer.revenue(self) -> Int { @breaks.sum(plan => plan.revenue()) }

// The spots that have no place, dearest first.
fn Packer.waiting(self) -> List<Spot> {
  @unaired.filter(spot => break_with(@breaks, spot) is none).sorted_by(spot => -spot.price)
}

// Returns a spot to the break that it was sold for, or gives false if none can go back.
fn Packer.send_one_home(edit self) -> Bool {
  for spot in @unaired {
    home = @slots.find_where(slot => slot.id == spot.booked_break) else continue
    if @breaks[home].obstacle(spot) is not none { continue }
    if break_with(@breaks, spot) is some(away) { @breaks[away] = @breaks[away].without(spot) }
    return @breaks[home].add(spot)
  }

  false
}

// The earliest break is the safest, since the later ones may yet slide off the log.
fn Packer.first_opening(self, spot: Spot) -> Int? {
  @breaks.find_where(plan => plan.obstacle(spot) is none)
}

// Places the spot if that takes no more than moving one other spot to another break.
fn Packer.find_room(edit self, spot: Spot) {
  if @first_opening(spot) is some(opening) {
    _ = @breaks[opening].add(spot)
    return
  }

  for index in 0..@breaks.size {
    if @slots[index].is_in_hours_of(spot) and @make_way(index, spot) { return }
  }
}

fn Packer.make_way(edit self, index: Int, spot: Spot) -> Bool {
  for other in copy @breaks[index].spots {
    opening = @first_opening(other) else continue
    var swapped = @breaks[index].without(other)
    if swapped.add(spot) {
      @breaks[index] = swapped
      return @breaks[opening].add(other)
    }
  }

  false
}

// Finds a break that would earn more with some waiting spots in place of its own. It stops at one,
// so that the spots put out can look for free room before they put out others.
fn Packer.outbid_once(edit self) {
  waiting = @waiting()
  for index, slot in @slots {
    bidders = waiting.filter(spot => slot.is_in_hours_of(spot))
    if bidders.is_empty() { continue }
    richer = Break.of(slot, best_mix(@breaks[index].spots + bidders, slot.length))
    if richer.revenue() > @breaks[index].revenue() {
      @breaks[index] = richer
      return
    }
  }
}
