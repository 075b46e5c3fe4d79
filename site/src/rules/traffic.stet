// The advertising log: the breaks that have aired, the one that's on, and those to come.
import ./breaks { Break, Slot, is_dearest_first }
import ./packing { draws_from, shares_no_spot }
import ./playout { Airing, Playout }
import ./reasons { Move }
import ./spots { Spot }

// A log that a call has replaced, with the reasons that went with it.
pub data EarlierLog { planned: List<Break>, losses: Map<Int, Move> }

// `unaired` has the spots that are neither billed nor in the break that's on the air.
// `losses` has the move that left each spot with no room, under the spot's id.
// `earlier` has the logs that the coordinator's calls have replaced in this lull, each under its
// slots. A lull ends when a break starts or is cut short, or when the game has them refilled.
pub type Traffic {
  pub readonly sold: List<Spot>,
  pub readonly unaired: List<Spot>,
  pub readonly planned: List<Break>,
  pub readonly on_air: Playout? = none,
  pub readonly aired: List<Playout> = [],
  losses: Map<Int, Move> = Map(),
  pub readonly earlier: Map<List<Slot>, EarlierLog> = Map(),
}
  claim @sold.all_distinct(spot => spot.id)
  // Each spot that was sold is in just one of three places, so none is lost or billed twice.
  claim is_permutation(@sold, finished_in(@aired) + spots_in(@on_air) + @unaired)
  // The breaks to come have only spots that need an airing, and none of those twice.
  claim draws_from(@planned, @unaired) and shares_no_spot(@planned)
  // Each of them runs its dearest seconds first.
  claim every plan in @planned { is_dearest_first(plan.spots) }
  // An earlier log can always be put back, since it was packed from these very spots.
  claim every slots, log in @earlier { is_packing_of(log.planned, slots, @unaired) }
  // Neither what was sold nor what has aired is ever rewritten.
  claim every method { @sold == old @sold and (old @aired).is_prefix_of(@aired) }

spec fn finished_in(playouts: [Playout]) -> [Spot] { playouts.flat_map(it => it.finished_spots()) }

spec fn spots_in(on_air: Playout?) -> [Spot] {
  if on_air is some(playout) { playout.plan.spots } else { [] }
}

pub spec fn Traffic.slots(self) -> [Slot] { @planned.map(plan => plan.slot) }

// Each spot that needs an airing has a place, or else no break to come could take it.
spec fn places_all_it_can(log: [Break], unaired: [Spot]) -> Bool {
  every spot in unaired {
    (any plan in log { plan.spots.has(spot) }) or every plan in log { not plan.could_take(spot) }
  }
}

pub spec fn Traffic.leaves_none_out(self) -> Bool { places_all_it_can(@planned, @unaired) }

spec fn is_packing_of(log: [Break], slots: [Slot], unaired: [Spot]) -> Bool {
  log.map(plan => plan.slot) == slots
    and draws_from(log, unaired)
    and shares_no_spot(log)
    and places_all_it_can(log, unaired)
    and every plan in log { is_dearest_first(plan.spots) }
}

// The log that this lull has had for just these slots, whether now or earlier.
pub spec fn Traffic.log_for(self, slots: List<Slot>) -> List<Break>? {
  if slots == @slots() { @planned } else { @earlier.get(slots)?.planned }
}

// Whether it's still the same lull, with the same spots to place and none of its logs changed.
pub spec fn Traffic.remembers(self, before: Traffic) -> Bool {
  @unaired == before.unaired and every slots: List<Slot> {
    before.log_for(slots) is none or @log_for(slots) == before.log_for(slots)
  }
}

pub fn Traffic.new(sold: [Spot], slots: [Slot]) -> Traffic {
  proved require sold.all_distinct(spot => spot.id) and slots.all_distinct(slot => slot.id)
  claim result.sold == sold and result.slots() == slots
  claim result.on_air is none and result.aired.is_empty()
  claim result.leaves_none_out()

  Traffic { sold, unaired: sold, planned: packing.repack([], slots, sold) }
}

// A copy of where each spot is, to compare with later. The rest would only be slow to copy.
pub fn Traffic.snapshot(self) -> Traffic { Traffic { ..self, losses: Map(), earlier: Map() } }

// This begins a new lull, so no log from before it can come back.
pub fn Traffic.forget_and_refill(edit self, slots: [Slot]) {
  proved require slots.all_distinct(slot => slot.id)
  claim @slots() == slots and @leaves_none_out()
  claim @sold == old @sold and @on_air == old @on_air and @aired == old @aired
  claim @earlier.is_empty()

  @earlier.clear()
  @planned = packing.repack(@planned, slots, @unaired)
}

// Refills the breaks, unless this lull has had a log for them. Returns true if it put that back.
// Only a call can bring in a standby break, which takes spots from the breaks from `game_end` on.
pub fn Traffic.put_back_or_refill(edit self, slots: List<Slot>, game_end: Int) -> Bool {
  proved require slots.all_distinct(slot => slot.id) and @leaves_none_out()
  claim @slots() == slots and @leaves_none_out()
  claim @unaired == old @unaired and @on_air == old @on_air and @aired == old @aired
  claim result == (old @log_for(slots) is not none)
  claim @remembers(old self)

  @earlier[@planned.map(plan => plan.slot)] = EarlierLog { planned: @planned, losses: @losses }
  if @earlier.get(slots) is some(log) {
    @planned = log.planned
    @losses = log.losses
    return true
  }

  opened = packing.open_standby(@planned, slots, @unaired, game_end)
  @planned = packing.repack(opened, slots, @unaired)
  false
}

// Takes in the moves that a refill has made.
pub fn Traffic.note_losses(edit self, moves: [Move]) {
  claim identical(self, Traffic { ..old self, losses: @losses })

  for move in moves {
    if move.to is none {
      @losses[move.spot.id] = move
    } else {
      _ = @losses.swap_remove(move.spot.id)
    }
  }
}

// The move that a spot with no room would be owed for.
pub fn Traffic.loss_of(self, spot: Spot) -> Move? { @losses.get(spot.id) }

// Puts the next break on the air, if it's due at this very second.
pub fn Traffic.roll(edit self, now: Int) {
  claim if (old @planned).first() is some(plan) and plan.slot.start == now {
    @on_air is some(playout)
      and playout.plan == plan
      and playout.seconds == 0
      and @planned == (old @planned)[1..]
      and @standbys() == old @standbys() + if_standby(plan.slot)
  } else {
    identical(self, old self)
  }

  claim if old @on_air is none { @aired == old @aired }
  claim if old @on_air is none and old @leaves_none_out() { @leaves_none_out() }

  if @planned.first()?.slot.start != now { return }
  @leave_break()
  @earlier.clear()
  plan = @planned.remove(0)
  proof taken_out(@unaired, plan.spots)
  @unaired.retain(spot => not plan.spots.has(spot))
  @on_air = Playout(plan)
}

pub fn Traffic.run_one_second(edit self) {
  claim @planned == old @planned and @unaired == old @unaired and identical(@earlier, old @earlier)
  claim @standbys() == old @standbys()
  claim if old @on_air is some(was) and was.seconds + 1 < was.plan.slot.length {
    @on_air is some(playout) and playout.plan == was.plan and playout.seconds == was.seconds + 1
  } else {
    @on_air is none
  }

  // Only the break that's on the air gains a second.
  claim if old @on_air is some(was) {
    @playouts().size == old @aired.size + 1
      and @playouts().last() is some(playout)
      and playout.plan == was.plan
      and playout.seconds == min(was.seconds + 1, was.plan.slot.length)
  } else {
    identical(self, old self)
  }

  if edit @on_air is some(playout) {
    playout.run_one_second()
    if playout.is_finished() { @leave_break() }
  }
}

// Takes the break off the air. The spots that it didn't finish will need another airing.
pub fn Traffic.leave_break(edit self) {
  claim @on_air is none and @sold == old @sold and @planned == old @planned
  claim @aired == old @playouts() and @standbys() == old @standbys()

  playout = @on_air.take() else return
  if not playout.is_finished() { @earlier.clear() }
  @unaired.extend(playout.unfinished_spots())
  @aired.push(playout)
}

// The break that's on the air, or else the next one.
pub fn Traffic.nearest_slot(self) -> Slot? {
  if @on_air is some(playout) { playout.plan.slot } else { @planned.first()?.slot }
}

// Every break that has gone on the air, in order.
pub fn Traffic.playouts(self) -> List<Playout> {
  claim @aired.is_prefix_of(result) and result.size <= @aired.size + 1
  claim result.get(@aired.size) == @on_air

  if @on_air is some(playout) { @aired + [playout] } else { @aired }
}

// How many breaks have gone on the air.
pub spec fn Traffic.started(self) -> Int {
  @aired.size + (if @on_air is none { 0 } else { 1 })
}

// The airtime that was planned for each standby break that has gone on the air.
pub spec fn Traffic.standbys(self) -> [Slot] {
  @aired.flat_map(it => if_standby(it.plan.slot))
    + (if @on_air is some(playout) { if_standby(playout.plan.slot) } else { [] })
}

pub spec fn if_standby(slot: Slot) -> [Slot] {
  if slot.is_standby { [slot] } else { [] }
}

pub fn Traffic.standbys_started(self) -> Int {
  claim result == @standbys().size

  @aired.count(it => it.plan.slot.is_standby) + Int(@on_air?.plan.slot.is_standby == true)
}

// Every spot that has run to its last second, once for each time that it has.
pub spec fn Traffic.finished_spots(self) -> [Spot] {
  finished_in(@aired) + (if @on_air is some(playout) { playout.finished_spots() } else { [] })
}

pub fn Traffic.airings(self) -> List<Airing> {
  claim result.sum(airing => airing.charge()) == @finished_spots().sum(spot => spot.price)
  claim result.count(airing => airing.is_billed()) == @finished_spots().size

  playouts = @playouts()
  var airings = List<Airing>()
  for at, playout in playouts {
    spec finished = finished_in(playouts[..at])

    invariant airings.sum(airing => airing.charge()) == finished.sum(spot => spot.price)
    invariant airings.count(airing => airing.is_billed()) == finished.size

    airings.extend(playout.airings())
  }

  airings
}

// The break that's on the air or still to come in which this spot has a place.
pub fn Traffic.slot_of(self, spot: Spot) -> Slot? {
  if @on_air is some(playout) and playout.plan.spots.has(spot) { return playout.plan.slot }
  @planned[try packing.break_with(@planned, spot)].slot
}

// The spots that have a place, and have yet to finish.
pub spec fn Traffic.spots_to_come(self) -> [Spot] {
  (if @on_air is some(playout) { playout.plan.spots[playout.finished_spots().size..] } else { [] })
    + @planned.flat_map(plan => plan.spots)
}

// The spots that no break can take, dearest first. Those left at closing time are owed.
pub fn Traffic.waiting(self) -> List<Spot> {
  claim is_permutation(@sold, @finished_spots() + @spots_to_come() + result)

  spec placed = @planned.flat_map(plan => plan.spots)
  proof placed_once(@planned)
  proof taken_out(@unaired, placed)
  prove every spot in @unaired { not spots_in(@on_air).has(spot) }
  unplaced = @unaired.filter(spot => @slot_of(spot) is none)
  prove every spot in @unaired { (@slot_of(spot) is none) == not placed.has(spot) }

  prove unplaced == @unaired.filter(spot => not placed.has(spot))
  unplaced.sorted_by(spot => (-spot.price, spot.id))
}

// Taking some spots out of a list neither loses nor repeats any.
proof fn taken_out(spots: [Spot], taken: [Spot]) {
  require spots.all_distinct(it => it), taken.all_distinct(it => it)
  require every spot in taken { spots.has(spot) }
  claim is_permutation(spots, taken + spots.filter(spot => not taken.has(spot)))

  prove every spot in taken { spots.count_of(spot) == 1 and taken.count_of(spot) == 1 }
}

proof fn placed_once(breaks: [Break]) {
  require shares_no_spot(breaks)
  claim breaks.flat_map(plan => plan.spots).all_distinct(it => it)

  if breaks.size > 0 { placed_once(breaks[..breaks.size - 1]) }
}
