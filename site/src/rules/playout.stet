// What really went out in a break, and what may be billed for it.
import ./breaks { Break }
import ./cues { Cue, running_order }
import ./spots { Spot }

// A spot or a promo that was on the air for `seconds`.
pub data Airing { cue: Cue, seconds: Int }

pub fn Airing.is_complete(self) -> Bool { @seconds == @cue.item.length() }

pub fn Airing.spot(self) -> Spot? {
  if @cue.item is :spot(spot) { spot } else { none }
}

pub fn Airing.is_billed(self) -> Bool { @cue.item is :spot(_) and @is_complete() }

pub fn Airing.charge(self) -> Int {
  if @cue.item is :spot(spot) and @is_complete() { spot.price } else { 0 }
}

// A break that has gone on the air, and the seconds for which it has run. Its plan is now fixed.
pub type Playout { pub readonly plan: Break, pub readonly seconds: Int }
  claim 0 <= @seconds <= @plan.slot.length

pub fn Playout.new(plan: Break) -> Playout { Playout { plan, seconds: 0 } }

pub fn Playout.is_finished(self) -> Bool { @seconds == @plan.slot.length }

pub fn Playout.run_one_second(edit self) {
  if not @is_finished() { @seconds += 1 }
}

// The time that the break has played up to.
fn Playout.reached(self) -> Int { @plan.slot.start + @seconds }

pub fn Playout.current_cue(self) -> Cue? {
  spec now = @plan.slot.start + @seconds
  claim (result is none) == (@seconds == @plan.slot.length)
  claim if result is some(cue) {
    running_order(@plan).has(cue) and cue.start <= now < cue.start + cue.item.length()
  }

  running_order(@plan).first_where(cue => cue.end() > @reached())
}

// The spots that have run to their last second. This goes by the plan and the clock alone, so it's
// a check on the cues, the airings and the bill.
pub spec fn Playout.finished_spots(self) -> [Spot] {
  @plan.spots[..whole_spots(@plan.spots, @seconds)]
}

// How many of these spots, played in order, are over within `seconds`.
spec fn whole_spots(spots: [Spot], seconds: Int) -> Int {
  claim 0 <= result <= spots.size
  claim every i, spot in spots {
    (i < result) == (spots[..i].sum(it => it.length) + spot.length <= seconds)
  }

  if spots.is_empty() or spots.sum(it => it.length) <= seconds { return spots.size }
  whole_spots(spots[..spots.size - 1], seconds)
}

// Returns everything that has had at least a second on the air.
pub fn Playout.airings(self) -> List<Airing> {
  // These are just the cues that have begun, each once, in their running order.
  spec cues = running_order(@plan)
  claim result.size <= cues.size
  claim every i, cue in cues {
    (i < result.size) == (cue.start < @plan.slot.start + @seconds)
  }

  claim every i, airing in result { airing.cue == cues[i] }

  // Together they account for every second that the break has run.
  claim every airing in result { 1 <= airing.seconds <= airing.cue.item.length() }
  claim result.sum(airing => airing.seconds) == @seconds

  // Nothing is charged for a spot unless the break ran to its last second.
  claim every airing in result {
    if airing.cue.item is :spot(spot)
        and airing.cue.start + spot.length > @plan.slot.start + @seconds {
      airing.charge() == 0
    }
  }

  // A spot that did run to its end is charged at its price.
  claim every airing in result {
    if airing.cue.item is :spot(spot)
        and airing.cue.start + spot.length <= @plan.slot.start + @seconds {
      airing.charge() == spot.price
    }
  }

  // So the break's bill is for the spots that finished, and no others.
  claim result.sum(airing => airing.charge()) == @finished_spots().sum(spot => spot.price)
  claim result.count(airing => airing.is_billed()) == @finished_spots().size

  var airings = List<Airing>()
  for at, cue in running_order(@plan) {
    invariant airings.size == at
    invariant airings.sum(it => it.seconds) == min(@seconds, cues[..at].sum(it => it.item.length()))

    spec billed = @plan.spots[..min(at, whole_spots(@plan.spots, @seconds))]

    invariant airings.sum(it => it.charge()) == billed.sum(spot => spot.price)
    invariant airings.count(it => it.is_billed()) == billed.size

    if cue.start >= @reached() { break }
    airings.push(Airing { cue, seconds: min(cue.end(), @reached()) - cue.start })
  }

  airings
}

// The spots that have aired in full here, though they were sold for another break.
pub fn Playout.replacements(self) -> List<Spot> {
  claim result == @finished_spots().filter(spot => spot.booked_break != @plan.slot.id)

  @plan.spots[..@billed_count()].filter(spot => spot.booked_break != @plan.slot.id)
}

fn Playout.billed_count(self) -> Int { @airings().count(airing => airing.is_billed()) }

// The spots that haven't aired in full, which need another airing if the break stops here.
pub fn Playout.unfinished_spots(self) -> List<Spot> {
  claim @finished_spots() + result == @plan.spots

  @plan.spots[@billed_count()..]
}
