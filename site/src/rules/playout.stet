// What really went out in a break, and what may be billed for it.
import ./breaks { Break }
import ./cues { Cue, running_order }
import ./spots { Spot }

// A spot or a promo that was on the air for `seconds`.
pub data Airing { cue: Cue, seconds: Int }

pub fn Airing.is_complete(self) -> Bool { @seconds == @cue.item.length() }

pub fn Airing.spot(self) -> Spot? {
  if @cue.item is :spot(spot) { spot } else { none }
}

pub fn Airing.charge(self) -> Int {
  if @cue.item is :spot(spot) and @is_complete() { spot.price } else { 0 }
}

// A break that has gone on the air, and the seconds for which it has run. Its plan is now fixed.
pub type Playout { pub readonly plan: Break, pub readonly seconds: Int }
  claim 0 <= @seconds <= @plan.slot.length

pub fn Playout.new(plan: Break) -> Playout { Playout { plan, seconds: 0 } }

pub fn Playout.is_finished(self) -> Bool { @seconds == @plan.slot.length }

pub fn Playout.run_one_second(edit self) {
  if not @is_finished() { @seconds += 1 }
}

// The time that the break has played up to.
fn Playout.reached(self) -> Int { @plan.slot.start + @seconds }

pub fn Playout.current_cue(self) -> Cue? {
  spec now = @plan.slot.start + @seconds
  claim (result is none) == (@seconds == @plan.slot.length)
  claim if result is some(cue) {
    running_order(@plan).has(cue) and cue.start <= now < cue.start + cue.item.length()
  }

  running_order(@plan).first_where(cue => cue.end() > @reached())
}

// Returns everything that has had at least a second on the air.
pub fn Playout.airings(self) -> List<Airing> {
  // These are just the cues that have begun, each once, in their running order.
  spec cues = running_order(@plan)
  claim result.size <= cues.size
  claim every i, cue in cues {
    (i < result.size) == (cue.start < @plan.slot.start + @seconds)
  }

  claim every i, airing in result { airing.cue == cues[i] }

  // Together they account for every second that the break has run.
  claim every airing in result { 1 <= airing.seconds <= airing.cue.item.length() }
  claim result.sum(airing => airing.seconds) == @seconds

  // Nothing is charged for a spot unless the break ran to its last second.
  claim every airing in result {
    if airing.cue.item is :spot(spot)
        and airing.cue.start + spot.length > @plan.slot.start + @seconds {
      airing.charge() == 0
    }
  }

  // A spot that did run to its end is charged at its price.
  claim every airing in result {
    if airing.cue.item is :spot(spot)
        and airing.cue.start + spot.length <= @plan.slot.start + @seconds {
      airing.charge() == spot.price
    }
  }

  var airings = List<Airing>()
  for at, cue in running_order(@plan) {
    invariant airings.size == at
    invariant airings.sum(it => it.seconds) == min(@seconds, cues[..at].sum(it => it.item.length()))

    if cue.start >= @reached() { break }
    airings.push(Airing { cue, seconds: min(cue.end(), @reached()) - cue.start })
  }

  airings
}

// The spots that haven't aired in full, which need another airing if the break stops here.
pub fn Playout.unfinished_spots(self) -> List<Spot> {
  finished = @airings().filter(airing => airing.is_complete()).filter_map(airing => airing.spot())
  @plan.spots.filter(spot => not finished.has(spot))
}
