// Why each spot with no room lost its last place, which is the reason that it may be owed.
import ./breaks { Slot }
import ./moves { Cause, Move }
import ./spots { Spot }

// `causes` goes by the spot's id. `earlier` has the causes that went with each of the logs that
// Traffic can put back, under the same slots.
pub type Reasons {
  causes: Map<Int, Cause> = Map(),
  earlier: Map<List<Slot>, Map<Int, Cause>> = Map(),
}

pub fn Reasons.new() -> Reasons { Reasons {} }

pub fn Reasons.cause_for(self, spot: Spot) -> Cause? { @causes.get(spot.id) }

pub fn Reasons.note(edit self, moves: [Move]) {
  for move in moves {
    if move.to is none and move.cause is some(cause) {
      @causes[move.spot.id] = cause
    } else {
      _ = @causes.swap_remove(move.spot.id)
    }
  }
}

// Keeps the reasons that go with the log for these slots, which a call is about to replace.
pub fn Reasons.set_aside(edit self, slots: List<Slot>) { @earlier[slots] = @causes }

pub fn Reasons.put_back(edit self, slots: List<Slot>) {
  @causes = @earlier.get(slots) else panic("they were set aside with the log")
}

pub fn Reasons.forget_earlier(edit self) { @earlier.clear() }
