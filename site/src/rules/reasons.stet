// The move that left each spot with no room, which is the reason that it may be owed.
import ./breaks { Slot }
import ./moves { Move }
import ./spots { Spot }

// `losses` goes by the spot's id. `earlier` has the losses that went with each of the logs that
// Traffic can put back, under the same slots.
pub type Reasons {
  losses: Map<Int, Move> = Map(),
  earlier: Map<List<Slot>, Map<Int, Move>> = Map(),
}

pub fn Reasons.new() -> Reasons { Reasons {} }

pub fn Reasons.loss_of(self, spot: Spot) -> Move? { @losses.get(spot.id) }

pub fn Reasons.note(edit self, moves: [Move]) {
  for move in moves {
    if move.to is none {
      @losses[move.spot.id] = move
    } else {
      _ = @losses.swap_remove(move.spot.id)
    }
  }
}

// Keeps the reasons that go with the log for these slots, which a call is about to replace.
pub fn Reasons.set_aside(edit self, slots: List<Slot>) { @earlier[slots] = @losses }

pub fn Reasons.put_back(edit self, slots: List<Slot>) {
  @losses = @earlier.get(slots) else panic("they were set aside with the log")
}

pub fn Reasons.forget_earlier(edit self) { @earlier.clear() }
