// A spot's move, and every reason that the page gives for one. moves.stet chooses among them.
import ./breaks { Slot }
import ./clock { short_time }
import ./spots { Spot }

// A change lists the spots that lost their places in this order, with the knock-on effects last.
// Those that had no room come after them all.
pub table Reason | label: Str {
  cut_off        | "Cut off partway"
  never_reached  | "Its break ended early"
  canceled       | "Its break was canceled"
  news           | "Its break was lost to news"
  out_of_time    | "Its break ran past 10:00"
  hours          | "Slid out of its hours"
  shortened      | "Its break was shortened"
  pulled         | "Pulled forward to a standby break"
  outbid         | "Outbid for its place"
  made_way       | "Made way for another spot"
  reshuffled     | "Lost its place in a reshuffle"
  went_home      | "Returned to its booked break"
  put_back       | "The earlier log was put back"
  room_opened    | "Room opened up"
  took_a_place   | "Took another spot's place"
  came_back      | "Its break came back without it"
}

// That a break came back is known only later, so just the report says it.
pub type MoveReason = Reason where it is not :came_back

// `from` is none if the spot was waiting for a place, and `to` is none if it now is.
pub data Move { spot: Spot, from: Slot?, to: Slot?, reason: MoveReason }

pub fn Move.outcome(self) -> Text {
  if @to is some(slot) { "→ {short_time(slot.start)}" } else { "No room" }
}

// Whether this move's reason stops being true if a break goes on the air in this slot.
pub fn Move.is_contradicted_by(self, slot: Slot) -> Bool {
  @from?.id == slot.id and match @reason {
    :canceled | :news | :out_of_time => true
    :hours => slot.is_in_hours_of(@spot)
    else => false
  }
}
