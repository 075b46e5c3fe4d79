import ./packing
import ./rundown { Rundown }

test "everything that's sold fits where it was booked, and leaves little room" (seed: u16) {
  slots = Rundown.as_printed().slots_after(0)
  sold = sell(slots, seed)
  for plan in packing.repack([], slots, sold) {
    expect plan.spots.sorted_by(spot => spot.id)
      == sold.filter(spot => spot.booked_break == plan.slot.id)
    expect plan.unsold_seconds() < 60
  }

  for id, spot in sold { expect spot.id == id and spot.price > 0 }
}
