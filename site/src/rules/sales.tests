import ./packing
import ./rundown { Rundown }

test "everything that's sold fits where it was booked, and leaves little room" (seed: u16) {
  slots = Rundown.as_printed().slots_after(0)
  sold = sell(slots, seed)
  for plan in packing.repack([], slots, sold) {
    expect plan.spots.sorted_by(spot => spot.id)
      == sold.filter(spot => spot.booked_break == plan.slot.id)
    expect plan.unsold_seconds() < 60
  }

  for id, spot in sold { expect spot.id == id and spot.price > 0 }
}

test "toys are sold only for before eight, and beer only for after" (seed: u16) {
  for spot in sell(Rundown.as_printed().slots_after(0), seed) {
    match spot.advertiser {
      :klix | :wobble => expect spot.hours == Span { start: 0, end: 3600 }
      :old_oar | :tundra => expect spot.hours == Span { start: 3600, end: 10_800 }
      else => expect spot.hours.label() is "7:00–10:00" | "7:00–8:00" | "8:00–9:00" | "9:00–10:00"
    }
  }
}
