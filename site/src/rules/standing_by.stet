// The promise that the league relies on. The page never runs this.
import ./breaks { Slot }
import ./evening { Evening }

// No break that's on the air or to come, standby or not, has a second in common with any play.
pub proof fn covers_no_play(evening: Evening, slot: Slot) {
  require evening.traffic.on_air?.plan.slot == slot or evening.traffic.slots().has(slot)
  claim every time in slot.start..slot.start + slot.length { not evening.rundown.has_play_at(time) }
}
