// The promises that aren't about any one type or function. The page never runs this.
import ./breaks { Slot, same_slots }
import ./evening { Command, Evening }
import ./rundown { change_is_ahead, change_undone }

// No break that's on the air or to come, standby or not, has a second in common with any play.
pub proof fn covers_no_play(evening: Evening, slot: Slot) {
  require evening.traffic.on_air?.plan.slot == slot or evening.traffic.slots().has(slot)
  claim every time in slot.start..slot.start + slot.length { not evening.rundown.has_play_at(time) }
}

// Unless they cut a break short, calls that leave the breaks as they found them cost nothing.
pub fn costs_nothing(evening: Evening, calls: [Command]) -> ProofOnly<Bool> {
  claim result

  var tried = copy evening
  for call in calls {
    invariant tried.traffic.on_air != evening.traffic.on_air
      or tried.traffic.remembers(evening.traffic)
    invariant tried.traffic.on_air is none or tried.traffic.on_air == evening.traffic.on_air

    tried.obey(call)
  }

  (before, after) = (evening.traffic, tried.traffic)
  proof_only(
    if after.on_air == before.on_air and after.slots() == before.slots() {
      after.planned == before.planned and after.unaired == before.unaired
    } else {
      true
    }
  )
}

// Add :30 and Restore can each be undone at once, which leaves the log exactly as it was.
pub fn can_be_undone(
  evening: Evening,
  id: Int,
  call: Command,
  undoing: Command,
) -> ProofOnly<Bool> {
  proved require (call == :add_time(id) and undoing == :drop_time(id))
    or (call == :restore_break(id) and undoing == :cancel_break(id))
  proved require evening.allows(call) and not evening.is_standby_due()
  claim result

  var changed = copy evening
  changed.obey(call)
  proof change_is_ahead(evening.rundown, changed.rundown, id, evening.now)
  var undone = copy changed
  undone.obey(undoing)
  proof change_undone(evening.rundown, changed.rundown, undone.rundown, id)
  proof same_slots(evening.traffic.slots(), undone.traffic.slots())

  (before, after) = (evening.traffic, undone.traffic)
  prove changed.traffic.remembers(before) and after.remembers(changed.traffic)
  prove before.log_for(before.slots()) == before.planned
  prove after.log_for(before.slots()) == before.planned
  prove after.planned == before.planned
  proof_only(
    changed.allows(undoing)
      and undone.rundown == evening.rundown
      and after.planned == before.planned
      and after.unaired == before.unaired
      and after.on_air == before.on_air
  )
}
