// The promises that a coordinator relies on to try a call. The page never runs this.
import ./breaks { same_slots }
import ./evening { Command, Evening }
import ./rundown { canceling_is_ahead, restoring_undone }

// Unless they cut a break short, calls that leave the breaks as they found them cost nothing.
pub fn costs_nothing(evening: Evening, calls: [Command]) -> ProofOnly<Bool> {
  claim result

  var tried = copy evening
  for call in calls {
    invariant tried.traffic.on_air != evening.traffic.on_air
      or tried.traffic.remembers(evening.traffic)
    invariant tried.traffic.on_air is none or tried.traffic.on_air == evening.traffic.on_air

    tried.obey(call)
  }

  (before, after) = (evening.traffic, tried.traffic)
  proof_only(
    if after.on_air == before.on_air and after.slots() == before.slots() {
      after.planned == before.planned and after.unaired == before.unaired
    } else {
      true
    }
  )
}

// A break that's been restored can be canceled again at once, which leaves the log exactly as it
// was before the Restore.
pub fn can_be_canceled_again(evening: Evening, id: Int) -> ProofOnly<Bool> {
  proved require evening.allows(:restore_break(id)) and not evening.is_standby_due()
  claim result

  var restored = copy evening
  restored.obey(:restore_break(id))
  proof canceling_is_ahead(evening.rundown, restored.rundown, id, false, evening.now)
  var canceled = copy restored
  canceled.obey(:cancel_break(id))
  proof restoring_undone(evening.rundown, restored.rundown, canceled.rundown, id)
  proof same_slots(evening.traffic.slots(), canceled.traffic.slots())

  (before, after) = (evening.traffic, canceled.traffic)
  prove restored.traffic.remembers(before) and after.remembers(restored.traffic)
  prove before.log_for(before.slots()) == before.planned
  prove after.log_for(before.slots()) == before.planned
  prove after.planned == before.planned
  proof_only(
    restored.allows(:cancel_break(id))
      and canceled.rundown == evening.rundown
      and after.planned == before.planned
      and after.unaired == before.unaired
      and after.on_air == before.on_air
  )
}
