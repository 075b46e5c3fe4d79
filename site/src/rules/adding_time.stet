// The promise that a coordinator relies on to try 30 extra seconds. The page never runs this.
import ./breaks { same_slots }
import ./evening { Evening }
import ./rundown { extra_time_is_ahead, extra_time_undone }

// Time that's been added can be dropped at once, which leaves the log exactly as it was.
pub fn can_be_dropped(evening: Evening, id: Int) -> ProofOnly<Bool> {
  proved require evening.allows(:add_time(id)) and not evening.is_standby_due()
  claim result

  var longer = copy evening
  longer.obey(:add_time(id))
  proof extra_time_is_ahead(evening.rundown, longer.rundown, id, 30, evening.now)
  var dropped = copy longer
  dropped.obey(:drop_time(id))
  proof extra_time_undone(evening.rundown, longer.rundown, dropped.rundown, id)
  proof same_slots(evening.traffic.slots(), dropped.traffic.slots())

  (before, after) = (evening.traffic, dropped.traffic)
  prove longer.traffic.remembers(before) and after.remembers(longer.traffic)
  prove before.log_for(before.slots()) == before.planned
  prove after.log_for(before.slots()) == before.planned
  prove after.planned == before.planned
  proof_only(
    dropped.rundown == evening.rundown
      and after.planned == before.planned
      and after.unaired == before.unaired
      and after.on_air == before.on_air
  )
}
