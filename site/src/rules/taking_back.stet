// The promise that a coordinator relies on to try a call. The page never runs this.
import ./evening { Command, Evening }

// Unless they cut a break short, calls that leave the breaks as they found them cost nothing.
pub fn costs_nothing(evening: Evening, calls: [Command]) -> ProofOnly<Bool> {
  claim result

  var tried = copy evening
  for call in calls {
    invariant tried.traffic.on_air != evening.traffic.on_air
      or tried.traffic.remembers(evening.traffic)
    invariant tried.traffic.on_air is none or tried.traffic.on_air == evening.traffic.on_air

    tried.obey(call)
  }

  (before, after) = (evening.traffic, tried.traffic)
  proof_only(
    if after.on_air == before.on_air and after.slots() == before.slots() {
      after.planned == before.planned and after.unaired == before.unaired
    } else {
      true
    }
  )
}
