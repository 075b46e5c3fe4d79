import ./advertisers { Trade }
import ./spots { Spot }

data Mix { spots: List<Spot> = [], revenue: Int = 0 }

// Returns the candidates that earn the most within `room` seconds, with at most one from each
// trade. It's a knapsack, which takes the trades in turn and keeps the best mix of each length.
pub fn best_mix(candidates: [Spot], room: Int) -> List<Spot> {
  claim every spot in result { candidates.has(spot) }

  var by_length = Map<Int, Mix>()
  by_length[0] = Mix {}
  for trade in Trade.all {
    invariant every _, mix in by_length {
      every spot in mix.spots { candidates.has(spot) }
    }

    by_length = with_one_of(by_length, candidates.filter(it => it.advertiser.trade == trade), room)
  }

  best = by_length.values().max_by(mix => mix.revenue) else panic("the empty mix always fits")
  best.spots
}

fn with_one_of(mixes: Map<Int, Mix>, rivals: [Spot], room: Int) -> Map<Int, Mix> {
  var better = copy mixes
  for spot in rivals {
    for used, mix in mixes {
      (length, revenue) = (used + spot.length, mix.revenue + spot.price)
      if length <= room and revenue > (better.get(length)?.revenue else 0) {
        better[length] = Mix { spots: mix.spots + [spot], revenue }
      }
    }
  }

  better
}
