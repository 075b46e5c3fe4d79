// Where the evening's money stands.
import ./evening { Evening }
import ./playout { Airing, Playout }
import ./spots { Spot }
import ./traffic { Traffic }

pub data Tally { count: Int, dollars: Int }

pub spec fn Tally.adds_up(self, spots: [Spot]) -> Bool {
  @count == spots.size and @dollars == spots.sum(spot => spot.price)
}

// Each spot that was sold is billed, to come or unplaced. `recovered` is the part of `billed` that
// aired in a replacement break.
pub data Accounts { sold: Tally, billed: Tally, recovered: Tally, to_come: Tally, unplaced: Tally }

pub fn Accounts.of(traffic: Traffic) -> Accounts {
  // The bill is for the spots that ran to their last second, at their prices.
  claim result.billed.adds_up(traffic.finished_spots())
  claim result.recovered.adds_up(finished_elsewhere(traffic.playouts()))
  claim result.sold.adds_up(traffic.sold) and result.to_come.adds_up(traffic.spots_to_come())

  // Every spot and every dollar is counted just once.
  claim result.sold.count == result.billed.count + result.to_come.count + result.unplaced.count
  claim result.sold.dollars
    == result.billed.dollars + result.to_come.dollars + result.unplaced.dollars

  in_this_break = traffic.on_air?.unfinished_spots() else []
  Accounts {
    sold: worth(traffic.sold),
    billed: charges(traffic.airings()),
    recovered: worth(replacements(traffic.playouts())),
    to_come: worth(in_this_break + traffic.planned.flat_map(plan => plan.spots)),
    unplaced: worth(traffic.waiting()),
  }
}

// The report's "revenue lost" and "airings owed" are all that was sold and didn't air in full.
pub proof fn nothing_is_left_to_come(evening: Evening) {
  require evening.is_over()
  claim Accounts.of(evening.traffic).to_come == Tally { count: 0, dollars: 0 }
}

spec fn finished_elsewhere(playouts: [Playout]) -> [Spot] {
  playouts.flat_map(it => it.finished_spots().filter(spot => spot.booked_break != it.plan.slot.id))
}

fn replacements(playouts: [Playout]) -> List<Spot> {
  claim result == finished_elsewhere(playouts)

  var spots = List<Spot>()
  for playout in playouts { spots.extend(playout.replacements()) }
  spots
}

fn worth(spots: [Spot]) -> Tally {
  Tally { count: spots.size, dollars: spots.sum(spot => spot.price) }
}

fn charges(airings: [Airing]) -> Tally {
  Tally {
    count: airings.count(airing => airing.is_billed()),
    dollars: airings.sum(airing => airing.charge()),
  }
}
