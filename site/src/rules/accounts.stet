// Where the evening's money stands.
import ./playout { Airing }
import ./spots { Spot }
import ./traffic { Traffic }

pub data Tally { count: Int, dollars: Int }

pub spec fn Tally.adds_up(self, spots: [Spot]) -> Bool {
  @count == spots.size and @dollars == spots.sum(spot => spot.price)
}

// Each spot that was sold is billed, to come or unplaced. `recovered` is the part of `billed` that
// aired in a replacement break.
pub data Accounts { sold: Tally, billed: Tally, recovered: Tally, to_come: Tally, unplaced: Tally }

pub fn Accounts.of(traffic: Traffic) -> Accounts {
  // The bill is for the spots that ran to their last second, at their prices.
  claim result.billed.adds_up(traffic.finished_spots())

  in_this_break = traffic.on_air?.unfinished_spots() else []
  replacements = traffic.playouts().flat_map(playout => {
    playout.airings().filter(airing => airing.spot()?.booked_break != playout.plan.slot.id)
  })

  Accounts {
    sold: worth(traffic.sold),
    billed: charges(traffic.airings()),
    recovered: charges(replacements),
    to_come: worth(in_this_break + traffic.planned.flat_map(plan => plan.spots)),
    unplaced: worth(traffic.waiting()),
  }
}

fn worth(spots: [Spot]) -> Tally {
  Tally { count: spots.size, dollars: spots.sum(spot => spot.price) }
}

fn charges(airings: [Airing]) -> Tally {
  Tally {
    count: airings.count(airing => airing.is_billed()),
    dollars: airings.sum(airing => airing.charge()),
  }
}
