import ./advertisers { Advertiser }
import ./samples { spot }

fn slot(id: Int, start: Int, length: Int = 60) -> Slot { Slot { id, start, length } }

fn ids(breaks: [Break]) -> List<List<Int>> { breaks.map(plan => plan.spots.map(it => it.id)) }

const two_slots = [slot(0, 100), slot(1, 500)]

test "a bumped spot passes its rival's break for the next with room" {
  sold = [spot(1, :bison), spot(2, :volta, booked_break: 1)]
  before = repack([], two_slots, sold)
  expect ids(before) == [[1], [2]]
  after = repack(before, [slot(1, 500), slot(2, 900), slot(3, 1200)], sold)
  expect ids(after) == [[2], [1], []]
}

test "a spot leaves a break that slides out of its hours, and goes home if it slides back" {
  sold = [spot(1, :klix, until: 560, booked_break: 1)]
  late = repack(repack([], two_slots, sold), [slot(0, 100), slot(1, 501)], sold)
  expect ids(late) == [[1], []]
  expect ids(repack(late, two_slots, sold)) == [[], [1]]
}

test "a spot that can air later makes way for one that can't" {
  sold = [spot(1, :bison), spot(2, :volta, until: 200, booked_break: 9)]
  expect ids(repack([], two_slots, sold)) == [[2], [1]]
}

test "a dearer spot takes a cheaper one's place, but an equal one doesn't" {
  price = each(1000, 1001)
  sold = [spot(1, :bison, 60), spot(2, :fizzo, 60, price, booked_break: 9)]
  expect repack([], [slot(0, 100)], sold)[0].spots[0].id == if price > 1000 { 2 } else { 1 }
}

test "of two bumped spots, the dearer gets the earlier room" {
  sold = [spot(1, :bison, 60, 900, booked_break: 9), spot(2, :fizzo, 60, 1000, booked_break: 9)]
  expect ids(repack([], two_slots, sold)) == [[2], [1]]
}

test "a replacement airing stays put when an earlier break opens up" {
  sold = [spot(1, :bison, booked_break: 9)]
  before = repack([], [slot(1, 500)], sold)
  expect ids(repack(before, two_slots, sold)) == [[], [1]]
}

test "a shortened break keeps the mix that earns most" {
  sold = [spot(1, :bison, 30, 900), spot(2, :fizzo, 15, 500), spot(3, :hops, 15, 500)]
  before = repack([], [slot(0, 100)], sold)
  expect ids(repack(before, [slot(0, 100, length: 37)], sold)) == [[2, 3]]
}

test "the spot that pays most for each second airs first" {
  sold = [spot(1, :bison, 30, 900), spot(2, :fizzo, 15, 600)]
  expect ids(repack([], [slot(0, 100)], sold)) == [[2, 1]]
}

test "rates that differ by cents are told apart, and a tie goes to the spot that was sold first" {
  price = each(2624, 2625, 2626)
  sold = [spot(2, :nonna, 45, price), spot(1, :chirp, 30, 1750)]
  expect repack([], [slot(0, 100, 75)], sold)[0].spots[0].id == if price > 2625 { 2 } else { 1 }
}

expect repack([], [], [spot(1, :bison)]).is_empty()

type Small = Int where 1 <= it <= 6
data Order { advertiser: Advertiser, tens: Small, price: u8, from: Small, open: Small, home: Small }

test "no spot is placed twice, or left out while a break could take it" (
  orders: List<Order>,
  lengths: [Small; 4],
  slide: u8,
) {
  sold = List.filled_by(orders.size, id => {
    order = orders[id]
    (from, until) = (100 * (order.from - 1), 100 * (order.from + order.open))
    spot(id, order.advertiser, 10 * order.tens, order.price, from, until, order.home)
  })

  before = repack([], List.filled_by(4, i => slot(i, 200 * i)), sold)
  slots = List.filled_by(4, i => slot(i + 1, 200 * i + slide, 17 * lengths[i]))
  after = repack(before, slots, sold)
  for one in sold {
    places = after.count(plan => plan.spots.has(one))
    expect places == 1 or (places == 0 and after.all(plan => plan.obstacle(one) is not none))
  }

  expect repack(after, slots, sold) == after
}

const standby = Slot { id: 7, start: 10, length: 60, is_standby: true }

// The game ends at 500 seconds.
fn with_standby(sold: [Spot], slots: [Slot]) -> List<Break> {
  joined = [standby] + slots
  repack(open_standby(repack([], slots, sold), joined, sold, 500), joined, sold)
}

test "a standby break takes the best mix of the spots with no room, ahead of any dearer spot" {
  sold = [
    spot(1, :bison, 60, 1500),
    spot(2, :fizzo),
    spot(3, :hops),
    spot(4, :chirp, 30, 5000, from: 11, until: 400),
    spot(5, :doze, 60, 9000, booked_break: 1),
  ]
  expect ids(with_standby(sold, [slot(1, 500)])) == [[2, 3], [5]]
}

test "a standby break pulls spots from after the game, from the last break first, in running order" {
  sold = [
    spot(1, :doze, 5),
    spot(2, :zippy, 15, 900, booked_break: 1),
    spot(3, :hops, 10, 500, booked_break: 1),
    spot(4, :volta, 5, 900, booked_break: 1),
    spot(5, :fizzo, 30, 600, booked_break: 2),
    spot(6, :bison, 40, 4000, booked_break: 2),
    spot(7, :chirp, 5, 9000, from: 800, booked_break: 2),
  ]
  expect ids(with_standby(sold, [slot(0, 100), slot(1, 500), slot(2, 900, 90)]))
    == [[6, 2], [1], [4, 3], [7, 5]]
}

test "a spot doesn't leave a standby break to go home, to make way, or for a higher bid" {
  pulled = spot(1, :bison, booked_break: 1)
  before = with_standby([pulled], [slot(1, 500)])
  expect ids(before) == [[1], []]
  rival = spot(2, :volta, price: 9000, until: 200)
  expect ids(repack(before, [standby, slot(1, 500)], [pulled, rival])) == [[1], []]
  expect ids(repack(before, [slot(1, 500)], [pulled])) == [[1]]
}

test "the room that a pulled spot leaves goes to one that's waiting" {
  sold = [spot(1, :bison, 60, booked_break: 1), spot(2, :hops, 60, 900, from: 400)]
  expect ids(with_standby(sold, [slot(1, 500)])) == [[1], [2]]
}
