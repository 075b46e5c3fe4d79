import ./samples { spot }

const slot = Slot { id: 1, start: 100, length: 67 }

test "promos fill whatever the spots leave" {
  filled = Break.of(slot, [spot(1, :bison), spot(2, :fizzo, length: 15, price: 600)])
  expect filled.promos.map(promo => promo.length) == [20, 2]
  expect filled.revenue() == 1600
  expect filled.without(spot(1, :bison)).unsold_seconds() == 52
}

test "a rival is refused, and so is a second spot from the same advertiser" {
  filled = Break.of(slot, [spot(1, :bison)])
  expect filled.obstacle(spot(2, :volta)) == :rival
  expect filled.obstacle(spot(2, :bison)) == :rival
  expect filled.obstacle(spot(2, :fizzo)) is none
}

test "hours and room are exact to the second" {
  empty = Break(slot)
  expect empty.obstacle(spot(1, :bison, length: 67, from: 100, until: 167)) is none
  expect empty.obstacle(spot(1, :bison, from: 101)) == :outside_hours
  expect empty.obstacle(spot(1, :bison, until: 166)) == :outside_hours
  expect empty.obstacle(spot(1, :bison, length: 68)) == :full
}
