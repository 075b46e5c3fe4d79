import ./samples { spot }

test "a break that's still on when the next one rolls gives up its spots, and loses none" {
  sold = [spot(1, :bison), spot(2, :fizzo)]
  slots = [Slot { id: 0, start: 100, length: 60 }, Slot { id: 1, start: 140, length: 60 }]
  var traffic = Traffic(sold, slots)
  traffic.roll(100)
  for _ in 0..40 { traffic.run_one_second() }
  traffic.roll(140)
  expect traffic.airings().map(airing => airing.charge()) == [1000, 0]
  expect traffic.waiting() == [sold[1]]
}

test "the spots with no room are listed dearest first" {
  sold = [spot(3, :hops), spot(1, :bison), spot(2, :fizzo, price: 1050)]
  expect Traffic(sold, []).waiting().map(it => it.id) == [2, 1, 3]
}
