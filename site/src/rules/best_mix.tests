import ./advertisers { Advertiser }
import ./breaks { Break, Slot }
import ./samples { spot }

type Seconds = Int where 1 <= it <= 60

fn best_by_trying_everything(filled: Break, left: [Spot]) -> Int {
  first = left.first() else return filled.revenue()
  without = best_by_trying_everything(filled, left[1..])
  var fuller = copy filled
  if fuller.add(first) {
    max(without, best_by_trying_everything(fuller, left[1..]))
  } else {
    without
  }
}

test "no legal mix earns more" (offers: [(Advertiser, Seconds, u8); 8], half: Seconds) {
  candidates = List.filled_by(offers.size, i => spot(i, offers[i].0, offers[i].1, offers[i].2))
  slot = Slot { id: 0, start: 0, length: 2 * half }
  chosen = best_mix(candidates, slot.length)
  expect Break.of(slot, chosen).spots == chosen
  expect chosen.sum(it => it.price) == best_by_trying_everything(Break(slot), candidates)
}

test "two short spots beat one dearer long one" {
  offers = [spot(1, :bison, 60, 1500), spot(2, :fizzo), spot(3, :hops), spot(4, :koko, 30, 1100)]
  expect best_mix(offers, 60).map(it => it.id) == [4, 3]
}
