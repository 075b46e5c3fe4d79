// The running order of a break, which is what the log shows and what goes on the air.
import ./breaks { Break }
import ./promos { Promo }
import ./spots { Length, Spot }

pub type Item = spot(Spot) | promo(Promo)

pub fn Item.length(self) -> Length {
  match self {
    :spot(spot) => spot.length
    :promo(promo) => promo.length
  }
}

pub fn Item.title(self) -> Text {
  match self {
    :spot(spot) => spot.advertiser.brand
    :promo(promo) => promo.title
  }
}

pub data Cue { item: Item, start: Int }

pub fn Cue.end(self) -> Int { @start + @item.length() }

// The promos go last, so that a break that ends early loses them first.
pub fn running_order(plan: Break) -> List<Cue> {
  claim result.size == plan.spots.size + plan.promos.size
  claim every i, spot in plan.spots { result[i].item == :spot(spot) }
  claim every i, promo in plan.promos { result[plan.spots.size + i].item == :promo(promo) }

  // There's no dead air and no overlap, from the break's first second to its last.
  claim result[0].start == plan.slot.start
  claim every i in 1..result.size {
    result[i].start == result[i - 1].start + result[i - 1].item.length()
  }

  claim result.last() is some(last)
    and last.start + last.item.length() == plan.slot.start + plan.slot.length

  claim every i, cue in result {
    cue.start == plan.slot.start + result[..i].sum(it => it.item.length())
  }

  claim every i, cue in result {
    every j in 0..i { result[j].start + result[j].item.length() <= cue.start }
  }

  claim every i in 0..plan.spots.size {
    result[i].start == plan.slot.start + plan.spots[..i].sum(it => it.length)
  }

  // No second of a spot falls outside its hours.
  claim every i, spot in plan.spots {
    spot.hours.start <= result[i].start and result[i].start + spot.length <= spot.hours.end
  }

  items = plan.spots.map(spot => Item.spot(spot)) + plan.promos.map(promo => Item.promo(promo))
  var cues = List<Cue>(), start = plan.slot.start
  for at, item in items {
    invariant start == plan.slot.start + items[..at].sum(it => it.length())

    invariant every cue in cues { plan.slot.start <= cue.start and cue.end() <= start }

    cues.push(Cue { item, start })
    start += item.length()
  }

  cues
}
