import ./spots { Length }

// One of the channel's own announcements, which earns nothing.
pub data Promo { title: Text, length: Length }

const reel: List<Promo> = [
  Promo { title: "Sunday Night Hockey", length: 30 },
  Promo { title: "Pro Darts: The Final", length: 20 },
  Promo { title: "The Morning Warm-Up", length: 15 },
  Promo { title: "Gone Fishing", length: 10 },
]

// Returns promos that last exactly `gap` seconds. It goes through the whole reel before it repeats
// one. The station ident is a still picture, so it can be held for whatever seconds are left.
pub fn fill(gap: Int) -> List<Promo> {
  require gap >= 0
  claim result.sum(promo => promo.length) == gap

  var promos = List<Promo>(), left = gap, turn = 0
  while reel.any(promo => promo.length <= left) {
    invariant left >= 0 and promos.sum(promo => promo.length) + left == gap

    next = reel[turn % reel.size]
    turn += 1
    if next.length <= left {
      promos.push(next)
      left -= next.length
    }
  }

  if left > 0 { promos.push(Promo { title: "Station ident", length: left }) }
  promos
}

expect fill(0).is_empty()
expect fill(7) == [Promo { title: "Station ident", length: 7 }]
expect fill(47).map(promo => promo.length) == [30, 15, 2]
expect fill(120).map(promo => promo.length) == [30, 20, 15, 10, 30, 15]
