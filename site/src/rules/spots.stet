import ./advertisers { Advertiser }
import ./clock { Span }

pub type Length = Int where it >= 1
pub type Dollars = Int where it >= 0

// One airing of a commercial that an advertiser has bought. It may air only within `hours`, and
// `booked_break` is the id of the break that it was sold for.
pub data Spot {
  key id: Int,
  advertiser: Advertiser,
  length: Length,
  price: Dollars,
  hours: Span,
  booked_break: Int,
}

// This also keeps an advertiser from running twice in one break.
pub fn Spot.competes_with(self, other: Spot) -> Bool { @advertiser.trade == other.advertiser.trade }

// Compares the price of a second. Dividing would round the cents away.
pub fn Spot.is_dearer_than(self, other: Spot) -> Bool {
  i128(@price) * other.length > i128(other.price) * @length
}

pub fn Spot.label(self) -> Text { "{@advertiser.brand} :{@length}" }

pub fn dollars(amount: Int) -> Text { "${amount.with_commas()}" }
