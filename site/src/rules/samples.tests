import ./advertisers { Advertiser }
import ./clock { Span, closing_time }
import ./spots { Dollars, Length, Spot }

pub fn spot(
  id: Int,
  advertiser: Advertiser,
  length: Length = 30,
  price: Dollars = 1000,
  from: Int = 0,
  until: Int = closing_time,
  booked_break: Int = 0,
) -> Spot {
  Spot { id, advertiser, length, price, hours: Span { start: from, end: until }, booked_break }
}
