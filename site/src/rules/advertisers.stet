// Two advertisers compete if they're in the same trade.
pub table Trade | label: Str {
  cars          | "Cars"
  pizza         | "Pizza"
  beer          | "Beer"
  insurance     | "Insurance"
  phones        | "Phones"
  soda          | "Soda"
  toys          | "Toys"
  travel        | "Travel"
  shoes         | "Shoes"
  beds          | "Beds"
}

pub table Advertiser | trade: Trade | brand: Str | slogan: Str {
  bison              | :cars        | "Bison"    | "More truck than you need."
  volta              | :cars        | "Volta"    | "You won't hear it coming."
  nonna              | :pizza       | "Nonna's"  | "Eat. You look thin."
  zippy              | :pizza       | "Zippy"    | "At your door by the next timeout."
  old_oar            | :beer        | "Old Oar"  | "Brewed slowly, for no reason."
  tundra             | :beer        | "Tundra"   | "Colder than your shooting."
  brolly             | :insurance   | "Brolly"   | "We saw that coming."
  anvil              | :insurance   | "Anvil"    | "For whatever lands on you."
  chirp              | :phones      | "Chirp"    | "Five bars, even in the cellar."
  orbit              | :phones      | "Orbit"    | "Call your mother."
  fizzo              | :soda        | "Fizzo"    | "Now with more bubbles."
  koko               | :soda        | "Koko"     | "The other cola."
  klix               | :toys        | "Klix"     | "Mind your feet."
  wobble             | :toys        | "Wobble"   | "Batteries very much not included."
  tern               | :travel      | "Tern Air" | "South, for the winter."
  lagoon             | :travel      | "Lagoon"   | "Seven nights. Nine buffets."
  hops               | :shoes       | "Hops"     | "Gravity is optional."
  stride             | :shoes       | "Stride"   | "Look like you run."
  doze               | :beds        | "Doze"     | "Sleep through overtime."
  nimbus             | :beds        | "Nimbus"   | "A cloud, in a box."
}

// The proof that rivals are kept apart takes this table on trust.
test "each advertiser is listed beside its one rival" {
  expect Advertiser.all.map(it => it.trade) == Trade.all.flat_map(trade => [trade, trade])
}
