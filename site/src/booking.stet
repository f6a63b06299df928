// What an advertiser has ordered.
import json { Json }
import ./grid { AdSize, PageNumber }

pub table Ink | label: Str {
  black       | "Black"
  color       | "Color"
}

pub Ink is Json

// The advertiser's line of business, which chooses the ad's artwork.
pub table Trade | label: Str {
  shop          | "Shop"
  grocer        | "Grocer"
  bakery        | "Bakery"
  diner         | "Restaurant"
  florist       | "Florist"
  hardware      | "Hardware"
  motors        | "Motors"
  property      | "Real estate"
  bank          | "Bank"
  health        | "Health"
  animals       | "Animals"
  farm          | "Farm"
  barber        | "Barber"
  music         | "Music"
  theater       | "Theater"
  books         | "Books"
  notice        | "Public notice"
}

pub Trade is Json

// The pages on which the advertiser was promised that the ad would run.
pub type SoldFor = anywhere | right_hand | page(PageNumber)
pub SoldFor is Json

pub const sold_for_choices: List<SoldFor> =
  [SoldFor.anywhere, :right_hand] + List.filled_by(grid.page_count, i => SoldFor.page(i + 1))

pub fn SoldFor.allows(self, page: PageNumber) -> Bool {
  claim result
    == (self == :anywhere or self == :page(page) or (self == :right_hand and page is 1 | 3 | 5 | 7))

  match self {
    :anywhere => true
    :right_hand => page % 2 == 1
    :page(sold) => page == sold
  }
}

pub data Booking is Json {
  advertiser: Text,
  size: AdSize,
  ink: Ink,
  trade: Trade = :shop,
  slogan: Text = "",
  sold_for: SoldFor = :anywhere,
}
