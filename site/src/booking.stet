// What an advertiser has ordered. Nothing changes a booking once it's made.
import json { Json }
import ./grid { AdSize }

pub table Ink | label: Str {
  black       | "Black"
  color       | "Color"
}

pub Ink is Json

// The advertiser's line of business, which chooses the ad's artwork.
pub table Trade | label: Str {
  shop          | "Shop"
  grocer        | "Grocer"
  bakery        | "Bakery"
  diner         | "Restaurant"
  florist       | "Florist"
  hardware      | "Hardware"
  motors        | "Motors"
  property      | "Real estate"
  bank          | "Bank"
  health        | "Health"
  animals       | "Animals"
  farm          | "Farm"
  barber        | "Barber"
  music         | "Music"
  theater       | "Theater"
  books         | "Books"
  notice        | "Public notice"
}

pub Trade is Json

pub data Booking is Json {
  advertiser: Text,
  size: AdSize,
  ink: Ink,
  trade: Trade = :shop,
  slogan: Text = "",
}
