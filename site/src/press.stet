// The eight pages print on two sheets, with two pages to each side. The printer charges for color
// by the side, however many color ads are on it.
import ./dummy { Ad, AdId, Dummy }
import ./grid { PageNumber }

pub const dollars_per_color_side = 240

pub table Side | low: PageNumber | high: PageNumber {
  outer_front  | 1               | 8
  outer_back   | 2               | 7
  inner_front  | 3               | 6
  inner_back   | 4               | 5
}

claim every page: PageNumber { Side.all.count(side => side.has(page)) == 1 }

claim every side: Side {
  partner(side.low) == side.high and partner(side.high) == side.low
}

pub fn Side.has(self, page: PageNumber) -> Bool { page == @low or page == @high }

// The page that shares a side with this one.
pub fn partner(page: PageNumber) -> PageNumber { grid.page_count + 1 - page }

pub fn is_color_ad_on(ad: Ad, page: PageNumber) -> Bool {
  ad.booking.ink == :color and ad.place is :page(spot) and spot.page == page
}

// Whether a page prints in color, and why.
pub type Printing = black | own_color | partners_color

pub fn printing(dummy: Dummy, page: PageNumber) -> Printing {
  claim (result == :own_color) == holds_color(dummy, page)
  claim every side: Side {
    if side.has(page) { (result != :black) == is_color(dummy, side) }
  }

  if dummy.ads.any((_, ad) => is_color_ad_on(ad, page)) { return :own_color }
  if dummy.ads.any((_, ad) => is_color_ad_on(ad, partner(page))) { return :partners_color }
  :black
}

pub fn is_color(dummy: Dummy, side: Side) -> Bool {
  claim result == (holds_color(dummy, side.low) or holds_color(dummy, side.high))

  dummy.ads.any((_, ad) => is_color_ad_on(ad, side.low) or is_color_ad_on(ad, side.high))
}

pub fn color_sides(dummy: Dummy) -> List<Side> {
  claim every side: Side { result.has(side) == is_color(dummy, side) }

  Side.all.filter(side => is_color(dummy, side))
}

pub fn color_pages(dummy: Dummy) -> List<PageNumber> {
  color_sides(dummy).flat_map(side => [side.low, side.high]).sorted()
}

// In dollars.
pub fn color_charge(dummy: Dummy) -> Int {
  claim result == 240 * Side.all.count(side => is_color(dummy, side))

  // The paper never pays for color unless a color ad is on a page.
  claim if result > 0 {
    any _, ad in dummy.ads { ad.booking.ink == :color and ad.place != :slip }
  }

  color_sides(dummy).size * dollars_per_color_side
}

// How much the charge would rise if this color ad were moved to a side. A saving is negative.
pub fn extra_charge(dummy: Dummy, id: AdId, side: Side) -> Int {
  var others = copy dummy
  others.cancel(id)
  own = if is_color(others, side) { 0 } else { dollars_per_color_side }
  color_charge(others) + own - color_charge(dummy)
}

spec fn holds_color(dummy: Dummy, page: PageNumber) -> Bool {
  any _, ad in dummy.ads { ad.booking.ink != :black and ad.block()?.spot.page == page }
}
