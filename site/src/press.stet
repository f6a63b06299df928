// The eight pages print on two sheets, with two pages to each side. The printer charges for color
// by the side, however many color ads are on it.
import ./dummy { Ad, AdId, Dummy, has_same_bookings, is_same_apart_from }
import ./grid { PageNumber }

pub const dollars_per_color_side = 240

pub table Side | low: PageNumber | high: PageNumber {
  outer_front  | 1               | 8
  outer_back   | 2               | 7
  inner_front  | 3               | 6
  inner_back   | 4               | 5
}

claim every page: PageNumber { Side.all.count(side => side.has(page)) == 1 }

claim every side: Side {
  partner(side.low) == side.high and partner(side.high) == side.low
}

pub fn Side.has(self, page: PageNumber) -> Bool { page == @low or page == @high }

// The page that shares a side with this one.
pub fn partner(page: PageNumber) -> PageNumber { grid.page_count + 1 - page }

fn is_color_ad_on(ad: Ad, page: PageNumber) -> Bool {
  ad.booking.ink == :color and ad.place is :page(spot) and spot.page == page
}

// Whether this ad alone would make the side a color side.
pub fn makes_color(ad: Ad, side: Side) -> Bool {
  is_color_ad_on(ad, side.low) or is_color_ad_on(ad, side.high)
}

// Whether a page prints in color, and why.
pub type Printing = black | own_color | partners_color

pub fn printing(dummy: Dummy, page: PageNumber) -> Printing {
  claim (result == :own_color) == holds_color(dummy, page)
  claim every side: Side {
    if side.has(page) { (result != :black) == is_color(dummy, side) }
  }

  claim never panics

  if dummy.ads.any((_, ad) => is_color_ad_on(ad, page)) { return :own_color }
  if dummy.ads.any((_, ad) => is_color_ad_on(ad, partner(page))) { return :partners_color }
  :black
}

pub fn is_color(dummy: Dummy, side: Side) -> Bool {
  claim result == (holds_color(dummy, side.low) or holds_color(dummy, side.high))

  dummy.ads.any((_, ad) => makes_color(ad, side))
}

pub fn color_sides(dummy: Dummy) -> List<Side> {
  claim every side: Side { result.has(side) == is_color(dummy, side) }

  Side.all.filter(side => is_color(dummy, side))
}

// The list that goes to the printer.
pub fn color_pages(dummy: Dummy) -> List<PageNumber> {
  claim every page: PageNumber {
    result.has(page) == (holds_color(dummy, page) or holds_color(dummy, 9 - page))
  }

  claim every at in 1..result.size { result[at - 1] < result[at] }

  // No ad that was booked in color prints in black, and the paper pays for just the listed pages.
  claim every _, ad in dummy.ads {
    if ad.booking.ink == :color and ad.place is :page(spot) { result.has(spot.page) }
  }

  claim color_charge(dummy) == 120 * result.size
  claim never panics

  color_sides(dummy).flat_map(side => [side.low, side.high]).sorted()
}

// In dollars.
pub fn color_charge(dummy: Dummy) -> Int {
  claim result == 240 * Side.all.count(side => is_color(dummy, side))

  // The paper never pays for color unless a color ad is on a page.
  claim if result > 0 {
    any _, ad in dummy.ads { ad.booking.ink == :color and ad.place != :slip }
  }

  color_sides(dummy).size * dollars_per_color_side
}

// How much the charge would rise if this color ad were moved to a side. A saving is negative.
pub fn extra_charge(dummy: Dummy, id: AdId, side: Side) -> Int {
  // The bill changes by just what was quoted, wherever on the side the ad lands.
  claim every after: Dummy {
    if is_color_move(id, side, dummy, after) { result == color_charge(after) - color_charge(dummy) }
  }

  claim result == -240 or result == 0 or result == 240
  claim never panics

  var others = copy dummy
  others.cancel(id)
  proof one_ad_adds_its_side(id, dummy, others)
  prove every after: Dummy {
    if is_color_move(id, side, dummy, after) {
      color_charge(after) == color_charge(others) + if is_color(others, side) { 0 } else { 240 }
    }
  } by {
    if is_color_move(id, side, dummy, after) { one_ad_adds_its_side(id, after, others) }
  }

  own = if is_color(others, side) { 0 } else { dollars_per_color_side }
  color_charge(others) + own - color_charge(dummy)
}

spec fn holds_color(dummy: Dummy, page: PageNumber) -> Bool {
  any _, ad in dummy.ads { ad.booking.ink != :black and ad.block()?.spot.page == page }
}

// This color ad is now on this side, and nothing else has changed.
spec fn is_color_move(id: AdId, side: Side, before: Dummy, after: Dummy) -> Bool {
  has_same_bookings(after, before)
    and is_same_apart_from(id, after, before)
    and puts_color_on(after, id, side)
}

// An ad adds to the charge only if it's in color, on a side that would be black without it.
proof fn one_ad_adds_its_side(id: AdId, whole: Dummy, others: Dummy) {
  require is_same_apart_from(id, whole, others) and not others.ads.has(id)

  spec adds = any side: Side {
    puts_color_on(whole, id, side) and not is_color(others, side)
  }

  claim color_charge(whole) == color_charge(others) + if adds { 240 } else { 0 }

  prove every side: Side {
    is_color(whole, side) == (is_color(others, side) or puts_color_on(whole, id, side))
  }
}

pub spec fn puts_color_on(dummy: Dummy, id: AdId, side: Side) -> Bool {
  dummy.ads.get(id) is some(ad)
    and ad.booking.ink == :color
    and ad.place is :page(spot)
    and side.has(spot.page)
}
