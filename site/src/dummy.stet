// The dummy holds every booking and says where each one is. Only this file can change one, so the
// claims on its type hold whatever the page's handlers do.
import json { Json }
import ./booking { Booking, SoldFor }
import ./grid { AdSize, Block, PageNumber, Spot, page_area, page_count }

pub type AdId = Int

// A save whose `next_id` is any higher can't be read, so the count stops here.
const last_next_id = Int.max_value() - 1

// An ad has exactly one place, so it can't be on two pages, or on a page and the slip.
pub type Place = slip | page(Spot)
pub Place is Json

pub data Ad is Json { booking: Booking, place: Place }

pub type Refusal =
  | not_booked
  | sold_for(SoldFor)
  | crosses_margin
  | overlaps(AdId)
  | too_little_news(page: PageNumber, news: Int)

pub type CannotKeep {}

pub fn Ad.block(self) -> Block? {
  match @place {
    :slip => none
    :page(spot) => Block { spot, size: @booking.size }
  }
}

fn Ad.is_in_the_way_of(self, block: Block) -> Bool { @block() is some(own) and own.overlaps(block) }

pub fn Ad.area_on(self, page: PageNumber) -> Int {
  if @place is :page(spot) and spot.page == page { @booking.size.area() } else { 0 }
}

// news.stet proves that this is the number of cells that no ad covers.
pub fn news_around(ads: Map<AdId, Ad>, page: PageNumber) -> Int {
  page_area - ads.values().sum(ad => ad.area_on(page))
}

// `keeps` has the column inches that each page keeps for news, from page 1 on.
pub type Dummy {
  pub readonly ads: Map<AdId, Ad>,
  next_id: AdId,
  pub readonly keeps: [Int; page_count] = [0; page_count],
}
  // No ad crosses the margin.
  claim every _, ad in @ads {
    if ad.block() is some(block) { block.is_inside_margin() }
  }
  // No two ads overlap.
  // allow(slow-guard): A week of an eight-page paper has a few dozen ads.
  claim every id, ad in @ads {
    every other_id, other in @ads {
      if id != other_id and ad.block() is some(block) { not other.is_in_the_way_of(block) }
    }
  }
  // No ad is on a page that it wasn't sold for.
  claim every _, ad in @ads {
    if ad.place is :page(spot) { ad.booking.sold_for.allows(spot.page) }
  }
  // No page has less news than it keeps.
  claim every page in 1..=page_count { 0 <= @keeps[page - 1] <= news_around(@ads, page) }
  // A new booking can't take an old one's id.
  claim every id, _ in @ads { id < @next_id }
  claim @next_id <= last_next_id

pub Dummy is Json

pub fn Dummy.new() -> Dummy { Dummy { ads: Map(), next_id: 1 } }

pub fn Dummy.without_bookings(self) -> Dummy {
  claim result.ads.is_empty() and result.keeps == @keeps

  Dummy { ads: Map(), next_id: 1, keeps: @keeps }
}

pub fn Dummy.count_on_slip(self) -> Int { @ads.count((_, ad) => ad.place == :slip) }

pub fn Dummy.keep(self, page: PageNumber) -> Int { @keeps[page - 1] }

pub fn Dummy.set_keep(edit self, page: PageNumber, inches: Int) fails CannotKeep {
  claim succeeds == (0 <= inches <= news_around(old @ads, page))
  claim every each: PageNumber {
    @keep(each) == if succeeds and each == page { inches } else { old @keep(each) }
  }

  claim identical(@ads, old @ads)
  claim never panics

  if not 0 <= inches <= news_around(@ads, page) { fail CannotKeep {} }
  @keeps[page - 1] = inches
}

// Adds a booking to the slip.
pub fn Dummy.book(edit self, booking: Booking) -> AdId {
  claim not (old @ads).has(result) and @ads.get(result) == Ad { booking, place: :slip }
  claim is_same_apart_from(result, self, old self) and @keeps == old @keeps
  claim never panics

  id = if @next_id < last_next_id { @next_id } else { unused_id(@ads) }
  @next_id = max(@next_id, id + 1)
  @ads[id] = Ad { booking, place: :slip }
  id
}

fn unused_id(ads: Map<AdId, Ad>) -> AdId {
  claim not ads.has(result) and 0 <= result <= ads.size
  claim never panics

  var id = 0
  while ads.has(id) {
    invariant 0 <= id <= ads.keys().count(used => used < id)

    id += 1
  }

  id
}

pub fn Dummy.cancel(edit self, id: AdId) {
  claim not @ads.has(id)
  claim is_same_apart_from(id, self, old self) and @keeps == old @keeps

  @ads.retain((other, _) => other != id)
}

// Returns why an ad can't go to a place, or none if it can.
pub fn Dummy.refusal(self, id: AdId, place: Place) -> Refusal? {
  claim (result is none) == is_good_drop(self, id, place)

  // No drop is turned away without cause, and she's told the true one.
  claim if result is some(reason) { is_true_of(reason, self, id, place) }

  ad = @ads.get(id) else return :not_booked
  :page(spot) = place else return none
  if not ad.booking.sold_for.allows(spot.page) { return :sold_for(ad.booking.sold_for) }
  if @obstacle(id, Block { spot, size: ad.booking.size }) is some(reason) { return reason }
  news = @news_with(ad, spot.page)
  if news < @keep(spot.page) { :too_little_news(spot.page, news) } else { none }
}

// Whether a page would take one of the dummy's ads, at any spot that has no obstacle.
pub fn Dummy.admits(self, ad: Ad, page: PageNumber) -> Bool {
  ad.booking.sold_for.allows(page) and @news_with(ad, page) >= @keep(page)
}

// An ad that's already on the page takes no more of its news.
fn Dummy.news_with(self, ad: Ad, page: PageNumber) -> Int {
  news_around(@ads, page) + ad.area_on(page) - ad.booking.size.area()
}

// Returns what's in the way of an ad at this block, whether or not the page admits it.
pub fn Dummy.obstacle(self, id: AdId, block: Block) -> Refusal? {
  claim (result is none) == is_clear(self, id, block)

  if not block.is_inside_margin() { return :crosses_margin }
  for other_id, other in @ads {
    if other_id != id and other.is_in_the_way_of(block) { return :overlaps(other_id) }
  }

  none
}

pub fn Dummy.move(edit self, id: AdId, place: Place) fails Refusal {
  claim succeeds == is_good_drop(old self, id, place)
  claim if fails { identical(self, old self) } else { @ads.get(id)?.place == place }
  claim has_same_terms(self, old self)
  claim is_same_apart_from(id, self, old self)
  claim never panics

  if @refusal(id, place) is some(reason) { fail reason }
  ad = @ads.get(id) else fail Refusal.not_booked
  @ads[id] = Ad { ..ad, place }
}

// If its page is ruled out, the ad goes to the slip.
pub fn Dummy.sell_for(edit self, id: AdId, sold_for: SoldFor) {
  claim @ads.get(id)?.booking == (old @ads).get(id).map(ad => Booking { ..ad.booking, sold_for })
  claim if (old @ads).get(id)?.place is some(was) {
    is_ruled_out = was is :page(spot) and not sold_for.allows(spot.page)
    @ads.get(id)?.place == if is_ruled_out { Place.slip } else { was }
  }

  claim is_same_apart_from(id, self, old self) and @keeps == old @keeps
  claim never panics

  ad = @ads.get(id) else return
  stays = ad.place is :page(spot) and sold_for.allows(spot.page)
  @ads[id] = Ad {
    booking: Booking { ..ad.booking, sold_for },
    place: if stays { ad.place } else { :slip },
  }
}

// Gives an ad new details. If its page won't take it then, it goes to the slip, and this returns
// why.
pub fn Dummy.rebook(edit self, id: AdId, booking: Booking) -> ignorable Refusal? {
  // No booking is added or lost, and each keeps its turn.
  claim @ads.keys() == (old @ads).keys()
  claim is_same_apart_from(id, self, old self) and @keeps == old @keeps
  claim if (old @ads).has(id) { @ads.get(id)?.booking == booking } else { result == :not_booked }
  claim if (old @ads).get(id)?.place == :slip { @ads.get(id)?.place == :slip and result is none }

  // A placed ad keeps its corner exactly when the page has room for that, and she's told why if
  // not.
  claim every spot: Spot {
    block = Block { spot, size: booking.size }
    if (old @ads).get(id)?.block() is some(was) and has_same_corner(block, was) {
      (result is none) == can_stay(old self, id, was, block, booking.sold_for)
        and @ads.get(id)?.place == (if result is none { Place.page(spot) } else { :slip })
        and if result is some(reason) { is_true_of(reason, self, id, :page(spot)) }
    }
  }

  // New words or ink never move an ad, and one that's no wider or deeper never loses its page for
  // lack of room.
  claim if (old @ads).get(id) is some(was) and was.booking.sold_for == booking.sold_for {
    (size, old_size) = (booking.size, was.booking.size)
    (if size == old_size { @ads.get(id)?.place == was.place })
      and if size.columns <= old_size.columns and size.inches <= old_size.inches {
        @ads.get(id)?.block()?.spot.page == was.block()?.spot.page
      }
  }

  claim never panics

  block = (@ads.get(id) else return :not_booked).block()

  // The new details might break a rule where the ad is, and they can't on the slip. From there, an
  // ordinary move judges its old corner as it would any drop, and a refusal leaves it on the slip.
  @ads[id] = Ad { booking, place: :slip }
  @move(id, :page((try block).spot_at_size(booking.size))) catch refusal { return refusal }
  none
}

pub fn Dummy.clear_pages(edit self) {
  claim every _, ad in @ads { ad.place == :slip }
  claim has_same_terms(self, old self)

  for _, edit ad in @ads { ad.place = :slip }
}

// The slip takes any booked ad, and a page takes one that's sold for it, is inside the margin and
// clear of the rest, and leaves the news that it keeps.
pub spec fn is_good_drop(dummy: Dummy, id: AdId, place: Place) -> Bool {
  ad = dummy.ads.get(id) else return false
  :page(spot) = place else return true
  ad.booking.sold_for.allows(spot.page)
    and is_clear(dummy, id, Block { spot, size: ad.booking.size })
    and news_after(dummy, ad, spot.page) >= dummy.keeps[spot.page - 1]
}

spec fn news_after(dummy: Dummy, ad: Ad, page: PageNumber) -> Int {
  is_there = ad.place is :page(spot) and spot.page == page
  news_around(dummy.ads, page) - if is_there { 0 } else { ad.booking.size.area() }
}

// The same foot, and the same left edge on pages 2, 4, 6 and 8, or right edge on the others.
spec fn has_same_corner(a: Block, b: Block) -> Bool {
  a.spot.page == b.spot.page
    and a.spot.top + a.size.inches == b.spot.top + b.size.inches
    and if a.spot.page is 2 | 4 | 6 | 8 {
      a.spot.left == b.spot.left
    } else {
      a.spot.left + a.size.columns == b.spot.left + b.size.columns
    }
}

// The room that the ad took up before is its own to use again.
spec fn can_stay(dummy: Dummy, id: AdId, was: Block, block: Block, sold_for: SoldFor) -> Bool {
  page = was.spot.page
  sold_for.allows(page)
    and is_clear(dummy, id, block)
    and news_around(dummy.ads, page) + was.size.area() - block.size.area() >= dummy.keeps[page - 1]
}

pub spec fn is_clear(dummy: Dummy, id: AdId, block: Block) -> Bool {
  block.is_inside_margin()
    and every other_id, other in dummy.ads { other_id == id or not other.is_in_the_way_of(block) }
}

// So that one slip can't change both, this judges the margin and an overlap without the code's own
// tests. `allows` and `news_around` are held to the rules by other claims.
spec fn is_true_of(reason: Refusal, dummy: Dummy, id: AdId, place: Place) -> Bool {
  ad = dummy.ads.get(id) else return reason == :not_booked
  :page(spot) = place else return false
  size = ad.booking.size

  // This reason comes before any other.
  if not ad.booking.sold_for.allows(spot.page) { return reason == :sold_for(ad.booking.sold_for) }
  match reason {
    :not_booked | :sold_for(_) => false
    :crosses_margin =>
      spot.left < 0 or spot.top < 0 or spot.left + size.columns > 5 or spot.top + size.inches > 12
    :overlaps(other_id) => {
      some(:page(other)) = dummy.ads.get(other_id)?.place else return false
      cell = Spot { ..spot, left: max(spot.left, other.left), top: max(spot.top, other.top) }
      other_id != id and takes_up(size, place, cell) and is_sold_to(dummy, other_id, cell)
    }

    // This one comes after any other.
    :too_little_news(page, news) => page == spot.page
      and news == news_after(dummy, ad, page)
      and news < dummy.keeps[page - 1]
      and is_clear(dummy, id, Block { spot, size })
  }
}

// No booking is lost or added, and each has the same size, ink, words and sold position.
pub spec fn has_same_bookings(a: Dummy, b: Dummy) -> Bool {
  every id: AdId { a.ads.get(id)?.booking == b.ads.get(id)?.booking }
}

// Only the ads' places may differ.
pub spec fn has_same_terms(a: Dummy, b: Dummy) -> Bool {
  has_same_bookings(a, b) and a.keeps == b.keeps
}

pub spec fn is_same_apart_from(id: AdId, a: Dummy, b: Dummy) -> Bool {
  every other: AdId { other == id or a.ads.get(other) == b.ads.get(other) }
}

pub spec fn are_distinct(ids: [AdId]) -> Bool {
  every later in 0..ids.size {
    every earlier in 0..later { ids[earlier] != ids[later] }
  }
}

// This is the harm that the rules prevent: an advertiser pays for space that isn't on the page, or
// that someone else has paid for too.
pub proof fn no_space_is_sold_twice(dummy: Dummy, id: AdId, other_id: AdId, cell: Spot) {
  claim if is_sold_to(dummy, id, cell) { grid.is_on_grid(cell) }
  claim if is_sold_to(dummy, id, cell) and is_sold_to(dummy, other_id, cell) { id == other_id }
}

spec fn is_sold_to(dummy: Dummy, id: AdId, cell: Spot) -> Bool {
  dummy.ads.get(id) is some(ad) and takes_up(ad.booking.size, ad.place, cell)
}

spec fn takes_up(size: AdSize, place: Place, cell: Spot) -> Bool {
  place is :page(spot)
    and cell.page == spot.page
    and 0 <= cell.left - spot.left < size.columns
    and 0 <= cell.top - spot.top < size.inches
}
