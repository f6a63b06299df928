import ./grid { Columns }
import ./helpers {
  Drop, Week, add, at, dummy_after, eleven_ads_for_ten_spots, inside_margin, page_of,
  small_color_ads,
}
import ./plain

test "a side's color ads go to a side that's paid for, and its black ads stay" {
  var dummy = Dummy()
  _ = add(edit dummy, 5, 6, at(8, 0, 6), ink: :color)
  _ = add(edit dummy, 2, 2, at(2, 0, 0), ink: :color)
  _ = add(edit dummy, 5, 6, at(7, 0, 0), ink: :color)
  _ = add(edit dummy, 2, 2, at(2, 3, 0))
  after = gather(dummy, :outer_back) else panic("there's room")
  expect after.ads.values().map(ad => ad.place)
    == [at(8, 0, 6), at(1, 3, 10), at(8, 0, 0), at(2, 3, 0)]
}

test "there's nothing to gather from a black side, or from the only color one" {
  var dummy = Dummy()
  _ = add(edit dummy, 2, 2, at(2, 0, 0), ink: :color)
  expect Side.all.all(side => gather(dummy, side) is none)
}

test "a side isn't gathered if only some of its ads would fit" {
  var dummy = Dummy()
  _ = add(edit dummy, 5, 12, at(8, 0, 0), ink: :color)
  _ = add(edit dummy, 5, 10, at(1, 0, 2))
  _ = add(edit dummy, 3, 2, at(2, 0, 0), ink: :color)
  expect gather(dummy, :outer_back) is not none
  _ = add(edit dummy, 3, 2, at(7, 0, 0), ink: :color)
  expect gather(dummy, :outer_back) is none
}

test "the large ad gets the first choice, since the small one would take its only room" {
  var dummy = Dummy()
  _ = add(edit dummy, 5, 10, at(8, 0, 0), ink: :color)
  _ = add(edit dummy, 5, 11, at(1, 0, 0))
  small = add(edit dummy, 1, 1, at(2, 0, 0), ink: :color)
  large = add(edit dummy, 5, 2, at(7, 0, 0), ink: :color)
  after = gather(dummy, :outer_back) else panic("there's room")
  expect after.ads.get(large)?.place == at(8, 0, 10) and after.ads.get(small)?.place == at(1, 4, 11)
}

test "the large ad goes elsewhere if its first choice is the other's only room" {
  var dummy = Dummy()
  _ = add(edit dummy, 5, 6, at(8, 0, 6), ink: :color)
  _ = add(edit dummy, 2, 10, at(1, 3, 2))
  deep = add(edit dummy, 3, 6, at(2, 0, 6), ink: :color)
  wide = add(edit dummy, 5, 3, at(7, 0, 9), ink: :color)
  after = gather(dummy, :outer_back)
  expect after?.ads.get(deep)?.place == at(1, 0, 6) and after?.ads.get(wide)?.place == at(8, 0, 3)
}

test "Gather agrees with a plain version" (drops: List<Drop>) {
  dummy = dummy_after(drops.map(inside_margin))
  for side in Side.all {
    expect gather(dummy, side)?.ads.values() == plain.gather(dummy.ads.values(), side.low)
  }
}

type Depth = Int where 2 <= it <= 6

// Most generated dummies have room to spare, and there the first choices always work.
test "Gather agrees with it when room is short" (sizes: [(Columns, Depth); 3], width: Columns) {
  var dummy = Dummy()
  _ = add(edit dummy, 5, 6, at(8, 0, 6), ink: :color)
  _ = add(edit dummy, width, 10, at(1, 0, 2))
  for i, place in [at(2, 0, 0), at(2, 0, 6), at(7, 0, 0)] {
    _ = add(edit dummy, sizes[i].0, sizes[i].1, place, ink: :color)
  }

  expect gather(dummy, :outer_back)?.ads.values() == plain.gather(dummy.ads.values(), 2)
}

test "Gather gives up before it has tried the millions of ways to put 11 ads in 10 spots" {
  expect gather(eleven_ads_for_ten_spots(), :outer_back) fails TooManyWays {}
}

test "Gather doesn't give up on twenty ads that all have room" {
  after = gather(small_color_ads(20), :outer_back) else panic("there's room")
  expect after.ads.all((_, ad) => page_of(ad) == 8)
}

test "Gather moves the most ads that a side can hold" {
  var dummy = Dummy()
  for page in [3, 4] { _ = add(edit dummy, 1, 1, at(page, 0, 0), ink: :color) }
  for place in [2, 7].flat_map(plain.corners) { _ = add(edit dummy, 1, 1, place, ink: :color) }
  expect gather(dummy, :outer_back).map(press.color_charge) == 480
}

test "Gather takes an ad only to a page that it was sold for" {
  var dummy = Dummy()
  als = add(edit dummy, 2, 3, at(7, 3, 9), ink: :color, sold_for: :right_hand)
  _ = add(edit dummy, 5, 6, at(8, 0, 6), ink: :color, sold_for: :page(8))
  expect gather(dummy, :outer_front) is none
  expect gather(dummy, :outer_back)?.ads.get(als)?.place == at(1, 3, 9)
}

test "Gather leaves each page what it keeps, counting all the ads that it moves" {
  var dummy = Dummy()
  _ = add(edit dummy, 5, 6, at(8, 0, 6), ink: :color)
  for page in [2, 7] { _ = add(edit dummy, 2, 3, at(page, 0, 0), ink: :color) }
  dummy.set_keep(1, 60)
  dummy.set_keep(8, 19)
  expect gather(dummy, :outer_back) is none
  dummy.set_keep(8, 18)
  expect gather(dummy, :outer_back)?.ads.values().filter_map(page_of) == [8, 8, 8]
}

test "Gather agrees with the plain version about sold positions and Keep" (week: Week) {
  dummy = week.dummy()
  for side in Side.all {
    ads = dummy.ads.values()
    after = gather(dummy, side) catch _ {
      // It may give up on three ads or more, where the plain version could take years.
      color_pages = ads.filter(ad => ad.booking.ink == :color).filter_map(page_of)
      expect color_pages.count(page => page == side.low or page == side.high) >= 3
      continue
    }

    expect after?.ads.values() == plain.gather(ads, side.low, keeps: dummy.keeps)
  }
}

test "Gather gives up on three ads when Keep lets in only two, and moves them once it lets in all" {
  var dummy = Dummy()
  for place in [at(1, 0, 0), at(1, 1, 0), at(1, 0, 1), at(7, 0, 0)] {
    _ = add(edit dummy, 1, 1, place, ink: :color)
  }

  dummy.set_keep(2, 59)
  dummy.set_keep(7, 58)
  expect gather(dummy, :outer_front) fails TooManyWays {}
  dummy.set_keep(7, 57)
  expect gather(dummy, :outer_front)?.ads.values().filter_map(page_of) == [7, 7, 2, 7]
}
