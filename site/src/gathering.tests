import ./dummy { Place }
import ./helpers { Drop, add, at, cells, dummy_after, inside_margin, page_of }

test "a side's color ads go to a side that's paid for, and its black ads stay" {
  var dummy = Dummy()
  _ = add(edit dummy, 5, 6, at(8, 0, 6), ink: :color)
  _ = add(edit dummy, 2, 2, at(2, 0, 0), ink: :color)
  _ = add(edit dummy, 5, 6, at(7, 0, 0), ink: :color)
  _ = add(edit dummy, 2, 2, at(2, 3, 0))
  after = gather(dummy, :outer_back) else panic("there's room")
  expect after.ads.values().map(ad => ad.place)
    == [at(8, 0, 6), at(1, 3, 10), at(8, 0, 0), at(2, 3, 0)]
}

test "there's nothing to gather from a black side, or from the only color one" {
  var dummy = Dummy()
  _ = add(edit dummy, 2, 2, at(2, 0, 0), ink: :color)
  expect Side.all.all(side => gather(dummy, side) is none)
}

test "a side isn't gathered if only some of its ads would fit" {
  var dummy = Dummy()
  _ = add(edit dummy, 5, 12, at(8, 0, 0), ink: :color)
  _ = add(edit dummy, 5, 10, at(1, 0, 2))
  _ = add(edit dummy, 3, 2, at(2, 0, 0), ink: :color)
  expect gather(dummy, :outer_back) is not none
  _ = add(edit dummy, 3, 2, at(7, 0, 0), ink: :color)
  expect gather(dummy, :outer_back) is none
}

test "the large ad gets the first choice, since the small one would take its only room" {
  var dummy = Dummy()
  _ = add(edit dummy, 5, 10, at(8, 0, 0), ink: :color)
  _ = add(edit dummy, 5, 11, at(1, 0, 0))
  small = add(edit dummy, 1, 1, at(2, 0, 0), ink: :color)
  large = add(edit dummy, 5, 2, at(7, 0, 0), ink: :color)
  after = gather(dummy, :outer_back) else panic("there's room")
  expect after.ads.get(large)?.place == at(8, 0, 10) and after.ads.get(small)?.place == at(1, 4, 11)
}

// Gather as an editor would do it on squared paper, with none of the program's own rules.
fn plain_gather(take ads: List<Ad>, low_page: Int) -> List<Ad>? {
  in_color = ads.filter(ad => ad.booking.ink == :color).filter_map(page_of)
  own = [low_page, 9 - low_page]
  paid = [8, 7, 6, 5, 4, 3, 2, 1].filter(
    page => not own.has(page) and (in_color.has(page) or in_color.has(9 - page))
  )
  movers = List
    .filled_by(ads.size, i => i)
    .filter(i => ads[i].booking.ink == :color and own.has(page_of(ads[i]) else 0))
  if movers.is_empty() { return none }
  for i in movers.sorted_by(i => -cells(ads[i]).size) {
    sold = Set.of(ads.flat_map(cells))
    choices = paid.flat_map(corners).map(place => Ad { ..ads[i], place })
    ads[i] = try choices.first_where(
      ad => cells(ad).all(cell => cell.left < 5 and cell.top < 12 and not sold.has(cell))
    )
  }

  ads
}

// A page's cells, from its bottom outside corner.
fn corners(page: Int) -> List<Place> {
  List.filled_by(60, i => at(page, if page % 2 == 0 { i % 5 } else { 4 - i % 5 }, 11 - i / 5))
}

test "Gather agrees with a plain version" (drops: List<Drop>) {
  dummy = dummy_after(drops.map(inside_margin))
  for side in Side.all {
    expect gather(dummy, side)?.ads.values() == plain_gather(dummy.ads.values(), side.low)
  }
}
