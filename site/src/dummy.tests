import ./helpers { Drop, Week, add, at, dummy_after }
import ./plain

test "an ad goes from the slip to a page, to another page, and back" {
  var dummy = Dummy()
  id = add(edit dummy, 2, 3, :slip)
  for place in [at(2, 0, 0), at(5, 3, 9), Place.slip] {
    dummy.move(id, place)
    expect dummy.ads.values().map(ad => ad.place) == [place]
  }
}

test "a bad drop says why, and changes nothing" {
  var dummy = Dummy()
  first = add(edit dummy, 2, 3, at(2, 0, 0))
  second = add(edit dummy, 2, 3, at(3, 0, 0))
  before = dummy
  expect dummy.move(second, at(2, 1, 2)) fails Refusal.overlaps(_)
  expect dummy.refusal(second, at(2, 1, 2)) == :overlaps(first)
  expect dummy.move(second, at(2, 4, 0)) fails Refusal.crosses_margin
  expect dummy.move(99, :slip) fails Refusal.not_booked
  expect dummy == before
}

test "an ad isn't in its own way" {
  var dummy = Dummy()
  id = add(edit dummy, 2, 3, at(2, 0, 0))
  expect dummy.refusal(id, at(2, 1, 1)) is none
}

test "canceling a booking frees its space, but not its id" {
  var dummy = Dummy()
  id = add(edit dummy, 5, 12, at(2, 0, 0))
  dummy.cancel(id)
  expect add(edit dummy, 5, 12, at(2, 0, 0)) != id
}

test "a saved dummy reads back the same" (drops: List<Drop>) {
  dummy = dummy_after(drops)
  expect json.try_decode<Dummy>(json.encode(dummy)) == dummy
}

test "whatever its next id, a save that can be read takes bookings, and can be read again" {
  next_id = each(3, Int.max_value() - 3, Int.max_value() - 2, Int.max_value() - 1)
  var first = Dummy()
  for _ in 0..2 { _ = add(edit first, 1, 1, :slip) }
  var dummy = json.decode<Dummy>(json.encode(first).replace(`"next_id":3`, "\"next_id\":{next_id}"))
  for count in 3..9 {
    _ = add(edit dummy, 1, 1, :slip)
    expect dummy.ads.size == count and json.try_decode<Dummy>(json.encode(dummy)) == dummy
  }
}

test "saved text that breaks a rule isn't read" {
  var dummy = Dummy()
  _ = add(edit dummy, 2, 3, at(2, 0, 0))
  _ = add(edit dummy, 2, 3, at(2, 0, 7))
  saved = json.encode(dummy)
  expect json.try_decode<Dummy>(saved.replace(`"top":7`, `"top":3`)) is not none
  for top in ["2", "10", "9223372036854775807"] {
    expect json.try_decode<Dummy>(saved.replace(`"top":7`, `"top":` + top)) is none
  }
}

test "a page that an ad wasn't sold for refuses it, before any other reason" {
  var dummy = Dummy()
  for page in 1..=8 { _ = add(edit dummy, 1, 1, at(page, 0, 0)) }
  back = add(edit dummy, 2, 3, :slip, sold_for: :page(8))
  right = add(edit dummy, 2, 3, :slip, sold_for: :right_hand)
  pages = [1, 2, 3, 4, 5, 6, 7, 8]
  expect pages.filter(page => dummy.refusal(back, at(page, 0, 9)) is none) == [8]
  expect pages.filter(page => dummy.refusal(right, at(page, 0, 9)) is none) == [1, 3, 5, 7]
  for place in [at(2, 0, 9), at(2, 0, 0), at(2, 4, 0)] {
    expect dummy.refusal(back, place) == :sold_for(:page(8))
    expect dummy.refusal(right, place) == :sold_for(:right_hand)
  }

  expect dummy.refusal(back, at(8, 4, 0)) == :crosses_margin and dummy.refusal(back, :slip) is none
}

test "a save with an ad on a page that it wasn't sold for isn't read" {
  var dummy = Dummy()
  _ = add(edit dummy, 2, 3, at(2, 0, 0), sold_for: :page(2))
  saved = json.encode(dummy)
  expect json.try_decode<Dummy>(saved) == dummy
  for sold_for in [`{"page":8}`, `{"page":9}`, `"right_hand"`] {
    expect json.try_decode<Dummy>(saved.replace(`{"page":2}`, sold_for)) is none
  }
}

test "a page takes a drop that leaves just what it keeps, and gives any other reason first" {
  var dummy = Dummy()
  dummy.set_keep(3, 48)
  dunn = add(edit dummy, 3, 4, at(3, 2, 8))
  dummy.move(dunn, at(3, 0, 0))
  ives = add(edit dummy, 1, 1, :slip)
  expect dummy.refusal(ives, at(3, 4, 11)) == :too_little_news(3, 47)
  expect dummy.refusal(ives, at(3, 0, 0)) == :overlaps(dunn)
  expect dummy.refusal(ives, at(3, 5, 0)) == :crosses_margin
  for inches in [49, -1] { expect dummy.set_keep(3, inches) fails CannotKeep {} }
  expect dummy.keeps == [0, 0, 48, 0, 0, 0, 0, 0]
  dummy.set_keep(3, 47)
  expect dummy.refusal(ives, at(3, 4, 11)) is none
}

test "a save in which a page keeps more than its news, or less than none, isn't read" {
  var dummy = Dummy()
  _ = add(edit dummy, 3, 4, at(3, 2, 8))
  dummy.set_keep(3, 48)
  saved = json.encode(dummy)
  expect json.try_decode<Dummy>(saved) == dummy
  for figure in ["49", "-1", "12.5", "48,0", "9223372036854775807"] {
    expect json.try_decode<Dummy>(saved.replace("48", figure)) is none
  }
}

fn sized(columns: grid.Columns, inches: grid.Inches, sold_for: SoldFor = :anywhere) -> Booking {
  Booking { advertiser: "Someone", size: AdSize { columns, inches }, ink: :black, sold_for }
}

test "a changed ad keeps its foot, and the edge that's nearer the outside of its page" {
  page = each(1..=8)
  var dummy = Dummy()
  id = add(edit dummy, 2, 3, at(page, 1, 4))
  is_left_hand = [2, 4, 6, 8].has(page)
  dummy.rebook(id, sized(3, 7))
  expect dummy.ads.get(id)?.place == at(page, if is_left_hand { 1 } else { 0 }, 0)
  dummy.rebook(id, sized(1, 1))
  expect dummy.ads.get(id)?.place == at(page, if is_left_hand { 1 } else { 2 }, 6)
}

test "a changed ad that its page won't take goes to the slip, for the reason that a drop would get" {
  (booking, reason) = each<(Booking, Refusal?)>(
    (sized(5, 3, sold_for: :right_hand), Refusal.sold_for(:right_hand)),
    (sized(5, 3), Refusal.crosses_margin),
    (sized(2, 8), Refusal.crosses_margin),
    (sized(4, 3), Refusal.overlaps(1)),
    (sized(2, 5), Refusal.too_little_news(2, 49)),
    (sized(3, 3, sold_for: :page(2)), none),
  )
  var dummy = Dummy()
  _ = add(edit dummy, 1, 1, at(2, 4, 6))
  id = add(edit dummy, 2, 3, at(2, 1, 4))
  dummy.set_keep(2, 50)
  expect dummy.rebook(id, booking) == reason
  expect dummy.ads.get(id)
    == Ad { booking, place: if reason is none { at(2, 1, 4) } else { :slip } }
}

test "changing an ad that isn't booked doesn't book it" {
  var dummy = Dummy()
  expect dummy.rebook(1, sized(1, 1)) == :not_booked and dummy == Dummy()
}

test "changing a booking agrees with a plain version" (week: Week, size: AdSize, sold: SoldFor?) {
  before = week.dummy()
  for index, id in before.ads.keys() {
    booking = Booking { advertiser: "Changed", size, ink: :color, sold_for: sold else :anywhere }
    var after = copy before
    after.rebook(id, booking)
    expect after.ads.values() == plain.rebooked(before.ads.values(), index, booking, before.keeps)
  }
}
