import ./helpers { Drop, add, at, dummy_after }

test "an ad goes from the slip to a page, to another page, and back" {
  var dummy = Dummy()
  id = add(edit dummy, 2, 3, :slip)
  for place in [at(2, 0, 0), at(5, 3, 9), Place.slip] {
    dummy.move(id, place)
    expect dummy.ads.values().map(ad => ad.place) == [place]
  }
}

test "a bad drop says why, and changes nothing" {
  var dummy = Dummy()
  first = add(edit dummy, 2, 3, at(2, 0, 0))
  second = add(edit dummy, 2, 3, at(3, 0, 0))
  before = dummy
  expect dummy.move(second, at(2, 1, 2)) fails Refusal.overlaps(_)
  expect dummy.refusal(second, at(2, 1, 2)) == :overlaps(first)
  expect dummy.move(second, at(2, 4, 0)) fails Refusal.crosses_margin
  expect dummy.move(99, :slip) fails Refusal.not_booked
  expect dummy == before
}

test "an ad isn't in its own way" {
  var dummy = Dummy()
  id = add(edit dummy, 2, 3, at(2, 0, 0))
  expect dummy.refusal(id, at(2, 1, 1)) is none
}

test "canceling a booking frees its space, but not its id" {
  var dummy = Dummy()
  id = add(edit dummy, 5, 12, at(2, 0, 0))
  dummy.cancel(id)
  expect add(edit dummy, 5, 12, at(2, 0, 0)) != id
}

test "a saved dummy reads back the same" (drops: List<Drop>) {
  dummy = dummy_after(drops)
  expect json.try_decode<Dummy>(json.encode(dummy)) == dummy
}

test "whatever its next id, a save that can be read takes bookings, and can be read again" {
  next_id = each(3, Int.max_value() - 3, Int.max_value() - 2, Int.max_value() - 1)
  var first = Dummy()
  for _ in 0..2 { _ = add(edit first, 1, 1, :slip) }
  var dummy = json.decode<Dummy>(json.encode(first).replace(`"next_id":3`, "\"next_id\":{next_id}"))
  for count in 3..9 {
    _ = add(edit dummy, 1, 1, :slip)
    expect dummy.ads.size == count and json.try_decode<Dummy>(json.encode(dummy)) == dummy
  }
}

test "saved text that breaks a rule isn't read" {
  var dummy = Dummy()
  _ = add(edit dummy, 2, 3, at(2, 0, 0))
  _ = add(edit dummy, 2, 3, at(2, 0, 7))
  saved = json.encode(dummy)
  expect json.try_decode<Dummy>(saved.replace(`"top":7`, `"top":3`)) is not none
  for top in ["2", "10", "9223372036854775807"] {
    expect json.try_decode<Dummy>(saved.replace(`"top":7`, `"top":` + top)) is none
  }
}
