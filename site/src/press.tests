import ./helpers { Drop, add, at, dummy_after }

test "a color ad on page two also makes page seven a color page" {
  var dummy = Dummy()
  _ = add(edit dummy, 1, 1, at(2, 0, 0), ink: :color)
  expect color_pages(dummy) == [2, 7]
  expect printing(dummy, 2) == :own_color and printing(dummy, 7) == :partners_color
  expect printing(dummy, 3) == :black
  expect color_charge(dummy) == 240
}

test "black ads, and color ads on the slip, cost nothing" {
  var dummy = Dummy()
  _ = add(edit dummy, 1, 1, at(2, 0, 0))
  _ = add(edit dummy, 1, 1, :slip, ink: :color)
  expect color_pages(dummy).is_empty() and color_charge(dummy) == 0
}

test "a side is paid for once, until its last color ad leaves" {
  var dummy = Dummy()
  first = add(edit dummy, 1, 1, at(3, 0, 0), ink: :color)
  second = add(edit dummy, 1, 1, at(6, 0, 0), ink: :color)
  expect color_charge(dummy) == 240
  dummy.move(first, at(8, 0, 0))
  expect color_pages(dummy) == [1, 3, 6, 8] and color_charge(dummy) == 480
  dummy.move(second, at(1, 0, 0))
  expect color_pages(dummy) == [1, 8] and color_charge(dummy) == 240
}

test "the quoted extra is what a move turns out to cost" (drops: List<Drop>, side: Side) {
  before = dummy_after(drops)
  for id, ad in before.ads {
    if ad.booking.ink == :black { continue }
    var after = copy before
    after.move(id, at(side.high, 0, 0)) catch _ { continue }
    expect color_charge(after) - color_charge(before) == extra_charge(before, id, side)
  }
}
