import ./helpers { add, at }

test "a side's color ads go to a side that's paid for, and its black ads stay" {
  var dummy = Dummy()
  _ = add(edit dummy, 5, 6, at(8, 0, 6), ink: :color)
  _ = add(edit dummy, 2, 2, at(2, 0, 0), ink: :color)
  _ = add(edit dummy, 5, 6, at(7, 0, 0), ink: :color)
  _ = add(edit dummy, 2, 2, at(2, 3, 0))
  after = gather(dummy, :outer_back) else panic("there's room")
  expect after.ads.values().map(ad => ad.place)
    == [at(8, 0, 6), at(1, 3, 10), at(8, 0, 0), at(2, 3, 0)]
}

test "there's nothing to gather from a black side, or from the only color one" {
  var dummy = Dummy()
  _ = add(edit dummy, 2, 2, at(2, 0, 0), ink: :color)
  expect Side.all.all(side => gather(dummy, side) is none)
}

test "a side isn't gathered if only some of its ads would fit" {
  var dummy = Dummy()
  _ = add(edit dummy, 5, 12, at(8, 0, 0), ink: :color)
  _ = add(edit dummy, 5, 10, at(1, 0, 2))
  _ = add(edit dummy, 3, 2, at(2, 0, 0), ink: :color)
  expect gather(dummy, :outer_back) is not none
  _ = add(edit dummy, 3, 2, at(7, 0, 0), ink: :color)
  expect gather(dummy, :outer_back) is none
}
