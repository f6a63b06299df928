import ./helpers { add, at }

fn dragged(x: F64, y: F64, grip: Grip = Grip { x: 0.0, y: 0.0 }) -> (Int, Int) {
  spot = dragged_to(Point { page: 2, x, y }, AdSize { columns: 2, inches: 4 }, grip)
  (spot.left, spot.top)
}

test "a dragged ad snaps to the nearest rules, from where it's held" {
  expect dragged(1.4, 2.6) == (1, 3)
  expect dragged(2.0, 6.0, grip: Grip {}) == (1, 4)
  expect dragged(2.0, 6.0, grip: Grip { x: 1.0, y: 0.25 }) == (0, 5)
}

test "an ad that's just over the margin is pulled in, but not one that's a whole cell over" {
  expect dragged(-0.9, -0.9) == (0, 0) and dragged(3.9, 8.9) == (3, 8)
  expect dragged(-1.0, -1.0) == (-1, -1) and dragged(4.0, 9.0) == (4, 9)
}

test "a click beside another ad finds the clear spot, and a click on that ad doesn't" {
  var dummy = Dummy()
  _ = add(edit dummy, 5, 6, at(2, 0, 6))
  id = add(edit dummy, 2, 4, :slip)
  above = clicked_at(dummy, id, Point { page: 2, x: 0.2, y: 5.5 }, Grip {})
  expect above == Spot { page: 2, left: 0, top: 2 }
  over = clicked_at(dummy, id, Point { page: 2, x: 0.2, y: 9.0 }, Grip {})
  expect over == Spot { page: 2, left: 0, top: 7 }
}

test "good drops begin at the bottom outside corner" {
  var dummy = Dummy()
  id = add(edit dummy, 2, 4, :slip)
  expect good_drops(dummy, id, 2).size == 4 * 9
  expect good_drops(dummy, id, 2).first() == Spot { page: 2, left: 0, top: 8 }
  expect good_drops(dummy, id, 3).first() == Spot { page: 3, left: 3, top: 8 }
}

test "a page that keeps too much has no good drops, but a click there still avoids its ads" {
  var dummy = Dummy()
  _ = add(edit dummy, 5, 6, at(2, 0, 6))
  dummy.set_keep(2, 23)
  id = add(edit dummy, 2, 4, :slip)
  expect good_drops(dummy, id, 2).is_empty()
  above = clicked_at(dummy, id, Point { page: 2, x: 0.2, y: 5.5 }, Grip {})
  expect above == Spot { page: 2, left: 0, top: 2 }
}
