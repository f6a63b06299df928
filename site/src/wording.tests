import ./gathering
import ./helpers { add, at }
import ./placing

test "a move's outcome gives the room left, and each side whose color changes" {
  var dummy = Dummy()
  id = add(edit dummy, 2, 3, at(4, 0, 9), ink: :color)
  expect outcome(dummy, id, at(5, 3, 0))
    == "Someone to page 5, col 4–5, at the top, leaves 54 for news."
  expect outcome(dummy, id, :slip) == "Someone to the slip. Pages 4 and 5 turn black: −$240."
  expect outcome(dummy, id, at(7, 0, 9))
    == "Someone to page 7, col 1–2, 9 in down, leaves 54 for news."
      + " Pages 2 and 7 turn color: +$240. Pages 4 and 5 turn black: −$240."
}

test "a bad move's outcome says what's wrong" {
  var dummy = Dummy()
  _ = add(edit dummy, 2, 3, at(4, 0, 9))
  id = add(edit dummy, 1, 2, :slip)
  expect outcome(dummy, id, at(4, 1, 8)) == "Someone would overlap Someone."
  expect outcome(dummy, id, at(4, 4, 11)) == "Someone would cross the margin."
}

test "a gathering of more than two ads gives their number" {
  var dummy = Dummy()
  for spot in [at(8, 0, 0), at(2, 0, 0), at(2, 2, 0), at(7, 0, 0)] {
    _ = add(edit dummy, 2, 2, spot, ink: :color)
  }

  after = gathering.gather(dummy, :outer_back) else panic("there's room")
  expect gathered(dummy, after) == "Moved 3 color ads. Pages 2 and 7 turn black: −$240."
}

test "a refusal says what the ad was sold for" {
  var dummy = Dummy()
  back = add(edit dummy, 1, 2, :slip, sold_for: :page(8))
  right = add(edit dummy, 1, 2, at(3, 0, 0), sold_for: :right_hand)
  expect outcome(dummy, back, at(7, 4, 11)) == "Someone was sold for page 8."
  expect returned(dummy, right, :sold_for(:right_hand), at(3, 0, 0))
    == "Someone was sold for a right-hand page. It's back on page 3."
}

test "placing the slip counts both kinds of ad, and names just the pages that turn color" {
  var dummy = Dummy()
  _ = add(edit dummy, 5, 12, at(8, 0, 0), ink: :color)
  _ = add(edit dummy, 1, 1, :slip, ink: :color, sold_for: :page(6))
  _ = add(edit dummy, 1, 1, :slip, sold_for: :page(8))
  expect slip_placed(dummy, placing.place_slip(dummy))
    == "Placed 1 ad. 1 won't fit. Pages 3 and 6 turn color: +$240."
}
