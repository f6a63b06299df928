const one_column = Room { width: 186, depth: 386 }

test "a name that doesn't fit is set smaller, and breaks at its spaces and hyphens" {
  set = whole("Ridgeway  Motors", :narrow, 55, one_column)
  expect set == Paragraph { lines: ["Ridgeway", "Motors"], type_size: 48, face: :narrow }
  expect whole("Al-Jo Auto-Body", :narrow, 55, one_column)?.lines == ["Al-Jo", "Auto-", "Body"]
}

test "a name is shortened at a word that's too wide, or on the last line that there's room for" {
  expect whole("The Schneiderman's Shop", :narrow, 55, one_column) is none
  expect shortened("The Schneiderman's Shop", :narrow, one_column).lines == ["The", "Schnei…"]
  expect shortened("Sal the Barber and Sons", :narrow, Room { ..one_column, depth: 110 }).lines
    == ["Sal the", "Barber…"]
}

type Piece = space | hyphen | thin | wide | word | accent | apple
type Length = Int where 86 <= it <= 1000

table spelling(piece: Piece) -> Str {
  :space  => " "
  :hyphen => "-"
  :thin   => "i"
  :wide   => "WW"
  :word   => " Motors"
  :accent => "é"
  :apple  => "🍎"
}

test "text fits its room, and is whole or ends in …" (
  pieces: List<Piece>,
  face: Face,
  width: Length,
  depth: Length,
) {
  text = pieces.map(piece => "{spelling(piece)}").join("")
  room = Room { width, depth }
  all = whole(text, face, 90, room)
  set = all else shortened(text, face, room)
  expect set.fits(room) and smallest_type <= set.type_size <= 90

  // Each line takes up where the last left off, and that was at a space or a hyphen.
  var rest = text.words().list().join(" ")
  for index, line in set.lines {
    is_cut = all is none and index == set.lines.size - 1
    shown = if is_cut { line.strip_suffix("…") else panic("no …") } else { line[..] }
    after = rest.strip_prefix(shown) else panic("a line isn't from the text")
    expect is_cut or after.is_empty() or after.starts_with(" ") or shown.ends_with("-")
    rest = after.trim()
  }

  expect rest.is_empty() == (all is not none)
}
