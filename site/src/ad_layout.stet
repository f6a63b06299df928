// What goes in an ad, and how large. The size and the name have the first call on the room, then
// the slogan, and then the picture. Lengths are in hundredths of an inch of the page.
import ./booking { Booking }
import ./grid { AdSize }
import ./typesetting { Face, Paragraph, Room, smallest_type }

// A margin includes the border, which is up to 7 in the smallest window.
pub table Style | face: Face | margin: Int {
  tiny          | :narrow    | 7
  narrow        | :narrow    | 7
  small         | :serif     | 12
  medium        | :serif     | 12
  strip         | :serif     | 12
  large         | :serif     | 34
}

table style_for(columns: Int, inches: Int) -> Style {
  1 | 1..=2 => :tiny
  _ | 1     => :tiny
  1 | _     => :narrow
  2 | 2     => :small
  2 | 3..=4 => :medium
  _ | 2..=3 => :strip
  _ | _     => :large
}

const smallest_picture = 60
const size_type = 50

// An ad with a sold position has a pin, which goes with its size, or beside its name if it's too
// shallow to show one. artwork.css has the pin's side too.
const pin_side = 50

// A strip's parts stand side by side, this far apart. artwork.css has it too.
const strip_gap = 30

pub data Layout {
  style: Style,
  size: Paragraph?,
  name: Paragraph,
  slogan: Paragraph?,
  picture: Int?,
}

// The sizes of the name, the slogan and the picture when there's room to spare.
fn full_sizes(style: Style, width: Int, depth: Int) -> (Int, Int, Int) {
  match style {
    :tiny => (55, 0, 0)
    :small => (55, smallest_type, 0)
    :narrow | :medium => (55, smallest_type, 95)
    :strip => (
      min(depth * 34, width * 8) / 100,
      max(smallest_type, width * 54 / 1000),
      min(depth * 58, width * 16) / 100,
    )
    :large => (
      min(depth * 16, width * 15) / 100,
      max(smallest_type, min(depth * 10, width * 8) / 100),
      min(depth * 34, width * 45) / 100,
    )
  }
}

fn size_mark(size: AdSize) -> Paragraph? {
  if size.inches < 2 { return none }
  Paragraph { lines: ["{size.columns}×{size.inches}"], type_size: size_type, face: :narrow }
}

pub fn lay_out(booking: Booking) -> Layout {
  style = style_for(booking.size.columns, booking.size.inches)
  (width, depth) = (booking.size.columns * 200, booking.size.inches * 100)
  (full_name, full_slogan, full_picture) = full_sizes(style, width, depth)
  var room = Room { width: width - 2 * style.margin, depth: depth - 2 * style.margin }

  size = size_mark(booking.size)
  if size is some(mark) {
    if style == :strip {
      room.width -= mark.width() + strip_gap
    } else {
      room.depth -= mark.depth()
    }
  } else if booking.sold_for != :anywhere {
    room.width -= pin_side
  }

  name = typesetting.whole(booking.advertiser, style.face, full_name, room)
    else typesetting.shortened(booking.advertiser, style.face, room)
  room.depth -= name.depth()

  slogan = typesetting.whole(booking.slogan, style.face, min(full_slogan, name.type_size), room)
  room.depth -= slogan?.depth() else 0

  beside = room.width - max(name.width(), slogan?.width() else 0) - strip_gap
  picture = min(full_picture, if style == :strip { beside } else { room.depth })
  Layout {
    style,
    size,
    name,
    slogan,
    picture: if picture < smallest_picture { none } else { picture },
  }
}
