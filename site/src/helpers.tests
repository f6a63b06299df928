import ./booking { Booking, Ink, SoldFor }
import ./dummy { Ad, AdId, Dummy, Place }
import ./grid { AdSize, Columns, Inches, PageNumber, Spot }

pub fn at(page: PageNumber, left: Int, top: Int) -> Place { :page(Spot { page, left, top }) }

// Books an ad and moves it to a place.
pub fn add(
  edit dummy: Dummy,
  columns: Columns,
  inches: Inches,
  place: Place,
  ink: Ink = :black,
  sold_for: SoldFor = :anywhere,
  name: Str = "Someone",
  slogan: Str = "",
) -> AdId {
  size = AdSize { columns, inches }
  id = dummy.book(Booking { advertiser: name, size, ink, slogan, sold_for })
  dummy.move(id, place)
  id
}

// These reach one cell past each margin, so that some drops are bad.
pub type Left = Int where -1 <= it <= 5
pub type Top = Int where -1 <= it <= 12
pub data Drop { size: AdSize, ink: Ink, page: PageNumber, left: Left, top: Top }

// An ad whose drop is refused stays on the slip.
fn Drop.make(self, edit dummy: Dummy, sold_for: SoldFor = :anywhere) {
  place = at(@page, @left, @top)
  _ = add(edit dummy, @size.columns, @size.inches, place, ink: @ink, sold_for: sold_for) catch _ {
    return
  }
}

pub fn dummy_after(drops: [Drop]) -> Dummy {
  var dummy = Dummy()
  for drop in drops { drop.make(edit dummy) }
  dummy
}

// Most generated drops cross the margin. With these, the pages fill up.
pub fn inside_margin(drop: Drop) -> Drop {
  Drop {
    ..drop,
    left: drop.left.clamp(0, 5 - drop.size.columns),
    top: drop.top.clamp(0, 12 - drop.size.inches),
  }
}

type Spare = Int where 0 <= it <= 30

// Where `spare` has a figure, the page keeps all but that much of its news.
pub data Week { drops: List<(Drop, SoldFor?)>, spare: [Spare?; 8] }

pub fn Week.dummy(self) -> Dummy {
  var dummy = Dummy()
  for (drop, sold) in @drops {
    inside_margin(drop).make(edit dummy, sold_for: sold else :anywhere)
  }

  for index, spare in @spare {
    news = 60 - dummy.ads.values().flat_map(cells).count(cell => cell.page == index + 1)
    if spare is some(inches) { dummy.set_keep(index + 1, max(0, news - inches)) }
  }

  dummy
}

pub fn page_of(ad: Ad) -> Int? {
  if ad.place is :page(spot) { spot.page } else { none }
}

// The column inches that are under an ad.
pub fn cells(ad: Ad) -> List<Spot> {
  :page(spot) = ad.place else return []
  columns = ad.booking.size.columns
  List.filled_by(columns * ad.booking.size.inches, i => Spot {
    ..spot,
    left: spot.left + i % columns,
    top: spot.top + i / columns,
  })
}

// Page 2 has this many color ads of 1 × 1, and any more are on page 7. Page 8 has one.
pub fn small_color_ads(count: Int) -> Dummy {
  var dummy = Dummy()
  _ = add(edit dummy, 1, 1, at(8, 0, 11), ink: :color)
  for i in 0..count {
    _ = add(edit dummy, 1, 1, at(if i < 60 { 2 } else { 7 }, i % 5, i % 60 / 5), ink: :color)
  }

  dummy
}

// The color ads on page 2 don't quite fit on page 8.
pub fn eleven_ads_for_ten_spots() -> Dummy {
  var dummy = Dummy()
  _ = add(edit dummy, 5, 12, at(1, 0, 0))
  _ = add(edit dummy, 5, 10, at(8, 0, 2), ink: :color)
  for top in 0..11 { _ = add(edit dummy, 1, 1, at(2, 0, top), ink: :color) }
  dummy
}

// Al's is on page 2 and VFW Bingo is on the slip, as an older version of the page saved them.
pub const older_save = `{"ads":[[1,{"booking":{"advertiser":"Al's","size":{"columns":2,"inches":3},`
  + `"ink":"color","trade":"shop","slogan":""},"place":{"page":{"page":2,"left":0,"top":9}}}],`
  + `[2,{"booking":{"advertiser":"VFW Bingo","size":{"columns":1,"inches":2},`
  + `"ink":"black","trade":"shop","slogan":""},"place":"slip"}]],"next_id":3}`

// Pages 1 and 3 each keep 48, and seven ads wait, of which Auction and Realty won't fit.
pub fn promised_week() -> Dummy {
  var dummy = Dummy()
  for page in [1, 3] { dummy.set_keep(page, 48) }
  _ = add(edit dummy, 2, 4, :slip, ink: :color, name: "Diner")
  _ = add(edit dummy, 3, 6, :slip, ink: :color, sold_for: :right_hand, name: "Motors")
  _ = add(edit dummy, 5, 6, :slip, ink: :color, sold_for: :page(8), name: "Market")
  _ = add(edit dummy, 5, 7, :slip, sold_for: :page(8), name: "Auction")
  _ = add(edit dummy, 5, 2, :slip, sold_for: :page(1), name: "Bank")
  _ = add(edit dummy, 5, 3, :slip, sold_for: :page(3), name: "Realty")
  _ = add(edit dummy, 1, 4, :slip, name: "Books")
  dummy
}
