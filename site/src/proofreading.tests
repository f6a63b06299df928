// Reads the ads off the screen with a ruler, and checks the rest of the form against them. It uses
// none of the program's own rules.
import json
import test_tabs { BoundingBox, BrowserTab, css }
import ./booking { Booking, Ink, SoldFor }
import ./dummy { Ad, Dummy }
import ./grid { AdSize, Spot }
import ./helpers { at, cells, page_of }
import ./sample

// The pages, in the order that they're drawn.
const pages = [1, 8, 2, 7, 3, 6, 4, 5]

// The ads that a reload would bring.
pub fn saved_ads(tab: BrowserTab) -> List<Ad> {
  text = tab.stored(:unsent, "dummy") else return sample.week().ads.values()
  json.decode<Dummy>(text).ads.values()
}

// Each of these ads is shown just once, at its place and in its size and ink, and no other is.
pub fn expect_form(tab: BrowserTab, ads: [Ad]) {
  waiting = ads.filter(ad => ad.place == :slip)
  expect tab.texts(css("#slip li")) == waiting.map(ad => line(ad.booking))
  expect tab.texts(css(".waiting")) == ["{waiting.size} to place"]
  expect_pages(tab, ads)
}

// The same, apart from the slip.
pub fn expect_pages(tab: BrowserTab, ads: [Ad]) {
  expect tab.texts(css("h3 b")) == pages.map(page => "{page}")
  drawn = drawn_ads(tab)
  placed = ads.filter(ad => ad.place != :slip).sorted_by(entry)
  expect drawn.map(entry).sorted() == placed.map(entry)
  for index, ad in drawn.sorted_by(entry) {
    expect stands_for(ad.booking.advertiser, placed[index].booking.advertiser)
  }

  sizes = drawn.map(ad => ad.booking.size).filter(size => size.inches >= 2)
  expect tab.texts(css(".placed .size")) == sizes.map(size => "{size.columns}×{size.inches}")

  sold = drawn.flat_map(cells)
  expect sold.all(cell => 0 <= cell.left < 5 and 0 <= cell.top < 12)
  expect Set.of(sold).size == sold.size
  expect_inches(tab, sold)
  expect_color(tab, drawn.filter(ad => ad.booking.ink == :color).filter_map(page_of))
}

fn expect_inches(tab: BrowserTab, sold: [Spot]) {
  inches = pages.map(page => sold.count(cell => cell.page == page))
  expect tab.texts(css(".ad-inches")) == inches.map(count => "{count}")
  expect tab.texts(css(".news-inches")) == inches.map(count => "{60 - count}")
  expect tab.texts(css(".run")) == pages.flat_map(page => open_depths(sold, page))
  percent = (F64(sold.size * 100) / 480.0).round().to_fixed(0)
  expect tab.texts(css(".totals dd"))[..2] == ["{sold.size} {percent}%", "{480 - sold.size}"]
}

fn open_depths(sold: [Spot], page: Int) -> List<Text> {
  columns = List.filled_by(
    5,
    left => List
      .filled_by(12, top => if sold.has(Spot { page, left, top }) { " " } else { "n" })
      .join(""),
  )
  columns.join(" ").words().list().map(run => "{run.size}")
}

// `own` has the pages that hold a color ad.
fn expect_color(tab: BrowserTab, own: [Int]) {
  in_color = pages.filter(page => own.has(page) or own.has(9 - page))
  expect tab.texts(css(".page:has(.stamp) h3 b")) == in_color.map(page => "{page}")
  expect tab.texts(css(".stamp"))
    == in_color.map(page => if own.has(page) { "Color" } else { "Color with page {9 - page}" })
  expect tab.texts(css(".sheet-side.in-color h3 b")) == in_color.map(page => "{page}")
  charges = [1, 2, 3, 4].map(page => if in_color.has(page) { "Color $240" } else { "Black only" })
  expect tab.texts(css(".charge")).join(", ") == charges.join(", ")

  listed = match in_color.size {
    0 => "None"
    8 => "All"
    else => in_color.sorted().map(page => "{page}").join(", ")
  }

  sides = in_color.size / 2
  expect tab.texts(css(".totals dd"))[2..]
    == [listed, "${sides * 240} {sides.with_noun("side", "sides")}"]
}

fn drawn_ads(tab: BrowserTab) -> List<Ad> {
  grids = boxes(tab, ".grid")
  names = tab.texts(css(".placed .artwork b"))
  in_color = boxes(tab, ".placed .artwork.in-color")
  pinned = boxes(tab, ".placed .artwork:has(.pin)")
  var ads = List<Ad>()
  for index, box in boxes(tab, ".placed .artwork") {
    under = grids.find_where(grid => grid.overlaps(box)) else panic("an ad is drawn off the pages")
    grid = grids[under]
    (column, inch) = (grid.width / 5.0, grid.height / 12.0)
    size = AdSize { columns: ruled(box.width, column), inches: ruled(box.height, inch) }
    ink: Ink = if in_color.has(box) { :color } else { :black }
    place = at(pages[under], ruled(box.x - grid.x, column), ruled(box.y - grid.y, inch))
    sold_for: SoldFor = if pinned.has(box) { :page(pages[under]) } else { :anywhere }
    ads.push(Ad { booking: Booking { advertiser: names[index], size, ink, sold_for }, place })
  }

  ads
}

fn boxes(tab: BrowserTab, selector: Str) -> List<BoundingBox> {
  if tab.count(css(selector)) == 0 { [] } else { tab.bounding_boxes(css(selector)) }
}

// A length in columns or inches. It has to be within half a pixel of a whole number of them.
fn ruled(pixels: F64, unit: F64) -> Int {
  count = (pixels / unit).round()
  expect (pixels - count * unit).abs() < 0.5
  count.to_int() else panic("a page has no size")
}

// A browser shows each run of spaces as one.
fn line(booking: Booking) -> Text {
  name = booking.advertiser.words().list().join(" ")
  ink = if booking.ink == :color { "Color" } else { "Black" }
  sale = match booking.sold_for {
    :anywhere => ""
    :right_hand => " Sold for a right-hand page"
    :page(page) => " Sold for page {page}"
  }

  "{name} {booking.size.columns} col × {booking.size.inches} in {ink}{sale}"
}

// A pin shows that an ad has a sold position, but not which.
fn entry(ad: Ad) -> Text {
  shape = line(Booking { ..ad.booking, advertiser: "", sold_for: :anywhere })
  "{shape} {json.encode(ad.place)} {ad.booking.sold_for != :anywhere}"
}

// On a page, a name may break after a hyphen, or be shortened.
fn stands_for(shown: Str, advertiser: Str) -> Bool {
  drawn = shown.replace("- ", "-")
  name = advertiser.words().list().join(" ").replace("- ", "-")
  drawn == name or (drawn.strip_suffix("…") is some(start) and name.starts_with(start))
}
