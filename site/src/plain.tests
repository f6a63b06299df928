// Placing ads as an editor would on squared paper, with none of the program's own rules.
import ./booking { Booking, Ink }
import ./dummy { Ad, Place }
import ./grid { AdSize, Spot }
import ./helpers { at, cells, page_of }

pub fn fits(ads: [Ad], index: Int, place: Place) -> Bool {
  wanted = cells(Ad { ..ads[index], place })
  for other, ad in ads {
    if other != index and cells(ad).any(cell => wanted.has(cell)) { return false }
  }

  wanted.all(cell => 0 <= cell.left < 5 and 0 <= cell.top < 12)
}

pub fn is_sold_for(ad: Ad, page: Int) -> Bool {
  match ad.booking.sold_for {
    :anywhere => true
    :right_hand => [1, 3, 5, 7].has(page)
    :page(sold) => sold == page
  }
}

pub fn news(ads: [Ad], page: Int) -> Int {
  60 - ads.filter(ad => page_of(ad) == page).flat_map(cells).size
}

// The ads after a drop, or none if it's refused.
pub fn dropped(ads: [Ad], index: Int, place: Place, keeps: [Int]) -> List<Ad>? {
  if not fits(ads, index, place) { return none }
  var moved = ads.list()
  moved[index].place = place
  page = page_of(moved[index]) else return moved
  if is_sold_for(ads[index], page) and news(moved, page) >= keeps[page - 1] { moved } else { none }
}

// The ads after a booking is changed. The ad's cell that's nearest the page's bottom outside corner
// stays the same, or else it goes to the slip.
pub fn rebooked(ads: [Ad], index: Int, booking: Booking, keeps: [Int]) -> List<Ad> {
  var changed = ads.list()
  changed[index] = Ad { booking, place: :slip }
  page = page_of(ads[index]) else return changed
  corner = corner_cell(ads[index], page)
  place = corners(page).first_where(
    each => fits(changed, index, each) and corner_cell(Ad { booking, place: each }, page) == corner
  )
  dropped(changed, index, place else Place.slip, keeps) else changed
}

fn corner_cell(ad: Ad, page: Int) -> Place? {
  own = cells(ad).map(cell => Place.page(cell))
  corners(page).first_where(cell => own.has(cell))
}

// A page's cells, from its bottom outside corner.
pub fn corners(page: Int) -> List<Place> {
  List.filled_by(60, i => at(page, if page % 2 == 0 { i % 5 } else { 4 - i % 5 }, 11 - i / 5))
}

pub fn gather(ads: [Ad], low_page: Int, keeps: [Int; 8] = [0; 8]) -> List<Ad>? {
  in_color = ads.filter(ad => ad.booking.ink == :color).filter_map(page_of)
  own = [low_page, 9 - low_page]
  paid = [8, 7, 6, 5, 4, 3, 2, 1].filter(
    page => not own.has(page) and (in_color.has(page) or in_color.has(9 - page))
  )
  movers = List
    .filled_by(ads.size, i => i)
    .filter(i => ads[i].booking.ink == :color and own.has(page_of(ads[i]) else 0))
  if movers.is_empty() { return none }
  arrange(ads, movers.sorted_by(i => -cells(ads[i]).size), paid.flat_map(corners), keeps)
}

// Tries every arrangement, however long that takes.
fn arrange(ads: [Ad], movers: [Int], places: [Place], keeps: [Int]) -> List<Ad>? {
  mover = movers.first() else return ads.list()
  for place in places {
    moved = dropped(ads, mover, place, keeps) else continue
    if arrange(moved, movers[1..], places, keeps) is some(done) { return done }
  }

  none
}

pub fn place_slip(ads: [Ad], keeps: [Int]) -> List<Ad> {
  var placed = ads.list()
  for group in ["one page", "right-hand", "the rest"] {
    for ink in [Ink.color, :black] {
      for columns in reverse 1..=5 {
        for inches in reverse 1..=12 {
          for index, ad in ads {
            is_next = (ad.booking.ink, ad.booking.size) == (ink, AdSize { columns, inches })
            if is_next and ad.place == :slip and group_of(ad) == group {
              placed[index].place = choose(placed, index, keeps)
            }
          }
        }
      }
    }
  }

  placed
}

fn group_of(ad: Ad) -> Str {
  match [1, 2, 3, 4, 5, 6, 7, 8].count(page => is_sold_for(ad, page)) {
    1 => "one page"
    4 => "right-hand"
    else => "the rest"
  }
}

// Each preference narrows the choice, unless it would leave none.
fn choose(ads: [Ad], index: Int, keeps: [Int]) -> Place {
  var choices = List<(Int, Ad)>()
  for page in 1..=8 {
    place = corners(page).first_where(corner => fits(ads, index, corner)) else continue
    if dropped(ads, index, place, keeps) is some(after) { choices.push((page, after[index])) }
  }

  in_color = ads.filter(ad => ad.booking.ink == :color).filter_map(page_of)
  if ads[index].booking.ink == :color {
    prefer(edit choices, (page, _) => in_color.has(page) or in_color.has(9 - page))
  }

  prefer(edit choices, (page, _) => page != 1)
  prefer(edit choices, (_, ad) => {
    filled = ads.flat_map(cells) + cells(ad)
    cells(ad).all(cell => cell.top == 11 or filled.has(Spot { ..cell, top: cell.top + 1 }))
  })

  most = choices.map(((page, _)) => news(ads, page) - keeps[page - 1]).max()
  prefer(edit choices, (page, _) => news(ads, page) - keeps[page - 1] == most)
  choices.last()?.1.place else :slip
}

fn prefer(edit choices: List<(Int, Ad)>, is_better: fn(Int, Ad) -> Bool) {
  better = choices.filter(((page, ad)) => is_better(page, ad))
  if not better.is_empty() { choices = better }
}
