// Where the editor means an ad to go. These functions only propose a spot, and the dummy decides.
import ./dummy { AdId, Dummy, is_clear, is_good_drop }
import ./grid { AdSize, Block, PageNumber, Spot, has_outside_on_left, page_columns, page_inches }

// A point on a page, in columns and inches from the top left corner of its margin.
pub data Point { page: PageNumber, x: F64, y: F64 }

// Where an ad is held, as shares of its width and its depth.
pub data Grip { x: F64 = 0.5, y: F64 = 0.5 }

// The spot for a dragged ad. One that hangs over the margin by less than a cell is pulled in, since
// ads are usually stacked against it. One that's further out stays there, and will be refused.
pub fn dragged_to(point: Point, size: AdSize, grip: Grip) -> Spot {
  Spot {
    page: point.page,
    left: snap(point.x - grip.x * F64(size.columns), page_columns - size.columns),
    top: snap(point.y - grip.y * F64(size.inches), page_inches - size.inches),
  }
}

fn snap(edge: F64, last: Size) -> Int {
  nearest = edge.round().to_int() else panic("a pointer is never that far from a page")
  if -1.0 < edge < F64(last + 1) { nearest.clamp(0, last) } else { nearest }
}

// The spot for a click or a tap. A finger gets no preview, so this looks for the nearest clear spot
// that puts the ad under it.
pub fn clicked_at(dummy: Dummy, id: AdId, point: Point, grip: Grip) -> Spot? {
  size = (try dummy.ads.get(id)).booking.size
  wanted = pulled_in(dragged_to(point, size, grip), size)
  one_cell = AdSize { columns: 1, inches: 1 }
  cell = pulled_in(dragged_to(point, one_cell, Grip {}), one_cell)
  choices = clear_spots(dummy, id, point.page).filter(spot => Block { spot, size }.covers(cell))
  choices.min_by(spot => (spot.left - wanted.left).abs() + (spot.top - wanted.top).abs())
    else wanted
}

// The nearest spot at which an ad of this size is inside the margin.
pub fn pulled_in(spot: Spot, size: AdSize) -> Spot {
  claim Block { spot: result, size }.is_inside_margin()
  claim if (Block { spot, size }).is_inside_margin() { result == spot }

  Spot {
    page: spot.page,
    left: spot.left.clamp(0, page_columns - size.columns),
    top: spot.top.clamp(0, page_inches - size.inches),
  }
}

// Every spot on a page where a drop would succeed. Those are its clear spots, in the same order, if
// Sold for and Keep let the ad on the page at all.
pub fn good_drops(dummy: Dummy, id: AdId, page: PageNumber) -> List<Spot> {
  claim every spot: Spot { result.has(spot) == is_good_drop_on(page, dummy, id, spot) }
  claim result.size <= 60

  ad = dummy.ads.get(id) else return []
  if dummy.admits(ad, page) { clear_spots(dummy, id, page) } else { [] }
}

// Every spot on a page that has nothing in the ad's way, whatever Sold for and Keep say. A click or
// a key aims at one of these even on a page that won't take the ad, so that she's told why, and not
// of an overlap that she could avoid. By custom, ads are stacked up from the bottom outside corner,
// so that comes first.
pub fn clear_spots(dummy: Dummy, id: AdId, page: PageNumber) -> List<Spot> {
  claim every spot: Spot { result.has(spot) == is_clear_on(page, dummy, id, spot) }
  claim result.size <= 60

  size = dummy.ads.get(id)?.booking.size else return []
  var spots = List<Spot>()
  for top in reverse 0..page_inches {
    for from_outside in 0..page_columns {
      invariant every each: Spot {
        spots.has(each)
          == (is_clear_on(page, dummy, id, each) and is_tried_before(each, top, from_outside))
      }

      left = if has_outside_on_left(page) { from_outside } else { page_columns - 1 - from_outside }
      spot = Spot { page, left, top }
      if dummy.obstacle(id, Block { spot, size }) is none { spots.push(spot) }
    }
  }

  spots
}

spec fn is_good_drop_on(page: PageNumber, dummy: Dummy, id: AdId, spot: Spot) -> Bool {
  spot.page == page and is_good_drop(dummy, id, :page(spot))
}

spec fn is_clear_on(page: PageNumber, dummy: Dummy, id: AdId, spot: Spot) -> Bool {
  size = dummy.ads.get(id)?.booking.size else return false
  spot.page == page and is_clear(dummy, id, Block { spot, size })
}

spec fn is_tried_before(spot: Spot, top: Int, from_outside: Int) -> Bool {
  inset = if spot.page % 2 == 0 { spot.left } else { 4 - spot.left }
  spot.top > top or (spot.top == top and inset < from_outside)
}
