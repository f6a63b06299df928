// Where things are in the window. All coordinates here are its CSS pixels.
import page { Rect }
import ./aiming { Point }
import ./grid { AdSize, PageNumber, page_columns, page_inches }

// A page's margin counts as part of it, so the point may be outside the grid.
pub fn point_on_page(x: F64, y: F64) -> Point? {
  // Pages can scroll out of sight behind these two.
  if is_over("#toolbar", x, y) or is_over("#slip", x, y) { return none }
  for number in 1..=grid.page_count {
    if is_over("#page-{number}", x, y) {
      cell = first_cell(number)
      return Point { page: number, x: (x - cell.x) / cell.width, y: (y - cell.y) / cell.height }
    }
  }

  none
}

pub fn is_over(selector: Str, x: F64, y: F64) -> Bool {
  box = page.rect(selector) else return false
  box.x <= x < box.x + box.width and box.y <= y < box.y + box.height
}

// The width and height that an ad of this size has on a page.
pub fn extent(size: AdSize) -> (F64, F64) {
  cell = first_cell(1)
  (cell.width * F64(size.columns), cell.height * F64(size.inches))
}

fn first_cell(number: PageNumber) -> Rect {
  box = page.rect("#grid-{number}") else panic("every page is always drawn")
  Rect { ..box, width: box.width / F64(page_columns), height: box.height / F64(page_inches) }
}
