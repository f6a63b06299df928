// The ruled grid of a page, and the rectangles that ads take up on it. A cell of the grid is one
// column wide and one inch deep, so it's one column inch.
import json { Json }

pub const page_count = 8
pub const page_columns = 5
pub const page_inches = 12
pub const page_area = page_columns * page_inches

pub type PageNumber = Int where 1 <= it <= page_count
pub type Columns = Int where 1 <= it <= page_columns
pub type Inches = Int where 1 <= it <= page_inches

// A page's outside edge is the one away from the fold: the left of an even page, and the right of
// an odd one.
pub fn has_outside_on_left(page: PageNumber) -> Bool { page % 2 == 0 }

pub data AdSize is Json { columns: Columns, inches: Inches }

pub fn AdSize.area(self) -> Int { @columns * @inches }
pub fn AdSize.label(self) -> Text { "{@columns} col × {@inches} in" }

// A cell, counted from zero at the top left corner of the margin. It may be outside the margin,
// since an ad can be held there.
pub data Spot is Json { page: PageNumber, left: Int, top: Int }

// The rectangle of this size whose top left cell is `spot`.
pub data Block { spot: Spot, size: AdSize }

pub fn Block.covers(self, cell: Spot) -> Bool {
  cell.page == @spot.page
    and @spot.left <= cell.left < @spot.left + @size.columns
    and @spot.top <= cell.top < @spot.top + @size.inches
}

pub fn Block.is_inside_margin(self) -> Bool {
  claim result
    == (is_on_grid(@spot) and @spot.left + @size.columns <= 5 and @spot.top + @size.inches <= 12)

  0 <= @spot.left <= page_columns - @size.columns and 0 <= @spot.top <= page_inches - @size.inches
}

// Blocks that only touch don't overlap.
pub fn Block.overlaps(self, other: Block) -> Bool {
  @spot.page == other.spot.page
    and @spot.left < other.spot.left + other.size.columns
    and other.spot.left < @spot.left + @size.columns
    and @spot.top < other.spot.top + other.size.inches
    and other.spot.top < @spot.top + @size.inches
}

// Where a block begins once it has grown or shrunk from its bottom outside corner.
pub fn Block.spot_at_size(self, size: AdSize) -> Spot {
  Spot {
    page: @spot.page,
    left: if has_outside_on_left(@spot.page) {
      @spot.left
    } else {
      @spot.left + @size.columns - size.columns
    },
    top: @spot.top + @size.inches - size.inches,
  }
}

pub spec fn is_on_grid(cell: Spot) -> Bool { 0 <= cell.left < 5 and 0 <= cell.top < 12 }

pub proof fn inside_means_every_cell_is_on_the_grid(block: Block, cell: Spot) {
  claim if block.is_inside_margin() and block.covers(cell) { is_on_grid(cell) }
}

// The margin is always tested first, so no other blocks are compared.
pub proof fn overlapping_means_sharing_a_cell(a: Block, b: Block, cell: Spot) {
  require a.is_inside_margin() and b.is_inside_margin()

  spec corner = Spot {
    page: a.spot.page,
    left: max(a.spot.left, b.spot.left),
    top: max(a.spot.top, b.spot.top),
  }

  claim if a.overlaps(b) { a.covers(corner) and b.covers(corner) }
  claim if a.covers(cell) and b.covers(cell) { a.overlaps(b) }
}
