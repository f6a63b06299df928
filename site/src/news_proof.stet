// The proof that taking the ads' areas from a page's area gives the number of cells that are free.
// Here a page's cells are numbered from 0 to 59, down each column in turn.
import ./dummy { Ad }
import ./grid { PageNumber }

spec fn covers(ad: Ad, page: PageNumber, cell: Int) -> Bool {
  ad.place is :page(spot)
    and spot.page == page
    and spot.left <= cell / 12 < spot.left + ad.booking.size.columns
    and spot.top <= cell % 12 < spot.top + ad.booking.size.inches
}

// Counts the free ones among a page's first `cells` cells.
pub spec fn free_cells(ads: [Ad], page: PageNumber, cells: Size) -> Int {
  range_list(0, cells).count(cell => not ads.any(ad => covers(ad, page, cell)))
}

spec fn covered_cells(ad: Ad, page: PageNumber, cells: Size) -> Int {
  range_list(0, cells).count(cell => covers(ad, page, cell))
}

spec fn are_apart(a: Ad, b: Ad) -> Bool {
  not (a.block() is some(first) and b.block() is some(second) and first.overlaps(second))
}

spec fn are_well_placed(ads: [Ad]) -> Bool {
  every later in 0..ads.size {
    (if ads[later].block() is some(block) { block.is_inside_margin() })
      and every earlier in 0..later { are_apart(ads[earlier], ads[later]) }
  }
}

pub proof fn areas_add_up(ads: [Ad], page: PageNumber) {
  require are_well_placed(ads)
  claim free_cells(ads, page, 60) == 60 - ads.sum(ad => ad.area_on(page))

  if ads.size > 0 {
    areas_add_up(ads[..ads.size - 1], page)
    last_ad_takes_free_cells(ads, page, 60)
    ad_covers_its_area(ads[ads.size - 1], page, 60)
  }
}

proof fn last_ad_takes_free_cells(ads: [Ad], page: PageNumber, cells: Size) {
  require ads.size > 0 and are_well_placed(ads)

  spec last = ads.size - 1
  claim free_cells(ads, page, cells)
    == free_cells(ads[..last], page, cells) - covered_cells(ads[last], page, cells)

  if cells > 0 { last_ad_takes_free_cells(ads, page, cells - 1) }
}

// Among the first `cells` cells, an ad covers some whole columns of itself and part of one more.
proof fn ad_covers_its_area(ad: Ad, page: PageNumber, cells: Size) {
  require if ad.block() is some(block) { block.is_inside_margin() }
  claim covered_cells(ad, page, cells) == area_before(ad, page, cells)

  if cells > 0 { ad_covers_its_area(ad, page, cells - 1) }
}

spec fn area_before(ad: Ad, page: PageNumber, cell: Size) -> Int {
  :page(spot) = ad.place else return 0
  size = ad.booking.size
  columns = cell / 12 - spot.left
  if spot.page != page or columns < 0 { return 0 }
  if columns >= size.columns { return size.columns * size.inches }
  columns * size.inches + max(0, min(cell % 12 - spot.top, size.inches))
}

pub spec fn placed_area(ad: Ad) -> Int {
  if ad.place == :slip { 0 } else { ad.booking.size.columns * ad.booking.size.inches }
}

// Adding up a page at a time gives the same as adding up an ad at a time.
pub proof fn pages_add_up(ads: [Ad]) {
  claim range_list(1, 9).sum(page => ads.sum(ad => ad.area_on(page))) == ads.sum(placed_area)

  if ads.size > 0 { pages_add_up(ads[..ads.size - 1]) }
}
