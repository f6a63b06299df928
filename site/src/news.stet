// The room that the ads leave for news, in column inches.
import ./dummy { Dummy, news_around }
import ./grid { AdSize, Block, PageNumber, Spot }
import ./news_proof { areas_add_up, free_cells, pages_add_up, placed_area }

pub fn ad_inches(dummy: Dummy, page: PageNumber) -> Int {
  // The figure is the number of cells that are under an ad, so none is missed or counted twice.
  claim result == 60 - free_cells(dummy.ads.values(), page, 60)
  claim 0 <= result <= 60

  proof areas_add_up(dummy.ads.values(), page)
  grid.page_area - news_around(dummy.ads, page)
}

pub fn news_inches(dummy: Dummy, page: PageNumber) -> Int {
  // The figure is the number of cells that no ad covers, so no story is promised room that's sold.
  claim result == free_cells(dummy.ads.values(), page, 60)
  claim 0 <= result <= 60

  // The newsroom has at least the room that it was promised.
  claim result >= dummy.keep(page)
  claim never panics

  grid.page_area - ad_inches(dummy, page)
}

// These are for the whole paper. The percentage is rounded to the nearest.
pub data Totals { ad_inches: Int, news_inches: Int, ad_percent: Int }

pub fn totals(dummy: Dummy) -> Totals {
  spec ads = dummy.ads.values()

  // Each ad that's on a page counts once, at its booked size, and none on the slip does.
  claim result.ad_inches == ads.sum(placed_area)
  claim result.news_inches == range_list(1, 9).sum(page => free_cells(ads, page, 60))
  claim result.ad_inches + result.news_inches == 480

  // The percentage is within half a point of the true share, and a tie is rounded up.
  claim -240 < result.ad_percent * 480 - result.ad_inches * 100 <= 240
  claim never panics

  proof pages_add_up(ads)
  whole = grid.page_count * grid.page_area
  var sold = 0
  for page in 1..=grid.page_count { sold += ad_inches(dummy, page) }
  Totals {
    ad_inches: sold,
    news_inches: whole - sold,
    ad_percent: (sold * 100 + whole / 2) / whole,
  }
}

// Each unbroken stretch of a column that's left for news, from left to right and top to bottom.
pub fn open_runs(dummy: Dummy, page: PageNumber) -> List<Block> {
  claim never panics

  blocks = dummy.ads.values().filter_map(ad => ad.block()).filter(block => block.spot.page == page)
  var runs = List<Block>()
  for left in 0..grid.page_columns {
    var start = 0
    for top in 0..=grid.page_inches {
      is_open =
        top < grid.page_inches and not blocks.any(block => block.covers(Spot { page, left, top }))
      if is_open { continue }
      if top > start {
        size = AdSize { columns: 1, inches: top - start }
        runs.push(Block { spot: Spot { page, left, top: start }, size })
      }

      start = top + 1
    }
  }

  runs
}
