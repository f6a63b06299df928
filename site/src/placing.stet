// Placing the waiting ads for her, one at a time.
import ./aiming
import ./booking { Booking }
import ./dummy { Ad, AdId, Dummy }
import ./grid { Block, Spot }
import ./news
import ./press

// An ad that no page takes stays on the slip.
pub fn place_slip(dummy: Dummy) -> Dummy {
  var placed = copy dummy
  for id in waiting_in_turn(dummy) {
    spot = best_spot(placed, id) else continue
    placed.move(id, :page(spot)) catch _ { panic("the spot was free") }
  }

  placed
}

// The sort is stable, so ads that tie stay in the slip's order.
fn waiting_in_turn(dummy: Dummy) -> List<AdId> {
  ids = dummy.ads.keys().filter(id => dummy.ads.get(id)?.place == :slip)
  ids.sorted_by(id => turn(dummy.ads[id].booking))
}

// The ads with the fewest places to go have the lowest turns.
fn turn(booking: Booking) -> (Int, Bool, Int, Int) {
  group = match booking.sold_for {
    :page(_) => 0
    :right_hand => 1
    :anywhere => 2
  }

  (group, booking.ink == :black, -booking.size.columns, -booking.size.inches)
}

fn best_spot(dummy: Dummy, id: AdId) -> Spot? {
  ad = try dummy.ads.get(id)
  var spots = List<Spot>()
  for page in 1..=grid.page_count {
    if aiming.free_spots(dummy, id, page).first() is some(spot) { spots.push(spot) }
  }

  spots.max_by(spot => merit(dummy, ad, spot))
}

// The preferences, with the strongest first.
fn merit(dummy: Dummy, ad: Ad, spot: Spot) -> (Bool, Bool, Bool, Int, Int) {
  (
    ad.booking.ink == :color and press.printing(dummy, spot.page) != :black,
    spot.page != 1,
    is_supported(dummy, Block { spot, size: ad.booking.size }),
    news.news_inches(dummy, spot.page) - dummy.keep(spot.page),
    spot.page,
  )
}

// Whether the margin or an ad is directly under each of the block's columns.
fn is_supported(dummy: Dummy, block: Block) -> Bool {
  top = block.spot.top + block.size.inches
  if top == grid.page_inches { return true }
  for left in block.spot.left..block.spot.left + block.size.columns {
    cell = Spot { ..block.spot, left, top }
    if not dummy.ads.any((_, ad) => ad.block() is some(under) and under.covers(cell)) {
      return false
    }
  }

  true
}
