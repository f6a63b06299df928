// Placing the waiting ads for her, one at a time.
import ./aiming
import ./booking { Booking }
import ./dummy { Ad, AdId, Dummy, are_distinct, has_same_terms, is_good_drop, is_same_apart_from }
import ./grid { Block, Spot }
import ./news
import ./placing_proof {
  adds_only_needed_color, color_stays_needed, fits_no_color_of, fits_nowhere, is_on_slip,
  is_paid_for, placing_makes_no_room, turns_color_only_if_it_must,
}
import ./press

// An ad that no page takes stays on the slip.
pub fn place_slip(dummy: Dummy) -> Dummy {
  claim has_same_terms(result, dummy)

  // Her own placements stand.
  claim every id: AdId {
    is_on_slip(dummy, id) or result.ads.get(id) == dummy.ads.get(id)
  }

  // She can't find a place for an ad that was left.
  claim every id: AdId {
    if is_on_slip(result, id) { fits_nowhere(result, id) }
  }

  claim adds_only_needed_color(dummy, result)
  claim never panics

  var placed = copy dummy
  ids = waiting_in_turn(dummy)
  for at, id in ids {
    invariant has_same_terms(placed, dummy)
    invariant every other: AdId {
      ids[..at].has(other) or placed.ads.get(other) == dummy.ads.get(other)
    }

    invariant every other in ids[..at] {
      if is_on_slip(placed, other) { fits_nowhere(placed, other) }
    }

    invariant adds_only_needed_color(dummy, placed)

    spec before = placed
    place_one(edit placed, id)
    proof placing_makes_no_room(id, before, placed)
    proof color_stays_needed(id, dummy, before, placed)
  }

  placed
}

fn place_one(edit dummy: Dummy, id: AdId) {
  proved require is_on_slip(dummy, id)
  claim has_same_terms(dummy, old dummy) and is_same_apart_from(id, dummy, old dummy)
  claim is_on_slip(dummy, id) == fits_nowhere(old dummy, id)

  // This counts the sides that the ads before it have turned color.
  claim turns_color_only_if_it_must(id, old dummy, dummy)
  claim never panics

  spot = best_spot(dummy, id) else return
  dummy.move(id, :page(spot)) catch _ { panic("the drop was good") }
}

// The sort is stable, so ads that tie stay in the slip's order.
fn waiting_in_turn(dummy: Dummy) -> List<AdId> {
  claim every id: AdId { result.has(id) == is_on_slip(dummy, id) }
  claim are_distinct(result)

  ids = dummy.ads.keys().filter(id => dummy.ads.get(id)?.place == :slip)
  ids.sorted_by(id => turn(dummy.ads[id].booking))
}

// The ads with the fewest places to go have the lowest turns.
fn turn(booking: Booking) -> (Int, Bool, Int, Int) {
  group = match booking.sold_for {
    :page(_) => 0
    :right_hand => 1
    :anywhere => 2
  }

  (group, booking.ink == :black, -booking.size.columns, -booking.size.inches)
}

fn best_spot(dummy: Dummy, id: AdId) -> Spot? {
  claim (result is none) == fits_nowhere(dummy, id)
  claim if result is some(spot) { is_good_drop(dummy, id, :page(spot)) }
  claim if result is some(spot) and dummy.ads.get(id)?.booking.ink == :color {
    is_paid_for(dummy, spot.page) or fits_no_color_of(dummy, dummy, id)
  }

  ad = try dummy.ads.get(id)
  var spots = List<Spot>()
  for page in 1..=grid.page_count {
    if aiming.good_drops(dummy, id, page).first() is some(spot) { spots.push(spot) }
  }

  spots.max_by(spot => merit(dummy, ad, spot))
}

// The preferences, with the strongest first.
fn merit(dummy: Dummy, ad: Ad, spot: Spot) -> (Bool, Bool, Bool, Int, Int) {
  (
    ad.booking.ink == :color and press.printing(dummy, spot.page) != :black,
    spot.page != 1,
    is_supported(dummy, Block { spot, size: ad.booking.size }),
    news.news_inches(dummy, spot.page) - dummy.keep(spot.page),
    spot.page,
  )
}

// Whether the margin or an ad is directly under each of the block's columns.
fn is_supported(dummy: Dummy, block: Block) -> Bool {
  top = block.spot.top + block.size.inches
  if top == grid.page_inches { return true }
  for left in block.spot.left..block.spot.left + block.size.columns {
    cell = Spot { ..block.spot, left, top }
    if not dummy.ads.any((_, ad) => ad.block() is some(under) and under.covers(cell)) {
      return false
    }
  }

  true
}
