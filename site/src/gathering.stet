// Saving a side's color charge, by moving its color ads to sides that are already paid for.
import ./aiming
import ./dummy { Ad, AdId, Dummy, has_same_bookings }
import ./gathering_proof {
  a_lone_ad_is_the_whole_list, being_stuck_is_a_dead_end, has_room, is_dead_end, is_gathered,
  is_only_one_to_move, is_room, is_stuck_at, lists_each_once, paid_sides,
}
import ./grid { PageNumber, Spot }
import ./press { Side, is_color }

// Returns the dummy with this side back in black, or none if no way was found. Other ads are never
// shifted to make room, so the editor may still find one.
pub fn gather(dummy: Dummy, side: Side) -> Dummy? {
  claim if result is some(after) {
    has_same_bookings(dummy, after) and moves_only(side, dummy, after)
  }

  claim if result is some(after) {
    every each: Side {
      is_color(after, each) == (is_color(dummy, each) and each != side)
    }
  }

  claim if result is some(after) { press.color_charge(after) == press.color_charge(dummy) - 240 }

  // She's never told that there's no room when there is.
  claim if result is none {
    every after: Dummy { not is_gathered(side, dummy, after) }
  }

  // It gives up only at a dead end, so a lone color ad is gathered whenever there's room for it.
  claim if result is none and is_color(dummy, side) {
    any stuck: Dummy { is_dead_end(side, dummy, stuck) }
  }

  claim every id: AdId {
    if is_only_one_to_move(id, side, dummy) {
      (result is not none) == has_room(dummy, id, paid_sides(dummy, side))
    }
  }

  // This runs whenever a side is drawn, so a panic would blank its two pages.
  claim never panics
  claim terminates

  if not is_color(dummy, side) { return none }
  paid = Side.all.filter(other => other != side and is_color(dummy, other))
  ids = largest_first(dummy, side)
  proof being_stuck_is_a_dead_end(ids, side, dummy)
  proof a_lone_ad_is_the_whole_list(ids, side, dummy)
  move_all(dummy, ids, paid)
}

fn has_to_move(ad: Ad, side: Side) -> Bool {
  press.is_color_ad_on(ad, side.low) or press.is_color_ad_on(ad, side.high)
}

// The side's color ads. The large ones are the hardest to fit, so they get the first choice.
fn largest_first(dummy: Dummy, side: Side) -> List<AdId> {
  claim lists_each_once(result, side, dummy)

  ids = dummy.ads.keys().filter(id => dummy.ads.get(id) is some(ad) and has_to_move(ad, side))
  ids.sorted_by(id => -(dummy.ads.get(id)?.booking.size.area() else 0))
}

fn move_all(dummy: Dummy, ids: [AdId], sides: [Side]) -> Dummy? {
  claim if result is some(after) { has_moved(ids, sides, dummy, after) }
  claim if result is none {
    any stuck: Dummy {
      any done in 0..ids.size { is_stuck_at(done, ids, sides, dummy, stuck) }
    }
  }

  claim if ids.size == 1 { (result is not none) == has_room(dummy, ids[0], sides) }
  claim never panics

  var moved = copy dummy
  for done, id in ids {
    invariant has_moved(ids[..done], sides, dummy, moved)
    invariant if done == 0 { identical(moved, dummy) } else { has_room(dummy, ids[0], sides) }

    spot = try find_room(moved, id, sides)
    moved.move(id, :page(spot)) catch _ { panic("the spot was free") }
  }

  moved
}

// Looks from the back of the paper, so that the front page is the last to lose news.
fn find_room(dummy: Dummy, id: AdId, sides: [Side]) -> Spot? {
  claim (result is not none) == has_room(dummy, id, sides)
  claim if result is some(spot) { is_room(dummy, id, sides, spot) }
  claim every other: Spot {
    if result is some(spot) and is_room(dummy, id, sides, other) { other.page <= spot.page }
  }

  for page in reverse 1..=grid.page_count {
    if not is_among(page, sides) { continue }
    if aiming.free_spots(dummy, id, page).first() is some(spot) { return spot }
  }

  none
}

fn is_among(page: PageNumber, sides: [Side]) -> Bool { sides.any(side => side.has(page)) }

// These ads are now on these sides, and nothing else has changed.
pub spec fn has_moved(ids: [AdId], sides: [Side], before: Dummy, after: Dummy) -> Bool {
  has_same_bookings(before, after) and every id: AdId {
    if ids.has(id) {
      after.ads.get(id)?.place is some(:page(spot)) and is_among(spot.page, sides)
    } else {
      after.ads.get(id) == before.ads.get(id)
    }
  }
}

// The side's color ads are still in the paper, and every other ad is where it was.
spec fn moves_only(side: Side, before: Dummy, after: Dummy) -> Bool {
  every id, ad in before.ads {
    if has_to_move(ad, side) {
      after.ads.get(id)?.place is some(:page(_))
    } else {
      after.ads.get(id) == ad
    }
  }
}
