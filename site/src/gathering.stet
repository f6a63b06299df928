// Saving a side's color charge, by moving its color ads to sides that are already paid for.
import ./aiming
import ./dummy { AdId, Dummy }
import ./gathering_proof {
  being_stuck_is_a_dead_end, is_dead_end, is_stuck, each_way_begins_with_a_good_drop,
  gathering_frees_just_that_side, gathering_is_moving_the_list, has_moved, is_gathered, is_room,
  are_yet_to_move, lists_each_once, the_rest_follow_the_first,
}
import ./grid { Spot }
import ./press { Side, is_color, makes_color, puts_color_on }

// The search runs after every change, so it has to be short. This is enough to try every spot in
// the paper for the first of two ads.
const max_retries = grid.page_count * grid.page_area

pub type TooManyWays {}

// Returns the dummy with this side back in black, or none if its color ads don't fit on the paid
// sides. Other ads are never shifted to make room, so the editor may still find a way.
pub fn gather(dummy: Dummy, side: Side) -> Dummy? fails TooManyWays {
  claim if succeeds and result is some(after) { is_gathered(side, dummy, after) }
  claim if succeeds and result is some(after) {
    every each: Side {
      is_color(after, each) == (is_color(dummy, each) and each != side)
    }
  }

  claim if succeeds and result is some(after) {
    press.color_charge(after) == press.color_charge(dummy) - 240
  }

  // She's never told that there's no room when there is.
  claim if succeeds and result is none {
    every after: Dummy { not is_gathered(side, dummy, after) }
  }

  // However many ads there are, it comes back empty-handed only if one can be left with no room.
  claim if is_color(dummy, side) and (fails or result is none) {
    any stuck: Dummy { is_dead_end(side, dummy, stuck) }
  }

  // It doesn't give up until it has really met such an ad.
  claim if fails {
    any rooms returned spots { spots.is_empty() }
  }

  // It only gives up on three ads or more.
  claim if fails {
    dummy.ads.keys().count(id => puts_color_on(dummy, id, side)) >= 3
  }

  // This runs whenever a side is drawn, so a panic would blank its two pages. It recurses once for
  // each color ad on the side, so 120 times at most.
  claim never panics except ["deep recursion"]
  claim terminates

  if not is_color(dummy, side) { return none }
  paid = Side.all.filter(other => other != side and is_color(dummy, other))
  ids = largest_first(dummy, side)
  proof gathering_is_moving_the_list(ids, side, dummy)
  proof being_stuck_is_a_dead_end(ids, side, dummy)
  var retries = 0
  after = try move_all(dummy, ids, paid, edit retries)
  proof gathering_frees_just_that_side(side, dummy, after)
  after
}

// The side's color ads. The large ones are the hardest to fit, so they get the first choice.
fn largest_first(dummy: Dummy, side: Side) -> List<AdId> {
  claim lists_each_once(result, side, dummy)
  claim result.size == dummy.ads.keys().count(id => puts_color_on(dummy, id, side))

  ids = dummy.ads.keys().filter(id => dummy.ads.get(id) is some(ad) and makes_color(ad, side))
  ids.sorted_by(id => -(dummy.ads.get(id)?.booking.size.area() else 0))
}

// Tries the first ad at each spot that would take it, until one leaves room for the rest.
fn move_all(dummy: Dummy, ids: [AdId], sides: [Side], edit retries: Int) -> Dummy?
    fails TooManyWays {
  proved require are_yet_to_move(ids, sides, dummy) and 0 <= retries <= max_retries
  claim if succeeds and result is some(after) { has_moved(ids, sides, dummy, after) }
  claim if succeeds and result is none {
    every after: Dummy { not has_moved(ids, sides, dummy, after) }
  }

  claim if fails or result is none {
    any stuck: Dummy { is_stuck(ids, sides, dummy, stuck) }
  }

  claim if fails or result is none {
    any rooms returned spots { spots.is_empty() }
  }

  claim 0 <= retries <= max_retries
  claim if ids.size == 0 { succeeds and result is not none }
  claim if ids.size <= 1 { succeeds and retries == old retries }
  claim if ids.size == 2 and old retries == 0 { succeeds }
  claim never panics except ["deep recursion"]
  decreases ids.size

  id = ids.first() else return dummy
  spots = rooms(dummy, id, sides)
  for tried, spot in spots {
    invariant if ids.size == 1 { tried == 0 }
    invariant if ids.size <= 2 { retries == old retries + tried }
    invariant if tried > 0 {
      any stuck: Dummy { is_stuck(ids, sides, dummy, stuck) }
    }

    invariant if tried > 0 {
      any rooms returned found { found.is_empty() }
    }

    invariant every after: Dummy {
      every earlier in spots[..tried] {
        not (has_moved(ids, sides, dummy, after) and after.ads.get(id)?.place == :page(earlier))
      }
    }

    var moved = copy dummy
    moved.move(id, :page(spot)) catch _ { panic("the drop was good") }
    proof the_rest_follow_the_first(ids, sides, spot, dummy, moved)
    if move_all(moved, ids[1..], sides, edit retries) is some(after) { return after }
    if retries == max_retries { fail TooManyWays {} }
    retries += 1
  }

  // Any way would have put the first ad at one of the spots that were tried.
  proof each_way_begins_with_a_good_drop(ids, sides, dummy)
  prove if spots.is_empty() { is_stuck(ids, sides, dummy, dummy) }
  none
}

// An ad's good drops from the back of the paper, so that the front page is the last to lose news.
fn rooms(dummy: Dummy, id: AdId, sides: [Side]) -> List<Spot> {
  claim every spot: Spot { result.has(spot) == is_room(dummy, id, sides, spot) }
  claim every at in 1..result.size { result[at - 1].page >= result[at].page }
  claim result.size <= 480

  var spots = List<Spot>()
  for page in reverse 1..=grid.page_count {
    invariant every spot: Spot {
      spots.has(spot) == (spot.page > page and is_room(dummy, id, sides, spot))
    }

    invariant every at in 1..spots.size { spots[at - 1].page >= spots[at].page }
    invariant spots.size <= 60 * (8 - page)

    if sides.any(side => side.has(page)) { spots += aiming.good_drops(dummy, id, page) }
  }

  spots
}
