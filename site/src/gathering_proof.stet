// What it means to gather a side, and the proof that the search overlooks no way to do it.
import ./dummy { AdId, Dummy, are_distinct, has_same_terms, is_good_drop, is_same_apart_from }
import ./grid { Spot }
import ./keep_proof { more_ads_leave_less_news }
import ./press { Side, is_color, puts_color_on }

pub spec fn paid_sides(dummy: Dummy, side: Side) -> [Side] {
  Side.all.filter(other => other != side and is_color(dummy, other))
}

// The side had color ads, each is now on a side that was paid for, and nothing else has changed.
pub spec fn is_gathered(side: Side, before: Dummy, after: Dummy) -> Bool {
  is_color(before, side) and has_same_terms(before, after) and every id: AdId {
    if puts_color_on(before, id, side) {
      any paid in paid_sides(before, side) { puts_color_on(after, id, paid) }
    } else {
      after.ads.get(id) == before.ads.get(id)
    }
  }
}

pub spec fn is_room(dummy: Dummy, id: AdId, sides: [Side], spot: Spot) -> Bool {
  (any side in sides { side.has(spot.page) }) and is_good_drop(dummy, id, :page(spot))
}

spec fn has_room(dummy: Dummy, id: AdId, sides: [Side]) -> Bool {
  any spot: Spot { is_room(dummy, id, sides, spot) }
}

// Some of the side's color ads may have gone to paid sides, and one that's left fits on none of
// them.
pub spec fn is_dead_end(side: Side, start: Dummy, stuck: Dummy) -> Bool {
  paid = paid_sides(start, side)
  is_part_way = has_same_terms(start, stuck) and every id: AdId {
    stuck.ads.get(id) == start.ads.get(id)
      or (puts_color_on(start, id, side) and any other in paid { puts_color_on(stuck, id, other) })
  }

  is_part_way and any id: AdId {
    puts_color_on(stuck, id, side) and not has_room(stuck, id, paid)
  }
}

// These are the side's color ads.
pub spec fn lists_each_once(ids: [AdId], side: Side, dummy: Dummy) -> Bool {
  are_distinct(ids) and every id: AdId { ids.has(id) == puts_color_on(dummy, id, side) }
}

spec fn is_on(sides: [Side], dummy: Dummy, id: AdId) -> Bool {
  dummy.ads.get(id)?.place is some(:page(spot)) and any side in sides { side.has(spot.page) }
}

// None of these ads is on these sides yet.
pub spec fn are_yet_to_move(ids: [AdId], sides: [Side], dummy: Dummy) -> Bool {
  are_distinct(ids) and every id in ids { not is_on(sides, dummy, id) }
}

// These ads are now on these sides, and nothing else has changed.
pub spec fn has_moved(ids: [AdId], sides: [Side], before: Dummy, after: Dummy) -> Bool {
  has_same_terms(before, after) and every id: AdId {
    if ids.has(id) { is_on(sides, after, id) } else { after.ads.get(id) == before.ads.get(id) }
  }
}

// Some of these ads may have gone to these sides, and there's no room there for one that hasn't.
pub spec fn is_stuck(ids: [AdId], sides: [Side], start: Dummy, stuck: Dummy) -> Bool {
  is_part_way = has_same_terms(start, stuck) and every id: AdId {
    stuck.ads.get(id) == start.ads.get(id) or (ids.has(id) and is_on(sides, stuck, id))
  }

  is_part_way and any id in ids {
    stuck.ads.get(id) == start.ads.get(id) and not has_room(stuck, id, sides)
  }
}

pub proof fn gathering_frees_just_that_side(side: Side, before: Dummy, after: Dummy) {
  require is_gathered(side, before, after)
  claim every each: Side {
    is_color(after, each) == (is_color(before, each) and each != side)
  }

  claim press.color_charge(after) == press.color_charge(before) - 240
}

pub proof fn being_stuck_is_a_dead_end(ids: [AdId], side: Side, start: Dummy) {
  require lists_each_once(ids, side, start)
  claim every stuck: Dummy {
    if is_stuck(ids, paid_sides(start, side), start, stuck) { is_dead_end(side, start, stuck) }
  }
}

pub proof fn gathering_is_moving_the_list(ids: [AdId], side: Side, before: Dummy) {
  require lists_each_once(ids, side, before) and is_color(before, side)

  spec paid = paid_sides(before, side)
  claim are_yet_to_move(ids, paid, before)
  claim every after: Dummy {
    is_gathered(side, before, after) == has_moved(ids, paid, before, after)
  }
}

// The ads that are yet to move aren't on these sides, so they can't be in the first one's way, and
// moving them there only takes more news.
pub proof fn each_way_begins_with_a_good_drop(ids: [AdId], sides: [Side], before: Dummy) {
  require ids.size > 0 and are_yet_to_move(ids, sides, before)
  claim every after: Dummy {
    if has_moved(ids, sides, before, after) {
      after.ads.get(ids[0])?.place is some(:page(spot)) and is_room(before, ids[0], sides, spot)
    }
  } by {
    if has_moved(ids, sides, before, after) and after.ads.get(ids[0])?.place is some(:page(spot)) {
      more_ads_leave_less_news(before, after, ids[0], spot.page)
    }
  }
}

// Once the first ad is at a spot, the ways to move the rest are just the ways that have it there,
// and a dead end for the rest is one for them all.
pub proof fn the_rest_follow_the_first(
  ids: [AdId],
  sides: [Side],
  spot: Spot,
  before: Dummy,
  moved: Dummy,
) {
  require ids.size > 0
    and are_yet_to_move(ids, sides, before)
    and is_room(before, ids[0], sides, spot)
  require has_same_terms(moved, before) and is_same_apart_from(ids[0], moved, before)
  require moved.ads.get(ids[0])?.place == :page(spot)
  claim are_yet_to_move(ids[1..], sides, moved)
  claim every after: Dummy {
    has_moved(ids[1..], sides, moved, after)
      == (has_moved(ids, sides, before, after) and after.ads.get(ids[0])?.place == :page(spot))
  }

  claim every stuck: Dummy {
    if is_stuck(ids[1..], sides, moved, stuck) { is_stuck(ids, sides, before, stuck) }
  }
}
