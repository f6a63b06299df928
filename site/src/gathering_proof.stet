// When Gather may give up, and the proof that it gives up only then.
import ./dummy { AdId, Dummy, has_same_bookings, is_good_drop }
import ./gathering { has_moved }
import ./grid { Spot }
import ./press { Side, is_color, puts_color_on }

pub spec fn paid_sides(dummy: Dummy, side: Side) -> [Side] {
  Side.all.filter(other => other != side and is_color(dummy, other))
}

// The side had color ads, each is now on a side that was paid for, and nothing else has changed.
pub spec fn is_gathered(side: Side, before: Dummy, after: Dummy) -> Bool {
  is_color(before, side) and has_same_bookings(before, after) and every id: AdId {
    if puts_color_on(before, id, side) {
      any paid in paid_sides(before, side) { puts_color_on(after, id, paid) }
    } else {
      after.ads.get(id) == before.ads.get(id)
    }
  }
}

pub spec fn is_room(dummy: Dummy, id: AdId, sides: [Side], spot: Spot) -> Bool {
  (any side in sides { side.has(spot.page) }) and is_good_drop(dummy, id, :page(spot))
}

pub spec fn has_room(dummy: Dummy, id: AdId, sides: [Side]) -> Bool {
  any spot: Spot { is_room(dummy, id, sides, spot) }
}

pub spec fn is_only_one_to_move(id: AdId, side: Side, dummy: Dummy) -> Bool {
  every other: AdId { puts_color_on(dummy, other, side) == (other == id) }
}

// Some of the side's color ads may have gone to paid sides, and one that's left fits on none of
// them.
pub spec fn is_dead_end(side: Side, start: Dummy, stuck: Dummy) -> Bool {
  paid = paid_sides(start, side)
  is_part_way = has_same_bookings(start, stuck) and every id: AdId {
    stuck.ads.get(id) == start.ads.get(id)
      or (puts_color_on(start, id, side) and any other in paid { puts_color_on(stuck, id, other) })
  }

  is_part_way and any id: AdId {
    puts_color_on(stuck, id, side) and not has_room(stuck, id, paid)
  }
}

// These are the side's color ads.
pub spec fn lists_each_once(ids: [AdId], side: Side, dummy: Dummy) -> Bool {
  (every id: AdId { ids.has(id) == puts_color_on(dummy, id, side) })
    and every later in 0..ids.size {
      every earlier in 0..later { ids[earlier] != ids[later] }
    }
}

// The first `done` ads have moved, and there's no room for the next.
pub spec fn is_stuck_at(
  done: Size,
  ids: [AdId],
  sides: [Side],
  start: Dummy,
  stuck: Dummy,
) -> Bool {
  done < ids.size
    and has_moved(ids[..done], sides, start, stuck)
    and not has_room(stuck, ids[done], sides)
}

pub proof fn being_stuck_is_a_dead_end(ids: [AdId], side: Side, start: Dummy) {
  require lists_each_once(ids, side, start)

  spec paid = paid_sides(start, side)
  claim every stuck: Dummy {
    every done in 0..ids.size {
      if is_stuck_at(done, ids, paid, start, stuck) { is_dead_end(side, start, stuck) }
    }
  }

  // No ad is listed twice, so the one that doesn't fit is still on its own side.
  prove every done in 0..ids.size { not ids[..done].has(ids[done]) and ids.has(ids[done]) }
}

pub proof fn a_lone_ad_is_the_whole_list(ids: [AdId], side: Side, dummy: Dummy) {
  require lists_each_once(ids, side, dummy)
  claim every id: AdId {
    if is_only_one_to_move(id, side, dummy) { ids == [id] }
  }
}
