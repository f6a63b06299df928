// What Place the slip promises, and why one pass over the slip is enough to keep its promises.
import ./dummy { AdId, Dummy, has_same_terms, is_good_drop, is_same_apart_from, news_around }
import ./grid { PageNumber, Spot }
import ./keep_proof { area_of, more_ads_leave_less_news }
import ./press { Side, is_color, puts_color_on }

pub spec fn is_on_slip(dummy: Dummy, id: AdId) -> Bool { dummy.ads.get(id)?.place == :slip }

pub spec fn fits_nowhere(dummy: Dummy, id: AdId) -> Bool {
  every spot: Spot { not is_good_drop(dummy, id, :page(spot)) }
}

pub spec fn is_paid_for(dummy: Dummy, page: PageNumber) -> Bool {
  any side: Side { side.has(page) and is_color(dummy, side) }
}

// No page of a side that was color `earlier` would take the ad now.
pub spec fn fits_no_color_of(earlier: Dummy, now: Dummy, id: AdId) -> Bool {
  every spot: Spot {
    not (is_paid_for(earlier, spot.page) and is_good_drop(now, id, :page(spot)))
  }
}

pub spec fn turns_color_only_if_it_must(id: AdId, before: Dummy, after: Dummy) -> Bool {
  every side: Side {
    if is_color(after, side) and not is_color(before, side) {
      puts_color_on(after, id, side) and fits_no_color_of(before, before, id)
    }
  }
}

// Each side that she now has to pay for has a color ad that she can't move to one that was paid
// for.
pub spec fn adds_only_needed_color(start: Dummy, now: Dummy) -> Bool {
  every side: Side {
    if is_color(now, side) and not is_color(start, side) {
      any id: AdId {
        puts_color_on(now, id, side) and fits_no_color_of(start, now, id)
      }
    }
  }
}

spec fn has_no_more_room(before: Dummy, after: Dummy) -> Bool {
  every id: AdId {
    every spot: Spot {
      if is_good_drop(after, id, :page(spot)) { is_good_drop(before, id, :page(spot)) }
    }
  }
}

pub proof fn placing_makes_no_room(id: AdId, before: Dummy, after: Dummy) {
  require is_on_slip(before, id)
    and has_same_terms(after, before)
    and is_same_apart_from(id, after, before)
  claim has_no_more_room(before, after)

  prove every page: PageNumber {
    news_around(after.ads, page) + area_of(after.ads.get(id), page) <= news_around(before.ads, page)
  } by {
    more_ads_leave_less_news(before, after, id, page)
  }
}

pub proof fn color_stays_needed(id: AdId, start: Dummy, before: Dummy, after: Dummy) {
  require is_on_slip(before, id) and is_same_apart_from(id, after, before)
  require every side: Side {
    if is_color(start, side) { is_color(before, side) }
  }

  require has_no_more_room(before, after) and turns_color_only_if_it_must(id, before, after)
  require adds_only_needed_color(start, before)
  claim adds_only_needed_color(start, after)
}
