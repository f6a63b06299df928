// How a page's Keep bears on a drop. Adding ads to a page never gives it more news, so a drop that
// Keep refuses stays refused, and Gather and Place the slip needn't try it again.
import ./dummy { Ad, AdId, Dummy, is_clear, is_good_drop, news_around }
import ./grid { Block, PageNumber, Spot }
import ./news_proof { areas_add_up }

pub spec fn area_of(ad: Ad?, page: PageNumber) -> Int { ad?.area_on(page) else 0 }

// Leaving one ad aside, a page that has lost none of its ads has gained no news.
pub proof fn more_ads_leave_less_news(few: Dummy, many: Dummy, id: AdId, page: PageNumber) {
  require every other: AdId {
    other == id or area_of(few.ads.get(other), page) <= area_of(many.ads.get(other), page)
  }

  claim news_around(many.ads, page) + area_of(many.ads.get(id), page)
    <= news_around(few.ads, page) + area_of(few.ads.get(id), page)

  more_ads_take_more_room(SpecMap.of(few.ads).without(id), SpecMap.of(many.ads).without(id), page)
}

proof fn more_ads_take_more_room(
  few: SpecMap<AdId, Ad>,
  many: SpecMap<AdId, Ad>,
  page: PageNumber,
) {
  require every id: AdId { area_of(few.get(id), page) <= area_of(many.get(id), page) }
  claim few.entry_list().sum(entry => entry.value.area_on(page))
    <= many.entry_list().sum(entry => entry.value.area_on(page))
  decreases few.size()

  if few.keys().first() is some(id) {
    more_ads_take_more_room(few.without(id), many.without(id), page)
  }
}

// With no promises, a page takes whatever fits, so no ad is turned away for news that nobody kept.
pub proof fn keeping_nothing_refuses_nothing(dummy: Dummy, id: AdId, ad: Ad, spot: Spot) {
  require dummy.ads.get(id) == ad
    and ad.booking.sold_for == :anywhere
    and dummy.keep(spot.page) == 0

  spec fits = is_clear(dummy, id, Block { spot, size: ad.booking.size })
  claim is_good_drop(dummy, id, :page(spot)) == fits

  if fits {
    moved = SpecMap.of(dummy.ads).with_entry(id, Ad { ..ad, place: :page(spot) })
    areas_add_up(moved.entry_list().map(entry => entry.value), spot.page)
  }
}
