// The control by which an ad is taken hold of, on the slip or on a page.
import ./clicks
import ./drag
import ./dummy { Ad, AdId }
import ./hand
import ./pick
import ./wording

pub view AdButton(id: AdId, ad: Ad, children: view()) {
  <button
    id="ad-{id}"
    class="plain ad"
    class.lifted={drag.is_under_way and hand.held?.id == id}
    aria-label={description(ad)}
    data-tip={if ad.place != :slip and hand.held is none { description(ad) } else { none }}
    data-tip-side="top"
    aria-pressed={pick.picked?.id == id}
    on.click={clicks.on_ad(id, ad, event)}
    on.pointerdown={clicks.on_ad_press(id, ad, event)}
  >
    children()
  </button>
}

fn description(ad: Ad) -> Text {
  booking = ad.booking
  var text = "{booking.advertiser}, {booking.size.label()}, {booking.ink.name}"
  if booking.sold_for != :anywhere { text += ", sold for {wording.sale(booking.sold_for).phrase}" }
  "{text}, on {wording.place(ad.place)}"
}
