// The control by which an ad is taken hold of, on the slip or on a page.
import ./aiming { Grip }
import ./drag
import ./dummy { Ad, AdId }
import ./hand
import ./wording

pub view AdButton(id: AdId, ad: Ad, children: view()) {
  <button
    id="ad-{id}"
    class="plain ad"
    class.lifted={drag.is_under_way and hand.held?.id == id}
    aria-label={description(ad)}
    on.pointerdown={drag.begin(id, grip(ad, event), event.handle)}
  >
    children()
  </button>
}

// A line of the slip isn't the ad's shape, so an ad that's taken from there is held by its middle.
fn grip(ad: Ad, event: PointerEvent) -> Grip {
  if ad.place == :slip { return Grip {} }
  Grip { x: event.x / event.width, y: event.y / event.height }
}

fn description(ad: Ad) -> Text {
  booking = ad.booking
  "{booking.advertiser}, {booking.size.label()}, {booking.ink.name}, on {wording.place(ad.place)}"
}
