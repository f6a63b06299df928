// The control by which an ad is taken hold of, on the slip or on a page.
import ./aiming { Grip }
import ./drag
import ./dummy { Ad, AdId }
import ./hand
import ./measure
import ./pick
import ./wording

pub view AdButton(id: AdId, ad: Ad, children: view()) {
  live is_picked = pick.picked?.id == id

  fn click(event: PointerEvent) {
    is_by_key = event.click_count == 0

    // With an ad in hand, a click on a page is a drop, whatever ad it lands on.
    is_for_page = pick.picked is not none and ad.place != :slip and not is_by_key
    if is_for_page or drag.is_under_way { return }
    event.stop_propagation()
    if not @is_picked {
      pick.pick_up(id, if is_by_key { Grip {} } else { grip(ad, event) })
    } else if is_by_key {
      pick.put_down()
    } else {
      hand.let_go()
    }
  }

  // An ad also hears of a finger that just misses it. With one in hand, she means the space there.
  fn press(event: PointerEvent) {
    if pick.picked is none or measure.is_over("#ad-{id}", event.client_x, event.client_y) {
      drag.begin(id, grip(ad, event), event.handle)
    }
  }

  <button
    id="ad-{id}"
    class="plain ad"
    class.lifted={drag.is_under_way and hand.held?.id == id}
    aria-label={description(ad)}
    data-tip={if ad.place != :slip and hand.held is none { description(ad) } else { none }}
    data-tip-side="top"
    aria-pressed={@is_picked}
    on.click={click(event)}
    on.pointerdown={press(event)}
  >
    children()
  </button>
}

// A line of the slip isn't the ad's shape, so an ad that's taken from there is held by its middle.
fn grip(ad: Ad, event: PointerEvent) -> Grip {
  if ad.place == :slip { return Grip {} }
  Grip { x: event.x / event.width, y: event.y / event.height }
}

fn description(ad: Ad) -> Text {
  booking = ad.booking
  var text = "{booking.advertiser}, {booking.size.label()}, {booking.ink.name}"
  if booking.sold_for != :anywhere { text += ", sold for {wording.sale(booking.sold_for).phrase}" }
  "{text}, on {wording.place(ad.place)}"
}
