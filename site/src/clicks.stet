// What a click or a tap means. These hear it in this order, and one that takes it stops the rest:
//
// 1. `on_tap` takes a finger's or a pen's tap on or beside the pages, while an ad is picked up.
// 2. `on_ad` or `on_keep` takes a click on its own control, except that `on_ad` passes on a drop.
// 3. `on_pages` puts a picked ad down.
import browser

import ./aiming { Grip }
import ./drag
import ./dummy { Ad, AdId }
import ./hand
import ./measure
import ./pick
import ./taps

// The views call the others, but a tap has to be heard before the control that the browser chose.
pub fn listen_for_taps() {
  taps.watch()
  document.on_click(event => on_tap(event), capture: true)
}

// It does what a click would have done where the finger came down.
fn on_tap(event: MouseEvent) {
  tap = taps.take_over(event) else return
  event.prevent_default()
  event.stop_propagation()
  if tap.is_on_pages() and not tap.is_on_keep() { on_pages(tap.x, tap.y) }
}

// Enter on an ad comes here too.
pub fn on_ad(id: AdId, ad: Ad, event: PointerEvent) {
  is_by_key = event.click_count == 0

  // With an ad in hand, a click on a page is a drop, whatever ad it lands on.
  is_for_page = pick.picked is not none and ad.place != :slip and not is_by_key
  if is_for_page or drag.is_under_way { return }
  event.stop_propagation()
  if pick.picked?.id != id {
    pick.pick_up(id, if is_by_key { Grip {} } else { grip(ad, event) })
  } else if is_by_key {
    pick.put_down()
  } else {
    hand.let_go()
  }
}

// A click on a page's Keep isn't a drop on the page.
pub fn on_keep(event: PointerEvent) { event.stop_propagation() }

pub fn on_pages(x: F64, y: F64) { pick.put_down_at(x, y) }

// A press comes before all of those, and may turn into a drag instead. An ad also hears of a finger
// that just misses it. With one in hand, she means the space there.
pub fn on_ad_press(id: AdId, ad: Ad, event: PointerEvent) {
  if pick.picked is none or measure.is_over("#ad-{id}", event.client_x, event.client_y) {
    drag.begin(id, grip(ad, event), event.handle)
  }
}

// A line of the slip isn't the ad's shape, so an ad that's taken from there is held by its middle.
fn grip(ad: Ad, event: PointerEvent) -> Grip {
  if ad.place == :slip { return Grip {} }
  Grip { x: event.x / event.width, y: event.y / event.height }
}
