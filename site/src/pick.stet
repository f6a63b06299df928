// Moving an ad without dragging it. A click, a tap or Enter picks it up, and another puts it down.
import ./aiming { Grip }
import ./booking { SoldFor }
import ./desk
import ./dummy { AdId }
import ./grid { PageNumber, Spot }
import ./hand
import ./measure

pub live picked = if hand.held?.grasp == :picked { hand.held } else { none }

pub fn pick_up(id: AdId, grip: Grip) {
  hand.hold(id, :picked, grip)

  // Safari doesn't focus a button that's clicked, and Enter has to reach this one.
  Window.focus("ad-{id}")
}

// An ad that hasn't been aimed anywhere just stays where it was.
pub fn put_down() {
  held = @picked else return
  if held.aim is none { hand.let_go() } else { hand.drop() }
  Window.focus("ad-{held.id}")
}

pub fn return_to_slip() {
  hand.aim(:slip)
  put_down()
}

pub fn sell_for(sold_for: SoldFor) {
  held = @picked else return
  hand.let_go()
  desk.sell_for(held.id, sold_for)
  Window.focus("ad-{held.id}")
}

pub fn put_down_at(x: F64, y: F64) {
  aim_at_point(x, y)
  put_down()
}

pub fn aim_at_pointer(event: PointerEvent) { aim_at_point(event.client_x, event.client_y) }

fn aim_at_point(x: F64, y: F64) {
  held = @picked else return
  point = measure.point_on_page(x, y) else return hand.aim(none)
  spot = aiming.clicked_at(desk.dummy, held.id, point, held.grip) else return
  hand.aim(:page(spot))
}

// If the page has no room, the outline goes to its top corner, and shows what's in the way.
pub fn aim_at_page(page: PageNumber) {
  held = @picked else return
  aim_at(aiming.clear_spots(desk.dummy, held.id, page).first() else Spot { page, left: 0, top: 0 })
}

pub fn nudge(columns: Int, inches: Int) {
  ad = hand.ad else return
  :page(from) = (@picked?.aim else ad.place) else return aim_at_page(1)
  to = Spot { ..from, left: from.left + columns, top: from.top + inches }
  aim_at(aiming.pulled_in(to, ad.booking.size))
}

fn aim_at(spot: Spot) {
  hand.aim(:page(spot))

  // The whole page is shown if it fits, and otherwise the part with the outline.
  Window.scroll_into_view("page-{spot.page}")
  Window.scroll_into_view("landing")
}
