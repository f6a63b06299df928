// The booking slip, which lists the ads that aren't on a page yet.
import icons { Icon }

import ./ad_button { AdButton }
import ./artwork { Thumbnail }
import ./booking { Booking }
import ./desk
import ./editing
import ./hand
import ./wording

pub view Slip() {
  live waiting = desk.dummy.count_on_slip()

  <aside
    class="slip"
    id="slip"
    class.aimed-at={hand.held?.aim == :slip and hand.ad?.place != :slip}
    aria-label="Booking slip"
  >
    <header>
      <h2>"Booking slip"</h2>
      <p class="waiting">"{@waiting} to place"</p>
    </header>
    <ul>
      for id, ad in desk.dummy.ads key id {
        if ad.place == :slip {
          <li>
            <AdButton id={id} ad={ad}>
              <span class="line"><Line booking={ad.booking}/></span>
            </AdButton>
          </li>
        }
      }
    </ul>
    if desk.dummy.ads.is_empty() {
      <p class="nothing">"Nothing is booked yet."</p>
    } else if @waiting == 0 {
      <p class="nothing"><b>"All placed"</b>" The dummy is ready for the newsroom."</p>
    }
    <button
      class="place-all"
      disabled={@waiting == 0}
      on.click={
        hand.let_go()
        desk.place_slip()
      }
    >
      "Place the slip"
    </button>
    <button class="book" on.click={editing.open_new()}>
      <Icon name={icons.plus}/>"Book an ad"
    </button>
  </aside>
}

view Line(booking: Booking) {
  <Thumbnail booking={booking}/>
  <span class="entry">
    <b>{booking.advertiser}</b>
    <span>{booking.size.label()}</span>
    <span class="ink" class.in-color={booking.ink == :color}>{booking.ink.label}</span>
    if booking.sold_for != :anywhere {
      <span class="sold">"Sold for {wording.sale(booking.sold_for).phrase}"</span>
    }
  </span>
}
