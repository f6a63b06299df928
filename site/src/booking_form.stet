// The form for a new booking, with a sketch of the ad beside it.
import router
import widgets/dialog

import ./artwork { Artwork }
import ./booking { Booking, Ink, Trade, sold_for_choices }
import ./desk
import ./grid { AdSize, Columns, Inches, page_columns, page_inches }
import ./wording

pub view BookingForm(on.close) {
  var advertiser = ""
  var slogan = ""
  var trade = Trade.shop
  var columns: Columns = 2
  var inches: Inches = 4
  var ink = Ink.black
  var sold_for_index = 0

  live draft = Booking {
    advertiser: @advertiser.trim(),
    slogan: @slogan.trim(),
    trade: @trade,
    size: AdSize { columns: @columns, inches: @inches },
    ink: @ink,
    sold_for: sold_for_choices[@sold_for_index],
  }

  task guard_typing {
    run while not @advertiser.is_blank() or not @slogan.is_blank()

    await router.ask_before_leaving("Leave without booking this ad?")
  }

  fn submit() {
    id = desk.book(@draft)
    Window.scroll_into_view("ad-{id}")
    on.close()
  }

  // This kind of dialog ignores a stray click outside it, which would lose what's been typed.
  <dialog.AlertDialog aria-label="Book an ad" class="booking-form" on.close={on.close()}>
    <form on.submit={submit()}>
      <h2>"Book an ad"</h2>
      <div class="fields">
        <label class="long">
          "Advertiser" <input maxlength="40" autocomplete="off" value={edit @advertiser}/>
        </label>
        <label class="long">
          "Slogan (optional)" <input maxlength="40" autocomplete="off" value={edit @slogan}/>
        </label>
        <label>
          "Columns wide"
          <select value={edit @columns}>
            for count in 1..=page_columns { <option value="{count}">"{count}"</option> }
          </select>
        </label>
        <label>
          "Inches deep"
          <select value={edit @inches}>
            for count in 1..=page_inches { <option value="{count}">"{count}"</option> }
          </select>
        </label>
        <label>
          "Ink"
          <select value={edit @ink}>
            for each in Ink.all { <option value={each.name}>{each.label}</option> }
          </select>
        </label>
        <label>
          "Trade"
          <select value={edit @trade}>
            for each in Trade.all { <option value={each.name}>{each.label}</option> }
          </select>
        </label>
        <label class="long">
          "Sold for"
          <select value={edit @sold_for_index}>
            for index, each in sold_for_choices key index {
              <option value="{index}">{wording.choice(each)}</option>
            }
          </select>
        </label>
      </div>
      <Sketch booking={@draft}/>
      <footer>
        <button type="button" on.click={on.close()}>"Close"</button>
        <button class="primary" disabled={@advertiser.is_blank()}>"Add to the slip"</button>
      </footer>
    </form>
  </dialog.AlertDialog>
}

view Sketch(booking: Booking) {
  size = booking.size

  <figure>
    <div class="blank-page">
      <div style.width="{size.columns * 2}em" style.height="{size.inches}em">
        <Artwork booking={booking} shows_size={false}/>
      </div>
    </div>
    <figcaption>"{size.area()} of a page's {grid.page_area} col. in."</figcaption>
  </figure>
}
