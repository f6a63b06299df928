// The form for a new booking or a change to one, with a sketch of the ad beside it.
import router
import unicode
import widgets/dialog

import ./artwork { Artwork }
import ./booking { Booking, Ink, Trade, sold_for_choices }
import ./desk
import ./editing { Original }
import ./grid { AdSize, Columns, Inches, page_columns, page_inches }
import ./wording

// The limit for a name, and for a slogan.
const max_characters = 40

const blank = Booking { advertiser: "", size: AdSize { columns: 2, inches: 4 }, ink: :black }

pub view BookingForm(original: Original?, on.close) {
  live start = original?.booking else blank
  var advertiser = @start.advertiser
  var slogan = @start.slogan
  var trade = @start.trade
  var columns: Columns = @start.size.columns
  var inches: Inches = @start.size.inches
  var ink = @start.ink
  var sold_for_index: Int = sold_for_choices.find(@start.sold_for) else panic("each is a choice")

  live is_new = original is none
  live is_stale = original is some(was) and desk.dummy.ads.get(was.id)?.booking != was.booking
  live can_save =
    not (@advertiser.is_blank() or is_too_long(@advertiser) or is_too_long(@slogan) or @is_stale)
  live title = if @is_new { "Book an ad" } else { "Change a booking" }
  live draft = Booking {
    advertiser: @advertiser.trim(),
    slogan: @slogan.trim(),
    trade: @trade,
    size: AdSize { columns: @columns, inches: @inches },
    ink: @ink,
    sold_for: sold_for_choices[@sold_for_index],
  }

  task guard_typing {
    run while @is_new and (not @advertiser.is_blank() or not @slogan.is_blank())

    await router.ask_before_leaving("Leave without booking this ad?")
  }

  task guard_changes {
    run while not @is_new and @draft != @start

    await router.ask_before_leaving("Leave without saving these changes?")
  }

  fn submit() {
    if original is some(was) {
      if not desk.rebook(was.id, was.booking, @draft) { return }
    } else {
      id = desk.book(@draft)
      Window.scroll_into_view("ad-{id}")
    }

    on.close()
  }

  // This kind of dialog ignores a stray click outside it, which would lose what's been typed.
  <dialog.AlertDialog aria-label={@title} class="booking-form" on.close={on.close()}>
    <form on.submit={submit()}>
      <h2>{@title}</h2>
      <div class="fields">
        <WordsField label="Advertiser" kind="name" text={edit @advertiser}/>
        <WordsField label="Slogan (optional)" kind="slogan" text={edit @slogan}/>
        <label>
          "Columns wide"
          <select value={edit @columns}>
            for count in 1..=page_columns { <option value="{count}">"{count}"</option> }
          </select>
        </label>
        <label>
          "Inches deep"
          <select value={edit @inches}>
            for count in 1..=page_inches { <option value="{count}">"{count}"</option> }
          </select>
        </label>
        <label>
          "Ink"
          <select value={edit @ink}>
            for each in Ink.all { <option value={each.name}>{each.label}</option> }
          </select>
        </label>
        <label>
          "Trade"
          <select value={edit @trade}>
            for each in Trade.all { <option value={each.name}>{each.label}</option> }
          </select>
        </label>
        <label class="long">
          "Sold for"
          <select value={edit @sold_for_index}>
            for index, each in sold_for_choices key index {
              <option value="{index}">{wording.sale(each).choice}</option>
            }
          </select>
        </label>
      </div>
      <Sketch booking={@draft}/>
      if original is some(was) {
        <p class="warning" role="status">
          if @is_stale {
            {wording.stale_booking}
          } else {
            {wording.warning(desk.dummy, was.id, @draft)}
          }
        </p>
      }
      <footer>
        <button type="button" on.click={on.close()}>"Close"</button>
        <button class="primary" disabled={not @can_save}>
          if @is_new { "Add to the slip" } else { "Save changes" }
        </button>
      </footer>
    </form>
  </dialog.AlertDialog>
}

// A letter with its accent counts once, and so does an emoji. Spaces at the ends aren't saved.
fn length(text: Str) -> Int { unicode.grapheme_count(text.trim()) }

fn is_too_long(text: Str) -> Bool { length(text) > max_characters }

// This has no `maxlength`, with which the browser would cut her words and say nothing.
view WordsField(label: Str, kind: Literal, edit text: Text) {
  live is_over = is_too_long(@text)

  <label class="long">
    {label}
    <input
      autocomplete="off"
      aria-invalid={@is_over}
      aria-describedby={if @is_over { "long-{kind}" } else { none }}
      value={edit @text}
    />
  </label>
  if @is_over {
    <p class="warning" id="long-{kind}" role="alert">
      {wording.too_long(kind, max_characters, length(@text))}
    </p>
  }
}

view Sketch(booking: Booking) {
  size = booking.size

  <figure>
    <div class="blank-page">
      <div style.width="{size.columns * 2}em" style.height="{size.inches}em">
        <Artwork booking={booking} shows_size={false}/>
      </div>
    </div>
    <figcaption>"{size.area()} of a page's {grid.page_area} col. in."</figcaption>
  </figure>
}
