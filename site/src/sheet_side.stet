// One side of a sheet. Its two pages are drawn one above the other, with the side's charge on the
// fold between them, so the eight pages read along the top row and back along the bottom one.
import ./desk
import ./gathering
import ./hand
import ./page_form { PageForm }
import ./press { Side }

pub view SheetSide(side: Side) {
  live is_color = press.is_color(desk.dummy, side)
  live can_gather = (gathering.gather(desk.dummy, side) catch _ { none }) is not none
  live is_ruled_out = hand.rules_out(side.low) and hand.rules_out(side.high)

  <section
    class="sheet-side"
    class.in-color={@is_color}
    aria-label="Pages {side.low} and {side.high}"
  >
    <PageForm number={side.low}/>
    <div class="fold" id="side-{side.low}" tabindex="-1">
      <h2>"Sheet side " <b>"{side.low} + {side.high}"</b></h2>
      <span class="plates" aria-hidden="true"><i></i><i></i><i></i><i></i></span>
      <p class="charge">
        if @is_color { "Color ${press.dollars_per_color_side}" } else { "Black only" }
      </p>
      if hand.held is some(held) and hand.ad?.booking.ink == :color and not @is_ruled_out {
        <Quote extra={press.extra_charge(desk.dummy, held.id, side)}/>
      } else if @can_gather and hand.held is none {
        <GatherButton side={side}/>
      }
    </div>
    <PageForm number={side.high}/>
  </section>
}

// What it would cost to put the held color ad on this side.
view Quote(extra: Int) {
  <p class="quote" class.costs={extra > 0}>
    if extra > 0 { "Adds ${extra}" } else if extra < 0 { "Saves ${-extra}" } else { "No extra" }
  </p>
}

view GatherButton(side: Side) {
  <button
    class="gather"
    data-tip="Move the color ads on pages {side.low} and {side.high} to sides that you're already paying for"
    on.click={desk.gather(side)}
  >
    "Gather −${press.dollars_per_color_side}"
  </button>
}
