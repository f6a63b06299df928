// One side of a sheet. Its two pages are drawn one above the other, with the side's charge on the
// fold between them, so the eight pages read along the top row and back along the bottom one.
import ./desk
import ./page_form { PageForm }
import ./press { Side }

pub view SheetSide(side: Side) {
  live is_color = press.is_color(desk.dummy, side)

  <section
    class="sheet-side"
    class.in-color={@is_color}
    aria-label="Pages {side.low} and {side.high}"
  >
    <PageForm number={side.low}/>
    <div class="fold" id="side-{side.low}">
      <h2>"{side.label} " <b>"{side.low} + {side.high}"</b></h2>
      <span class="plates" aria-hidden="true"><i></i><i></i><i></i><i></i></span>
      <p class="charge">
        if @is_color { "Color ${press.dollars_per_color_side}" } else { "Black only" }
      </p>
    </div>
    <PageForm number={side.high}/>
  </section>
}
