// The line between the masthead and the pages, which says what's happening and has the buttons.
import ./desk
import ./hand
import ./wording

pub view Toolbar() {
  <div class="toolbar">
    <p id="note" role="status" class.refused={hand.is_refused}>{note()}</p>
  </div>
}

fn note() -> Text {
  if hand.held is some(held) {
    if held.aim is some(target) { return wording.outcome(desk.dummy, held.id, target) }
    return "Drop {wording.name(desk.dummy, held.id)} on a page, or on the slip."
  }

  if not hand.report.is_empty() { return hand.report }
  "Drag ads from the slip onto the pages. Pages print in pairs, so a color ad on page 2 makes page 7 color too."
}
