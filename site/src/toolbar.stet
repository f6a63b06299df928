// The line between the masthead and the pages, which says what's happening and has the buttons.
import icons { Icon }

import ./desk
import ./hand
import ./pick
import ./run_sheet { RunSheet }
import ./wording

pub view Toolbar() {
  <div class="toolbar">
    <p id="note" role="status" class.refused={hand.is_refused}>{note()}</p>
    if pick.picked is some(held) {
      <button class="small ghost danger" on.click={desk.cancel(held.id)}>"Cancel booking"</button>
      if hand.ad?.place != :slip {
        <button class="small" on.click={pick.return_to_slip()}>"Back to the slip"</button>
      }
      <button class="small" on.click={hand.let_go()}>"Leave it"</button>
    } else {
      <DummyButtons/>
    }
  </div>
}

view DummyButtons() {
  var shows_run_sheet = false

  <button
    class="ghost icon small"
    aria-label="Undo"
    data-tip="Undo"
    disabled={not desk.can_undo}
    on.click={desk.step_back()}
  >
    <Icon name={icons.undo_2}/>
  </button>
  <button
    class="ghost icon small"
    aria-label="Redo"
    data-tip="Redo"
    disabled={not desk.can_redo}
    on.click={desk.step_forward()}
  >
    <Icon name={icons.redo_2}/>
  </button>
  <button class="small" on.click={@shows_run_sheet = true}>"Run sheet"</button>
  if @shows_run_sheet { <RunSheet on.close={@shows_run_sheet = false}/> }
}

fn note() -> Text {
  if hand.held is some(held) {
    if held.aim is some(target) { return wording.outcome(desk.dummy, held.id, target) }
    name = wording.name(desk.dummy, held.id)
    return match held.grasp {
      :dragged => "Drop {name} on a page, or on the slip."
      :picked => "Click or tap a place for {name}. Or press 1 to 8, then the arrows, then Enter."
    }
  }

  if not desk.report.is_empty() { return desk.report }
  if desk.is_unreadable {
    return "The saved dummy couldn't be read, so this is the sample week."
  }

  "Drag ads from the slip onto the pages. Pages print in pairs, so a color ad on page 2 makes page 7 color too."
}
