// The line between the masthead and the pages, which says what's happening and has the buttons.
import icons { Icon }
import widgets/dialog
import widgets/menus

import ./booking { sold_for_choices }
import ./desk
import ./editing
import ./hand
import ./help { Help }
import ./pick
import ./run_sheet { RunSheet }
import ./wording

pub view Toolbar() {
  <div class="toolbar" id="toolbar" class.picked={pick.picked is not none}>
    <p id="note" role="status" class.refused={hand.is_refused}>{note()}</p>
    if pick.picked is some(held) {
      <button class="small ghost danger" on.click={desk.cancel(held.id)}>"Cancel booking"</button>
      <button class="small" on.click={editing.open_picked()}>"Change booking"</button>
      <SoldForMenu/>
      if hand.ad?.place != :slip {
        <button class="small" on.click={pick.return_to_slip()}>"Back to the slip"</button>
      }
      <button class="small" on.click={hand.let_go()}>"Leave it"</button>
    } else {
      <DummyButtons/>
    }
  </div>
}

// A select would make a change at each arrow key, and could take the ad off its page on the way.
view SoldForMenu() {
  <menus.Menu id="sold-for" class="small">
    view label() { "Sold for" }
    for index, choice in sold_for_choices key index {
      <menus.RadioItem
        checked={hand.ad?.booking.sold_for == choice}
        on.click={pick.sell_for(choice)}
      >
        {wording.sale(choice).choice}
      </menus.RadioItem>
    }
  </menus.Menu>
}

view DummyButtons() {
  var shows_run_sheet = false
  var shows_help = false

  <IconButton
    label="Undo"
    icon={icons.undo_2}
    disabled={not desk.can_undo}
    on.click={desk.step_back()}
  />
  <IconButton
    label="Redo"
    icon={icons.redo_2}
    disabled={not desk.can_redo}
    on.click={desk.step_forward()}
  />
  <IconButton label="Print the dummy" icon={icons.printer} on.click={Window.print()}/>
  <IconButton label="How it works" icon={icons.circle_help} on.click={@shows_help = true}/>
  <button class="small" on.click={@shows_run_sheet = true}>"Run sheet"</button>
  <StartOverMenu/>
  if @shows_run_sheet { <RunSheet on.close={@shows_run_sheet = false}/> }
  if @shows_help { <Help on.close={@shows_help = false}/> }
}

view IconButton(label: Literal, icon: icons.Drawing, ...button) {
  <button class="ghost icon small" aria-label={label} data-tip={label} ...>
    <Icon name={icon}/>
  </button>
}

view StartOverMenu() {
  <menus.Menu class="small">
    view label() { "Start over" }
    <menus.MenuItem on.click={desk.clear_pages()}>"Put every ad back on the slip"</menus.MenuItem>
    <menus.MenuItem on.click={replace_week(:blank)}>"Begin a week with no bookings"</menus.MenuItem>
    <menus.MenuItem on.click={replace_week(:sample)}>"Bring back the sample week"</menus.MenuItem>
  </menus.Menu>
}

action replace_week(week: desk.NewWeek) {
  skip if running

  desk.catch_up()
  is_agreed = desk.dummy.ads.is_empty()
    or await dialog.confirm(
      "Replace this week's bookings?",
      detail: "Undo can bring them back, but only until you leave this page.",
      accept: "Replace it",
      decline: "Keep this week",
      is_destructive: true,
    )
  if is_agreed { desk.start_over(week) }
}

fn note() -> Text {
  if hand.held is some(held) {
    if held.aim is some(target) { return wording.outcome(desk.dummy, held.id, target) }
    return match held.grasp {
      :dragged => wording.how_to_drop(desk.dummy, held.id)
      :picked => wording.how_to_put_down(desk.dummy, held.id)
    }
  }

  // Once the storage's own warning has been dismissed, it doesn't come back.
  if desk.is_unsaved { return wording.not_saved(desk.report) }
  if desk.is_recovered { return wording.recovered }
  if not desk.report.is_empty() { return desk.report }
  if desk.is_unreadable { return wording.unreadable }
  wording.welcome
}
