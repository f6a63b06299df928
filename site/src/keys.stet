// The keyboard's shortcuts.
import widgets/menus
import widgets/shortcuts { Command }
import ./desk
import ./drag
import ./editing
import ./grid { PageNumber }
import ./hand
import ./pick

pub type Action =
  | undo
  | redo
  | let_go
  | to_slip
  | change_booking
  | choose_sold_for
  | to_page(PageNumber)
  | nudge(columns: Int, inches: Int)

const at_any_time: List<Command<Action>> = [
  Command { id: :undo, label: "Undo", keys: "mod+z" },
  Command { id: :redo, label: "Redo", keys: "mod+shift+z" },
]

const while_held: List<Command<Action>> = [
  Command { id: :let_go, label: "Leave it where it was", keys: "escape" },
]

const while_picked: List<Command<Action>> = [
  Command { id: :nudge(-1, 0), label: "A column left", keys: "left" },
  Command { id: :nudge(1, 0), label: "A column right", keys: "right" },
  Command { id: :nudge(0, -1), label: "An inch up", keys: "up" },
  Command { id: :nudge(0, 1), label: "An inch down", keys: "down" },
  Command { id: :to_slip, label: "Back to the slip", keys: "delete" },
  Command { id: :to_slip, label: "Back to the slip", keys: "backspace" },
  Command { id: :change_booking, label: "Change its booking", keys: "c" },
  Command { id: :choose_sold_for, label: "Change what it's sold for", keys: "s" },
]

const page_keys: List<Command<Action>> = List.filled_by(grid.page_count, i => page_key(i + 1))

fn page_key(page: PageNumber) -> Command<Action> {
  Command { id: :to_page(page), label: "To page {page}", keys: "{page}" }
}

// The help lists each command once, and describes the page keys in its own words.
pub const listed: List<Command<Action>> =
  (while_picked + while_held + at_any_time).filter(command => command.keys != "backspace")

var listener = shortcuts.Listener()

pub fn press(event: KeyEvent) {
  // The open menu has the keys, and Delete mustn't send the ad to the slip from behind it.
  if not Window.find("#sold-for[aria-expanded=true]", "id").is_empty() { return }

  // Enter is for whichever button has the focus, but a click on blank paper leaves none with it.
  if event.key == "Enter" and event.target_is_self and pick.picked is not none {
    event.prevent_default()
    return pick.put_down()
  }

  var commands = copy at_any_time
  if hand.held is not none { commands += while_held }
  if pick.picked is not none { commands += while_picked + page_keys }
  if @listener.press(event, commands) is some(chosen) { run(chosen) }
}

pub fn run(chosen: Action) {
  match chosen {
    :undo => desk.step_back()
    :redo => desk.step_forward()
    :let_go => if drag.is_under_way { drag.cancel() } else { hand.let_go() }
    :to_slip => pick.return_to_slip()
    :change_booking => editing.open_picked()
    :choose_sold_for => menus.open_menu("sold-for")
    :to_page(page) => pick.aim_at_page(page)
    :nudge(columns, inches) => pick.nudge(columns, inches)
  }
}
