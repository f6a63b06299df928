// Whether the mouse has really moved. A browser also sends its events when a menu opens over it, or
// the pages scroll under it.
import browser

// This is the event and not its position, since reading that takes a page test to Chromium.
var last_move: MouseEvent? = none

// The whole desk calls this, after the handlers inside it have asked about the same move.
pub fn note_move(event: PointerEvent) {
  if not event.touch { @last_move = mouse_event(event) }
}

pub fn has_moved(event: PointerEvent) -> Bool {
  not event.touch and on_screen(mouse_event(event)) != on_screen(@last_move)
}

// Even a mouse that has lain still since the page opened may be said to have left something.
pub fn has_moved_away(event: PointerEvent) -> Bool { @last_move is not none and has_moved(event) }

fn mouse_event(event: PointerEvent) -> MouseEvent? {
  browser.event_of(event.handle)?.as<MouseEvent>()
}

// Zooming changes a still mouse's place in the window, but not on the screen.
fn on_screen(event: MouseEvent?) -> (F64, F64)? { event.map(it => (it.screen_x, it.screen_y)) }
