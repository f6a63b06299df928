// Whether the mouse has really moved. A browser also sends its events when a menu opens over it, or
// the pages scroll under it.
import browser

// These are events and not positions, since reading one takes a page test to Chromium.
var last_move: MouseEvent? = none
var move_before: MouseEvent? = none

// This hears each move before any handler does, and also those of a drag, which go to the body.
pub fn watch() {
  document.on_pointermove(event => note_move(event), capture: true)
}

fn note_move(event: browser.PointerEvent) {
  if event.pointer_type != "touch" { @move_before = replace(edit @last_move, event) }
}

pub fn is_real_move(event: PointerEvent) -> Bool { has_moved_since(@move_before, event) }

// A leave comes before its move. Even a mouse that has lain still since the page opened gets one.
pub fn is_real_leave(event: PointerEvent) -> Bool {
  @last_move is not none and has_moved_since(@last_move, event)
}

fn has_moved_since(earlier: MouseEvent?, event: PointerEvent) -> Bool {
  not event.touch
    and on_screen(browser.event_of(event.handle)?.as<MouseEvent>()) != on_screen(earlier)
}

// Zooming changes a still mouse's place in the window, but not on the screen.
fn on_screen(event: MouseEvent?) -> (F64, F64)? { event.map(it => (it.screen_x, it.screen_y)) }
