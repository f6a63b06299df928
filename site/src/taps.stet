// Where a finger really came down. A browser gives a tap to the nearest control, and moves its
// point there too. With an ad in hand, that's not what she meant, so clicks.stet asks here first.
import browser
import ./pick

const keep_selector = ".keep :is(label, input)"

pub data Touch { x: F64, y: F64, under: Element }

pub fn Touch.is_on_pages(self) -> Bool { is_in(@under, ".sides") }
pub fn Touch.is_on_keep(self) -> Bool { is_in(@under, ".keep") }

// The latest press, if it was by a finger or a pen while an ad was picked up.
var touch: Touch? = none

pub fn watch() {
  document.on_pointerdown(event => @touch = touch_of(event), capture: true)
  document.on_mousedown(event => move_focus(event), capture: true)
}

fn touch_of(event: browser.PointerEvent) -> Touch? {
  if pick.picked is none or event.pointer_type == "mouse" { return none }
  (x, y) = (event.client_x, event.client_y)
  Touch { x, y, under: try document.element_from_point(x, y) }
}

// Like a press on blank paper, this leaves nothing with the focus, which sets a typed Keep.
fn move_focus(event: MouseEvent) {
  if intercepted(event) is none { return }
  event.prevent_default()
  if document.active_element is some(focused) { focused.blur() }
}

// Returns the touch that led to a click, just once, unless the browser is to keep that click.
pub fn take_over(event: MouseEvent) -> Touch? {
  tap = try intercepted(event)
  @touch = none
  tap
}

// The browser keeps a tap that has nothing to do with the pages, or that's really on a Keep field.
fn intercepted(event: MouseEvent) -> Touch? {
  tap = try @touch
  target = try event.target?.as<Element>()
  is_by_key = event.detail == 0
  is_off_pages = not tap.is_on_pages() and not is_in(target, ".sides")
  is_for_keep = is_in(tap.under, keep_selector) and is_in(target, keep_selector)
  if is_by_key or is_off_pages or is_for_keep { none } else { tap }
}

fn is_in(element: Element, selector: Str) -> Bool { element.closest(selector) is not none }
