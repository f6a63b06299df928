// The field in a page's totals for the column inches that it keeps for news.
import browser
import widgets/toasts

import ./desk
import ./grid { PageNumber }
import ./keys
import ./wording

// What she has typed and not yet entered. Only the field with the focus can have any.
data Draft { page: PageNumber, text: Text }

var draft: Draft? = none

// The browser leaves the focus in the field when a finger rests on an ad, or a drag ends.
pub fn leave() {
  enter()
  if document.query_selector(".keep input:focus") is some(field) { field.blur() }
}

fn enter() {
  typed = @draft.take() else return
  inches = typed.text.trim().to_int() else return refuse(typed.page)
  desk.set_keep(typed.page, inches) catch _ { refuse(typed.page) }
}

fn refuse(page: PageNumber) { toasts.show(wording.keep_refused(desk.dummy, page)) }

pub view KeepField(page: PageNumber) {
  live keep = desk.dummy.keep(page)

  fn press(event: KeyEvent) {
    if event.key == "Escape" { @draft = none }

    // With no typing to take back, the keys for Undo and Redo are the dummy's.
    if @draft is none and (event.ctrl or event.meta) {
      event.stop_propagation()
      keys.press(KeyEvent { ..event, in_text_field: false })
    }
  }

  <input
    id="keep-{page}"
    aria-label="Keep for news on page {page}"
    inputmode="numeric"
    autocomplete="off"
    class.is-set={@keep > 0}
    value={if @draft is some(draft) and draft.page == page { draft.text } else { "{@keep}" }}
    on.input={@draft = if value == "{@keep}" { none } else { Draft { page, text: value } }}
    on.change={enter()}
    on.keydown={press(event)}
    on.focus={select_all(event.handle)}
  />
  <span class="printed">"{@keep}"</span>
}

// What she types then replaces the figure.
fn select_all(event: EventHandle) {
  if browser.event_of(event)?.target?.as<HTMLInputElement>() is some(field) { field.select() }
}
