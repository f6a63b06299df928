// The field in a page's totals for the column inches that it keeps for news.
import browser
import widgets/toasts

import ./desk
import ./grid { PageNumber }
import ./keys
import ./wording

pub view KeepField(page: PageNumber) {
  // What she has typed and not yet entered.
  var draft: Text? = none
  live keep = desk.dummy.keep(page)

  fn enter(text: Str) {
    @draft = none
    inches = text.trim().to_int() else return refuse()
    desk.set_keep(page, inches) catch _ { refuse() }
  }

  fn refuse() { toasts.show(wording.keep_refused(desk.dummy, page)) }

  fn press(event: KeyEvent) {
    if event.key == "Escape" { @draft = none }

    // With no typing to take back, the keys for Undo and Redo are the dummy's.
    if @draft is none and (event.ctrl or event.meta) {
      event.stop_propagation()
      keys.press(KeyEvent { ..event, in_text_field: false })
    }
  }

  <input
    id="keep-{page}"
    aria-label="Keep for news on page {page}"
    inputmode="numeric"
    autocomplete="off"
    class.is-set={@keep > 0}
    value={@draft else "{@keep}"}
    on.input={@draft = if value == "{@keep}" { none } else { value }}
    on.change={enter(value)}
    on.keydown={press(event)}
    on.focus={select_all(event.handle)}
  />
  <span class="printed">"{@keep}"</span>
}

// What she types then replaces the figure.
fn select_all(event: EventHandle) {
  if browser.event_of(event)?.target?.as<HTMLInputElement>() is some(field) { field.select() }
}
