// The field in a page's totals for the column inches that it keeps for news.
import browser

import ./desk
import ./grid { PageNumber }
import ./keys
import ./typed_keep

pub view KeepField(page: PageNumber) {
  live keep = desk.dummy.keep(page)

  fn press(event: KeyEvent) {
    if event.key == "Escape" { typed_keep.take_back() }

    // With no typing to take back, the keys for Undo and Redo are the dummy's.
    if typed_keep.draft is none and (event.ctrl or event.meta) {
      event.stop_propagation()
      keys.press(KeyEvent { ..event, in_text_field: false })
    }
  }

  <input
    id="keep-{page}"
    aria-label="Keep for news on page {page}"
    inputmode="numeric"
    autocomplete="off"
    class.is-set={@keep > 0}
    value={
      if typed_keep.draft is some(draft) and draft.page == page { draft.text } else { "{@keep}" }
    }
    on.input={typed_keep.change(page, value)}
    on.change={typed_keep.enter()}
    on.keydown={press(event)}
    on.focus={select_all(event.handle)}
  />
  <span class="printed">"{@keep}"</span>
}

// What she types then replaces the figure.
fn select_all(event: EventHandle) {
  if browser.event_of(event)?.target?.as<HTMLInputElement>() is some(field) { field.select() }
}
