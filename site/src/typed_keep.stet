// A figure that she has typed in a page's Keep field, until it's entered or taken back.
import browser
import widgets/toasts

import ./desk
import ./grid { PageNumber }
import ./wording

pub data Draft { page: PageNumber, text: Text }

// Only the field with the focus can have one.
pub var draft: Draft? = none

pub fn change(page: PageNumber, text: Str) {
  @draft = if text == "{desk.dummy.keep(page)}" { none } else { Draft { page, text } }
}

pub fn take_back() { @draft = none }

pub fn enter() {
  typed = @draft.take() else return
  inches = typed.text.trim().to_int() else return refuse(typed.page)
  desk.set_keep(typed.page, inches) catch _ { refuse(typed.page) }
}

// The browser leaves the focus in the field when a finger rests on an ad, or a drag ends.
pub fn leave() {
  enter()
  if document.query_selector(".keep input:focus") is some(field) { field.blur() }
}

fn refuse(page: PageNumber) { toasts.show(wording.keep_refused(desk.dummy, page)) }
