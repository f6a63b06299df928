// Keeping the week in the browser, where other tabs, an older version of the page and a crash can
// all reach it.
import json
import router
import storage

import ./dummy { Dummy }
import ./sample

const storage_key = "dummy"

// What this tab has read from a save. `is_found` stays true if the save is damaged afterward.
data Reading { week: Dummy, is_found: Bool, is_unreadable: Bool }

fn reading_of(slot: storage.slot<Dummy>) -> Reading {
  Reading { week: slot.value, is_found: slot.found is not none, is_unreadable: slot.is_unreadable }
}

// `on.outside_change` tells of a week that has come in from another tab, or back from a crash.
// `on.stray_save` tells of one that an older version has saved too late to be taken in.
pub helper saved_week(on.outside_change, on.stray_save) {
  // Unlike `:local`, this area outlasts a crash.
  live newer =
    storage.slot(storage_key, sample.week(), area: :unsent, on.outside_change: on.outside_change())

  // Older versions of the page saved the week here. It stands in until her first change.
  live older = storage.slot(storage_key, sample.week(), on.outside_change: follow_older())
  live shows_older = @newer.found is none and not @newer.is_unreadable
  live shown = if @shows_older { reading_of(@older) } else { reading_of(@newer) }

  pub live week = @shown.week
  pub live is_unreadable = @shown.is_unreadable

  // If the save is damaged, the week that an open tab last read is the only copy.
  pub live is_unsaved = @newer.has_failed or (@shown.is_unreadable and @shown.is_found)

  // What was stored before the first of the changes that couldn't be saved.
  var last_followed: Dummy? = none

  // The latest write was held back, since it would have erased another tab's work.
  pub var is_overtaken = false

  // Neither this tab nor another has done anything yet, so an outside change can only be what a
  // crash took. The slot reports both kinds alike.
  pub var is_just_opened = true

  task listen_for_other_tabs {
    await Window.wait_for(["storage"])
    @is_just_opened = false
  }

  task guard_unsaved_work {
    run while @is_unsaved

    await router.ask_before_leaving("Leave, and lose the changes that aren't saved?")
  }

  // This comes before anything that she does, since a tab that has been asleep may not have heard
  // of another tab's changes.
  pub fn catch_up() {
    @is_just_opened = false
    @newer.read_again()
    @older.read_again()
  }

  // `week` becomes the changed one even if that can't be saved.
  pub fn write(changed: Dummy) {
    stored = if take_over_save() is some(text) { json.try_decode<Dummy>(text) } else { none }
    if not @newer.has_failed { @last_followed = stored }

    // After a failed save, the slot stops following other tabs, and `set` would erase their work.
    // `change` refuses to, but it also refuses when the save has just been moved, cleared or
    // damaged.
    is_behind = stored is not none and stored != @last_followed
    if is_behind { @newer.change(it => it = copy changed) } else { @newer.set(changed) }
    @is_overtaken = is_behind and @newer.has_failed
  }

  fn follow_older() {
    if @shows_older { on.outside_change() } else if @older.found is not none { on.stray_save() }
  }
}

// Moves an older version's save to the newer area, if that's empty and has room, and returns the
// save's text. The text moves as it is, so one that can't be read is set aside like any other.
fn take_over_save() -> Text? {
  if Storage.get(:unsent, storage_key) is some(text) { return text }
  older_text = try Storage.get(:local, storage_key)
  if Storage.set(:unsent, storage_key, older_text) { _ = Storage.set(:local, storage_key, none) }
  older_text
}
