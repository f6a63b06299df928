// The dummy that's being worked on. It's saved in the browser, and each change can be undone.
import json
import router
import storage
import extra/undo

import ./booking { Booking }
import ./dummy { AdId, Dummy, Place, Refusal }
import ./gathering
import ./hand
import ./press { Side }
import ./sample
import ./wording

const storage_key = "dummy"

live saved = storage.slot(storage_key, sample.week(), on.outside_change: follow_other_tab())
var history = undo.History<Dummy>.new()

// What was stored before the first of the changes that couldn't be saved.
var last_followed: Dummy? = none

pub live dummy = @saved.value
pub live is_unreadable = @saved.is_unreadable
pub live can_undo = @history.can_undo()
pub live can_redo = @history.can_redo()

// If the save is damaged, the week that an open tab last read is the only copy.
pub live is_unsaved = @saved.has_failed or (@is_unreadable and @saved.found is not none)

// What the latest change did, in words.
pub var report = ""

task guard_unsaved_work {
  run while @is_unsaved

  await router.ask_before_leaving("Leave, and lose the changes that aren't saved?")
}

pub fn move(id: AdId, place: Place) {
  var changed = latest_with(id) else fail Refusal.not_booked
  changed.move(id, place)
  save(changed, wording.outcome(@dummy, id, place))
}

pub fn book(booking: Booking) -> AdId {
  var changed = latest()
  id = changed.book(booking)
  save(changed, "{booking.advertiser} is booked, and on the slip.")
  id
}

pub fn cancel(id: AdId) {
  var changed = latest_with(id) else return
  changed.cancel(id)
  save(changed, "{wording.name(@dummy, id)} is canceled. Undo brings it back.")
}

pub fn gather(side: Side) {
  gathered = (gathering.gather(latest(), side) catch _ { none }) else return
  save(gathered, wording.gathered(@dummy, gathered, side))
}

pub fn clear_pages() {
  var changed = latest()
  changed.clear_pages()
  save(changed, "Every ad is back on the slip.")
}

pub fn start_over(week: Dummy, summary: Str) {
  if week != latest() { save(week, summary) }
}

pub fn step_back() {
  var earlier = latest()
  if @history.undo(edit earlier) { show(earlier, "Undone.") }
}

pub fn step_forward() {
  var later = latest()
  if @history.redo(edit later) { show(later, "Redone.") }
}

// A tab that has been asleep may not have heard of another tab's changes.
pub fn latest() -> Dummy {
  @saved.read_again()
  @dummy
}

// Returns none if another tab has canceled the ad, or begun a week in which its id is another ad's.
fn latest_with(id: AdId) -> Dummy? {
  seen = copy @dummy
  now = latest()
  if now.ads.get(id)?.booking == seen.ads.get(id)?.booking { now } else { none }
}

fn save(changed: Dummy, summary: Str) {
  if changed == @dummy { return }
  @history.record(@dummy)
  show(changed, summary)
}

fn show(changed: Dummy, summary: Str) {
  stored = stored_week()
  if not @saved.has_failed { @last_followed = stored }

  // After a failed save, the slot stops following other tabs, and `set` would erase their work.
  // `change` refuses to, but it also refuses when the save has just been cleared or damaged.
  if stored is none { @saved.set(changed) } else { @saved.change(it => it = copy changed) }
  @report = if @saved.has_failed and stored is not none and stored != @last_followed {
    "Another tab has changed the dummy. Note your changes here, and then reload."
  } else {
    summary
  }

  hand.let_go()
}

fn stored_week() -> Dummy? { json.try_decode<Dummy>(try Storage.get(:local, storage_key)) }

// Undo would now erase the other tab's work.
fn follow_other_tab() {
  @history.clear()
  @report = "The dummy was changed in another tab."
  hand.let_go()
}
