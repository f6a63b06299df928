// The dummy that's being worked on. It's saved in the browser, and each change can be undone.
import json
import router
import storage
import extra/undo

import ./booking { Booking, SoldFor }
import ./dummy { AdId, Dummy, Place, Refusal }
import ./gathering
import ./grid { PageNumber }
import ./hand
import ./placing
import ./press { Side }
import ./sample
import ./wording

const storage_key = "dummy"

// Unlike `:local`, this area outlasts a crash.
live saved =
  storage.slot(storage_key, sample.week(), area: :unsent, on.outside_change: follow_save())

// Older versions of the page saved the week here. It stands in until her first change.
live older = storage.slot(storage_key, sample.week(), on.outside_change: follow_older_save())
live shows_older = @saved.found is none and not @saved.is_unreadable

var history = undo.History<Dummy>.new()

// What was stored before the first of the changes that couldn't be saved.
var last_followed: Dummy? = none

live found = if @shows_older { @older.found } else { @saved.found }

pub live dummy = if @shows_older { @older.value } else { @saved.value }
pub live is_unreadable = if @shows_older { @older.is_unreadable } else { @saved.is_unreadable }
pub live can_undo = @history.can_undo()
pub live can_redo = @history.can_redo()

// If the save is damaged, the week that an open tab last read is the only copy.
pub live is_unsaved = @saved.has_failed or (@is_unreadable and @found is not none)

// What the latest change did, in words.
pub var report = ""

// What a crash took comes back just after the page opens, before this tab or another has done
// anything. The slot reports that as it does another tab's change.
var is_untouched = true
pub live is_recovered = @is_untouched and not @report.is_empty()

task guard_unsaved_work {
  run while @is_unsaved

  await router.ask_before_leaving("Leave, and lose the changes that aren't saved?")
}

task listen_for_other_tabs {
  await Window.wait_for(["storage"])
  @is_untouched = false
}

pub fn move(id: AdId, place: Place) {
  var changed = latest_with(id) else fail Refusal.not_booked
  changed.move(id, place)
  save(changed, wording.outcome(@dummy, id, place))
}

pub fn book(booking: Booking) -> AdId {
  var changed = latest()
  id = changed.book(booking)
  save(changed, wording.booked(booking))
  id
}

pub fn cancel(id: AdId) {
  var changed = latest_with(id) else return
  changed.cancel(id)
  save(changed, wording.canceled(@dummy, id))
}

pub fn sell_for(id: AdId, sold_for: SoldFor) {
  var changed = latest_with(id) else return
  changed.sell_for(id, sold_for)
  save(changed, wording.resold(@dummy, changed, id, sold_for))
}

// Returns false if the ad's booking is no longer `was`, so that another tab's work isn't erased.
pub fn rebook(id: AdId, was: Booking, booking: Booking) -> Bool {
  var changed = latest()
  if changed.ads.get(id)?.booking != was { return false }
  refusal = changed.rebook(id, booking)
  save(changed, wording.rebooked(@dummy, changed, id, refusal))
  true
}

pub fn set_keep(page: PageNumber, inches: Int) {
  var changed = latest()
  changed.set_keep(page, inches)
  save(changed, wording.kept(page, inches))
}

pub fn gather(side: Side) {
  gathered = (gathering.gather(latest(), side) catch _ { none }) else return
  save(gathered, wording.gathered(@dummy, gathered))
}

// She's told even if nothing would fit.
pub fn place_slip() {
  placed = placing.place_slip(latest())
  summary = wording.slip_placed(@dummy, placed)
  if placed == @dummy { @report = summary } else { save(placed, summary) }
}

pub fn clear_pages() {
  var changed = latest()
  changed.clear_pages()
  save(changed, wording.pages_cleared)
}

pub type NewWeek = blank | sample

pub fn start_over(week: NewWeek) {
  now = latest()
  match week {
    :blank => save(now.without_bookings(), wording.blank_week)
    :sample => save(sample.week(), wording.sample_week)
  }
}

pub fn step_back() {
  var earlier = latest()
  if @history.undo(edit earlier) { show(earlier, wording.undone) }
}

pub fn step_forward() {
  var later = latest()
  if @history.redo(edit later) { show(later, wording.redone) }
}

// A tab that has been asleep may not have heard of another tab's changes.
pub fn latest() -> Dummy {
  @is_untouched = false
  @saved.read_again()
  @older.read_again()
  @dummy
}

// Returns none if another tab has canceled the ad, changed its booking, or begun a week in which
// its id is another ad's.
fn latest_with(id: AdId) -> Dummy? {
  seen = copy @dummy
  now = latest()
  if now.ads.get(id)?.booking == seen.ads.get(id)?.booking { now } else { none }
}

fn save(changed: Dummy, summary: Str) {
  if changed == @dummy { return }
  @history.record(@dummy)
  show(changed, summary)
}

fn show(changed: Dummy, summary: Str) {
  move_older_save()
  stored = stored_week()
  if not @saved.has_failed { @last_followed = stored }

  // After a failed save, the slot stops following other tabs, and `set` would erase their work.
  // `change` refuses to, but it also refuses when the save has just been moved, cleared or damaged.
  is_behind = stored is not none and stored != @last_followed
  if is_behind { @saved.change(it => it = copy changed) } else { @saved.set(changed) }
  @report = if @saved.has_failed and is_behind { wording.overtaken } else { summary }

  hand.let_go()
}

// The text moves as it is, so one that can't be read is set aside like any other.
fn move_older_save() {
  if Storage.get(:unsent, storage_key) is not none { return }
  text = Storage.get(:local, storage_key) else return
  if Storage.set(:unsent, storage_key, text) { _ = Storage.set(:local, storage_key, none) }
}

fn stored_week() -> Dummy? {
  json.try_decode<Dummy>(
    Storage.get(:unsent, storage_key) else try Storage.get(:local, storage_key)
  )
}

// Undo would now erase the work that has come in.
fn follow_save() {
  @history.clear()
  @report = wording.changed_elsewhere
  hand.let_go()
}

fn follow_older_save() {
  if @shows_older {
    follow_save()
  } else if @older.found is not none {
    @report = wording.changed_in_older_version
  }
}
