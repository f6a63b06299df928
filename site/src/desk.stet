// The dummy that's being worked on, and her changes to it. Each is saved, and can be undone.
import extra/undo

import ./booking { Booking, SoldFor }
import ./dummy { AdId, Dummy, Place, Refusal }
import ./gathering
import ./grid { PageNumber }
import ./placing
import ./press { Side }
import ./sample
import ./saving
import ./wording

live saved = saving.saved_week(
  on.outside_change: follow_outside_change(),
  on.stray_save: @report = wording.changed_in_older_version,
)

var history = undo.History<Dummy>.new()

// What the latest change did, in words.
pub var report = ""

// This goes up each time that the dummy is replaced, here or by another tab.
pub var revision = 0

pub live dummy = @saved.week
pub live can_undo = @history.can_undo()
pub live can_redo = @history.can_redo()
pub live is_unreadable = @saved.is_unreadable
pub live is_unsaved = @saved.is_unsaved
pub live is_recovered = @saved.is_just_opened and not @report.is_empty()

pub fn move(id: AdId, place: Place) {
  if not catch_up_on(id) { fail Refusal.not_booked }
  var changed = copy @dummy
  changed.move(id, place)
  make_step(changed, wording.outcome(@dummy, id, place))
}

pub fn book(booking: Booking) -> AdId {
  catch_up()
  var changed = copy @dummy
  id = changed.book(booking)
  make_step(changed, wording.booked(booking))
  id
}

pub fn cancel(id: AdId) {
  if not catch_up_on(id) { return }
  var changed = copy @dummy
  changed.cancel(id)
  make_step(changed, wording.canceled(@dummy, id))
}

pub fn sell_for(id: AdId, sold_for: SoldFor) {
  if not catch_up_on(id) { return }
  var changed = copy @dummy
  changed.sell_for(id, sold_for)
  make_step(changed, wording.resold(@dummy, changed, id, sold_for))
}

// Returns false if the ad's booking is no longer `was`, so that another tab's work isn't erased.
pub fn rebook(id: AdId, was: Booking, booking: Booking) -> Bool {
  catch_up()
  var changed = copy @dummy
  if changed.ads.get(id)?.booking != was { return false }
  refusal = changed.rebook(id, booking)
  make_step(changed, wording.rebooked(@dummy, changed, id, refusal))
  true
}

pub fn set_keep(page: PageNumber, inches: Int) {
  catch_up()
  var changed = copy @dummy
  changed.set_keep(page, inches)
  make_step(changed, wording.kept(page, inches))
}

pub fn gather(side: Side) {
  catch_up()
  gathered = (gathering.gather(@dummy, side) catch _ { none }) else return
  make_step(gathered, wording.gathered(@dummy, gathered))
}

// She's told even if nothing would fit.
pub fn place_slip() {
  catch_up()
  placed = placing.place_slip(@dummy)
  summary = wording.slip_placed(@dummy, placed)
  if placed == @dummy { @report = summary } else { make_step(placed, summary) }
}

pub fn clear_pages() {
  catch_up()
  var changed = copy @dummy
  changed.clear_pages()
  make_step(changed, wording.pages_cleared)
}

pub type NewWeek = blank | sample

pub fn start_over(week: NewWeek) {
  catch_up()
  match week {
    :blank => make_step(@dummy.without_bookings(), wording.blank_week)
    :sample => make_step(sample.week(), wording.sample_week)
  }
}

pub fn step_back() {
  catch_up()
  var earlier = copy @dummy
  if @history.undo(edit earlier) { replace_dummy(earlier, wording.undone) }
}

pub fn step_forward() {
  catch_up()
  var later = copy @dummy
  if @history.redo(edit later) { replace_dummy(later, wording.redone) }
}

// Takes in whatever another tab has saved. Each of her changes begins with this.
pub fn catch_up() { @saved.catch_up() }

// Returns false if another tab has canceled the ad, changed its booking, or begun a week in which
// its id is another ad's.
fn catch_up_on(id: AdId) -> Bool {
  seen = copy @dummy.ads.get(id)?.booking
  catch_up()
  @dummy.ads.get(id)?.booking == seen
}

// A change that leaves the dummy as it was isn't a step of Undo.
fn make_step(changed: Dummy, summary: Str) {
  if changed == @dummy { return }
  @history.record(@dummy)
  replace_dummy(changed, summary)
}

fn replace_dummy(changed: Dummy, summary: Str) {
  @saved.write(changed)
  @report = if @saved.is_overtaken { wording.overtaken } else { summary }
  @revision += 1
}

// Undo would now erase the work that has come in.
fn follow_outside_change() {
  @history.clear()
  @report = wording.changed_elsewhere
  @revision += 1
}
