// Two tabs are used in turn, while their storage fills up and is freed, and the save is damaged.
import json
import test_tabs { BrowserTab, TabStorageArea, css, open_tab }
import ./dummy { Dummy }
import ./helpers { add }
import ./page_helpers { ad, book_by_name, place, status, wait_for_storage_events }
import ./sample
import ./tab_helpers { open_with, open_with_older }

with test_tabs

type Which = first | second
type Deed = book | move | undo | reload | damage
data Step { which: Which, deed: Deed, is_full: Bool }

fn shown(tab: BrowserTab) -> List<Text> { tab.texts(css(".ad b")).sorted() }

// The save is where the older version left it, until she changes it.
fn area_of_save(tab: BrowserTab) -> TabStorageArea {
  if tab.stored(:unsent, "dummy") is none { :local } else { :unsent }
}

// This is none while the save can't be read.
fn saved(tab: BrowserTab) -> List<Text>? {
  names(try json.try_decode<Dummy>(try tab.stored(area_of_save(tab), "dummy")))
}

fn names(week: Dummy) -> List<Text> { week.ads.map((_, ad) => ad.booking.advertiser).sorted() }

fn is_called_sample(tab: BrowserTab) -> Bool { status(tab).ends_with("this is the sample week.") }

fn is_warned(tab: BrowserTab) -> Bool { status(tab).starts_with("Not saved") }

test "no booking is lost without her say" (steps: [Step; 8], is_older: Bool) {
  set_time_limit(480s)
  var week = Dummy()
  _ = week.book(sample.week().ads.values()[0].booking)
  tabs = [
    if is_older { open_with_older(json.encode(week)) } else { open_with(week) },
    open_tab("/"),
  ]
  var undone = List<Text>()
  for number, step in steps {
    tab = tabs[Int(step.which)]
    (before, was_warned) = (saved(tab) else [], is_warned(tab))
    tab.set_storage_full(step.is_full)
    match step.deed {
      :book => book_by_name(tab, "{step.which.name} {number}")
      :move => place(tab, "Millers", number + 1)
      :undo => {
        own = shown(tab).filter(name => name.starts_with(step.which.name))
        tab.press("ctrl+z")
        undone += own.filter(name => not shown(tab).has(name))
      }
      :reload => {
        // She's asked first just when the tab has something to lose.
        questions = tab.browser_messages().size
        tab.reload()
        expect (tab.browser_messages().size > questions) == was_warned
      }
      :damage => {
        tab.set_storage_full(false)
        tab.store(area_of_save(tab), "dummy", "[{number}")
      }
    }

    wait_for_storage_events()

    // A saved booking goes only once it's been undone in the tab that made it.
    gone = before.filter(name => not (saved(tab) else []).has(name))
    expect step.deed == :damage or gone.all(name => undone.has(name))

    // Each tab shows what's saved, or says that it doesn't, and it only says so for a reason.
    for each in tabs {
      if is_called_sample(each) {
        expect shown(each) == names(sample.week()) and saved(tab) is none
      } else {
        expect shown(each) == saved(tab) or is_warned(each)
      }
    }

    expect step.is_full or step.deed == :damage or was_warned or not is_warned(tab)

    // With room, and no saved week to protect, a booking is always saved.
    if step.deed == :book and not step.is_full and before.is_empty() {
      expect shown(tab) == saved(tab)
    }
  }
}

// The buttons that change the dummy, each after those that lead to it.
const errands: List<List<Text>> = [
  ["Undo"],
  ["Redo"],
  [css("#side-4 .gather")],
  [ad("Millers"), "Back to the slip"],
  [ad("Millers"), "Cancel booking"],
  [ad("Millers"), "Change booking", "Inches deep", "Save changes"],
  [ad("Millers"), "Sold for", "Page 2, Town"],
  ["Place the slip"],
  ["Start over", "Put every ad back on the slip"],
  ["Start over", "Begin a week with no bookings"],
  ["Start over", "Bring back the sample week"],
]

fn operate(tab: BrowserTab, control: Str) {
  if control == "Inches deep" { tab.type(control, "3") } else { tab.press_in(control, "enter") }
}

test "whatever a sleeping tab last saw, none of its controls loses a later booking unasked" {
  tab = open_with(each(Dummy(), sample.week()))
  book_by_name(tab, "Stall")
  if each(true, false) { tab.press("ctrl+z") }

  var later = sample.week()
  _ = add(edit later, 1, 1, :slip)
  tab.store(:unsent, "dummy", json.encode(later), is_heard: false)
  for control in errands[each(0..errands.size)] {
    if tab.count(control) == 0 or tab.is_disabled(control) { break }
    operate(tab, control)
  }

  is_canceled = status(tab).starts_with("Millers Savings Bank is canceled")
  expect saved(tab)
    == names(later).filter(name => not (is_canceled and name.starts_with("Millers")))
}

// A crash can undo any recent write outside `:unsent`. test/crash.mjs tries a real one.
test "whatever she last did, a crash doesn't undo it" {
  on_disk = each(none, some(json.encode(sample.week())), some("[1, 2"))
  tab = open_with_older(on_disk)
  for name in ["Stall", "Booth"] { book_by_name(tab, name) }
  tab.press("ctrl+z")
  before = tab.texts(css(".ad, .page dl"))
  for control in errands[each(0..errands.size)] { operate(tab, control) }
  if tab.is_visible("Replace it") { tab.click("Replace it") }
  after = tab.texts(css(".ad, .page dl"))
  expect after != before

  for area in [TabStorageArea.local, :device, :session, :tab] {
    for key in tab.stored_keys(area) { tab.store(area, key, none, is_heard: false) }
  }

  tab.store(:local, "dummy", on_disk, is_heard: false)
  tab.reload()
  expect tab.texts(css(".ad, .page dl")) == after
}
