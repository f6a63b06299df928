import json
import test_tabs { BrowserTab, css, open_tab, role, wait }
import ./page_helpers {
  ad, book_by_name, click_all, hold_over, keeps, news_by_page, place, press_all, sample_news,
  status, totals, type_keep, wait_for_storage_events,
}
import ./tab_helpers { open_with, open_with_save, pass_on }

with test_tabs

test "the dummy is still there after a reload" {
  tab = open_tab("/")
  place(tab, "Bluebird", 2)
  tab.reload()
  expect news_by_page(tab) == "50 44 54 54 60 56 46 30" and tab.count(css(".stamp")) == 6
}

test "a move can be undone and redone, and a bad drop isn't a step" {
  tab = open_tab("/")
  place(tab, "Bluebird", 2)
  tab.press_in(ad("Sal"), "enter")
  press_all(tab, "right enter")
  tab.click("Undo")
  expect news_by_page(tab) == sample_news and tab.is_disabled("Undo")
  tab.press("ctrl+shift+z")
  expect news_by_page(tab) == "50 44 54 54 60 56 46 30" and tab.is_disabled("Redo")
}

test "Undo and Redo say so, and a new change leaves nothing to redo" {
  tab = open_tab("/")
  tab.press_in(ad("Hovland"), "enter")
  tab.press("backspace")
  expect tab.texts(css("#slip li b")).first() == "Hovland Market"
  expect status(tab) == "Hovland Market to the slip. Pages 1 and 8 turn black: −$240."
  tab.click("Undo")
  expect status(tab) == "Undone." and totals(tab).ends_with("$480 2 sides")
  tab.click("Redo")
  expect status(tab) == "Redone." and totals(tab).ends_with("$240 1 side")
  tab.click("Undo")
  expect tab.is_enabled("Redo")
  place(tab, "Ives", 5)
  expect tab.is_disabled("Redo")
}

test "Undo in the middle of a drag calls the drag off" {
  tab = open_tab("/")
  place(tab, "Bluebird", 2)
  hold_over(tab, "Bluebird", 5, 2.0, 5.0)
  tab.press("ctrl+z")
  tab.pointer_up()
  expect news_by_page(tab) == sample_news and tab.count(css(".cutout, .landing")) == 0
}

test "two tabs that aim at the same spot can't both have it" {
  (first, second) = (open_tab("/"), open_tab("/"))
  place(first, "Ives", 3)
  first.press_in(ad("Bluebird"), "enter")
  first.press("5")
  place(second, "Ridgeway", 5)
  wait_for_storage_events()
  expect first.count(css(".landing")) == 0 and first.is_disabled("Undo")
  expect news_by_page(first) == "50 52 52 54 42 56 46 30"
}

test "a tab that missed another's change doesn't erase it" {
  uses_undo = each(true, false)
  elsewhere = open_tab("/", browser: "elsewhere")
  place(elsewhere, "Ridgeway", 5)
  tab = open_tab("/")
  place(tab, "Ives", 3)
  pass_on(elsewhere, tab)
  if uses_undo { tab.click("Undo") } else { place(tab, "Bluebird", 2) }
  expect tab.texts(css("#page-5 .news-inches")) == ["42"]
}

const not_saved = "Your changes couldn't be saved on this device. Dismiss"

fn alerts(tab: BrowserTab) -> Text { tab.texts(role(:alert)).join(" ") }

test "work goes on when the browser's storage is full, and she's told until it's saved" {
  tab = open_tab("/")
  tab.set_storage_full(true)
  place(tab, "Ives", 3)
  expect alerts(tab) == not_saved
  place(tab, "Ridgeway", 5)
  expect news_by_page(tab) == "50 52 52 54 42 56 46 30"
  wait(5m)  // The warning doesn't go away by itself.
  expect alerts(tab) == not_saved and tab.stored(:unsent, "dummy") is none

  tab.set_storage_full(false)
  place(tab, "Bluebird", 2)
  expect alerts(tab) == "" and status(tab).starts_with("Bluebird Diner to page 2")
  tab.reload()
  expect news_by_page(tab) == "50 44 52 54 42 56 46 30"
}

test "after the warning is dismissed, each move still says that it isn't saved" {
  set_time_limit(120s)
  tab = open_tab("/")
  place(tab, "Ives", 3)
  tab.set_storage_full(true)
  place(tab, "Ridgeway", 5)
  tab.click("Dismiss")
  expect alerts(tab) == ""
  place(tab, "Bluebird", 2)
  expect status(tab).starts_with("Not saved. Bluebird Diner to page 2")
  tab.reload()
  expect news_by_page(tab) == "50 52 52 54 60 56 46 30"
}

test "she's asked before she leaves a booking that isn't saved" {
  tab = open_tab("/")
  tab.set_storage_full(true)
  book_by_name(tab, "County Fair")
  tab.reload()
  expect tab.browser_messages() == ["Leave site?"]
}

test "a damaged save gives the sample week, and says so" {
  tab = open_with_save("[1, 2")
  expect news_by_page(tab) == sample_news and status(tab).contains("couldn't be read")
}

test "an unreadable save is left alone until the next move, and is then set aside" {
  good = json.encode(sample.week())
  damaged = each(
    "[1, 2",
    good.replace(`"page":7,"left":1`, `"page":7,"left":2`),  // Two ads overlap.
    good.replace(`"page":3,"left":3`, `"page":3,"left":4`),  // One crosses the margin.
    good.replace(`"page":3`, `"page":9`),
    // It's on page 2.
    good.replace(`are in","sold_for":"anywhere"`, `are in","sold_for":{"page":8}`),
    good.replace(`"keeps":[0,0,0`, `"keeps":[0,0,55`),  // Page 3 has 54 for news.
  )
  tab = open_with_save(damaged)
  tab.reload()
  expect status(tab) == "The saved dummy couldn't be read, so this is the sample week."
  expect tab.stored(:unsent, "dummy") == damaged

  place(tab, "Ives", 3)
  expect tab.stored(:unsent, "dummy.unread") == damaged and alerts(tab) == ""
  place(tab, "Ridgeway", 5)
  tab.reload()
  expect news_by_page(tab) == "50 52 52 54 42 56 46 30" and status(tab).starts_with("Drag ads")
  expect tab.stored(:unsent, "dummy.unread") == damaged
}

test "an unreadable save isn't lost when there's no room to set it aside" {
  tab = open_with_save("[1, 2")
  tab.set_storage_full(true)
  place(tab, "Ives", 3)
  expect tab.stored(:unsent, "dummy") == "[1, 2" and alerts(tab) == not_saved
  tab.set_storage_full(false)
  place(tab, "Ridgeway", 5)
  tab.reload()
  expect tab.stored(:unsent, "dummy.unread") == "[1, 2"
  expect news_by_page(tab) == "50 52 52 54 42 56 46 30"
}

test "a save that's damaged while the page is open doesn't cost her the week" {
  tab = open_tab("/")
  place(tab, "Ives", 3)
  tab.store(:unsent, "dummy", "[1, 2", is_heard: each(true, false))
  place(tab, "Ridgeway", 5)
  tab.reload()
  expect news_by_page(tab) == "50 52 52 54 42 56 46 30"
  expect tab.stored(:unsent, "dummy.unread") == "[1, 2"
}

test "a week whose save has been damaged is called unsaved, and not the sample" {
  tab = open_tab("/")
  book_by_name(tab, "County Fair")
  tab.reload()
  tab.store(:unsent, "dummy", "[1, 2")
  expect tab.count(ad("County Fair")) == 1 and status(tab) == "Not saved."
}

test "a tab that missed the start of a new week doesn't move or cancel the wrong ad" {
  cancels = each(true, false)
  elsewhere = open_tab("/", browser: "elsewhere")
  click_all(elsewhere, ["Start over", "Begin a week with no bookings", "Replace it"])
  book_by_name(elsewhere, "County Fair")
  tab = open_tab("/")
  pass_on(elsewhere, tab)
  if cancels {
    tab.press_in(ad("Millers"), "enter")
    tab.click("Cancel booking")
  } else {
    place(tab, "Millers", 5)
  }

  expect tab.is_visible("1 to place") and tab.count(css(".placed, .toast")) == 0
  expect status(tab) == "The dummy was changed in another tab."
}

test "a tab that missed another's Gather doesn't gather the last color side" {
  elsewhere = open_tab("/", browser: "elsewhere")
  elsewhere.click(css("#side-4 .gather"))
  tab = open_tab("/")
  pass_on(elsewhere, tab)
  tab.click(css("#side-1 .gather"))
  expect news_by_page(tab) == "50 52 54 60 60 56 46 24"
  expect status(tab) == "The dummy was changed in another tab."
}

test "a tab that missed the week's first booking still asks before it starts over" {
  elsewhere = open_tab("/", browser: "elsewhere")
  book_by_name(elsewhere, "County Fair")
  tab = open_with(Dummy())
  pass_on(elsewhere, tab)
  click_all(tab, ["Start over", "Bring back the sample week"])
  expect tab.stored(:unsent, "dummy") == elsewhere.stored(:unsent, "dummy")
  tab.click("Keep this week")
  expect tab.count(ad("County Fair")) == 1
}

test "unsaved work outlasts another tab's save, and doesn't erase it" {
  (tab, other) = (open_tab("/"), open_tab("/"))
  tab.set_storage_full(true)
  place(tab, "Ives", 3)
  tab.set_storage_full(false)
  book_by_name(other, "County Fair")
  expect news_by_page(tab) == "50 52 52 54 60 56 46 30" and status(tab).starts_with("Not saved")
  place(tab, "Bluebird", 2)
  expect news_by_page(tab) == "50 44 52 54 60 56 46 30"
  other.reload()
  expect other.count(ad("County Fair")) == 1
  expect status(tab)
    == "Not saved. Another tab has changed the dummy. Note your changes here, and then reload."
  tab.reload()
  place(tab, "County Fair", 5)
  expect news_by_page(other) == "50 52 54 54 52 56 46 30"
}

test "unsaved work can still be saved after the old save is cleared or damaged" {
  tab = open_tab("/")
  place(tab, "Ives", 3)
  tab.set_storage_full(true)
  place(tab, "Ridgeway", 5)
  tab.set_storage_full(false)
  tab.store(:unsent, "dummy", if each(true, false) { none } else { "[1, 2" })
  place(tab, "Bluebird", 2)
  tab.reload()
  expect news_by_page(tab) == "50 44 52 54 42 56 46 30"
}

test "an Undo that couldn't be saved is saved with the next change" {
  tab = open_tab("/")
  book_by_name(tab, "County Fair")
  tab.set_storage_full(true)
  tab.press("ctrl+z")
  tab.set_storage_full(false)
  place(tab, "Ives", 3)
  tab.reload()
  expect tab.count(ad("County Fair")) == 0 and news_by_page(tab) == "50 52 52 54 60 56 46 30"
}

test "a tab that missed a figure obeys it, and one that missed an ad doesn't keep too much" {
  elsewhere = open_tab("/", browser: "elsewhere")
  place(elsewhere, "Ridgeway", 5)
  type_keep(elsewhere, 5, "42")
  tab = open_tab("/")
  pass_on(elsewhere, tab)
  match each("drop", "keep", "place") {
    "drop" => place(tab, "Ives", 5)
    "keep" => type_keep(tab, 5, "50")
    else => tab.click("Place the slip")
  }

  tab.reload()
  expect tab.texts(css("#page-5 .news-inches")) == ["42"] and keeps(tab) == "0 0 0 0 42 0 0 0"
}
