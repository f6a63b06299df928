// Weeks that older versions of the page saved, in `:local`.
import test_tabs { css, open_tab }
import ./helpers { older_save }
import ./page_helpers {
  ad, book_by_name, click_all, keeps, news_by_page, place, sample_news, status, totals,
  wait_for_storage_events,
}
import ./tab_helpers { open_with_older, open_with_save }

with test_tabs

// What a tab that still has the older version might save next.
const later_save = older_save.replace("VFW Bingo", "County Fair")

test "an older save opens as she left it, and her first change can be undone" {
  tab = open_with_older(older_save)
  expect news_by_page(tab) == "60 54 60 60 60 60 60 60" and tab.is_visible("1 to place")
  expect totals(tab) == "6 1% | 474 | 2, 7 | $240 1 side" and status(tab).starts_with("Drag ads")
  place(tab, "VFW", 3)
  wait_for_storage_events()
  expect status(tab).starts_with("VFW Bingo to page 3")
  tab.click("Undo")
  expect tab.is_visible("1 to place")
  tab.click("Redo")
  tab.reload()
  expect news_by_page(tab) == "60 54 58 60 60 60 60 60" and tab.is_visible("All placed")
}

test "the older save doesn't come back in a week with no bookings" {
  tab = open_with_older(older_save)
  click_all(tab, ["Start over", "Begin a week with no bookings", "Replace it"])
  tab.reload()
  expect tab.count(css(".ad")) == 0 and totals(tab) == "0 0% | 480 | None | $0 0 sides"
}

test "an older save that a crash left behind doesn't stand in for a damaged one" {
  tab = open_with_older(older_save)
  place(tab, "VFW", 3)
  tab.store(:local, "dummy", older_save, is_heard: false)
  tab.store(:unsent, "dummy", "[1, 2", is_heard: false)
  tab.reload()
  expect news_by_page(tab) == sample_news and status(tab).contains("couldn't be read")
}

test "an older save stays while storage is full, and her changes are saved once there's room" {
  tab = open_with_older(older_save)
  tab.set_storage_full(true)
  place(tab, "VFW", 3)
  expect status(tab).starts_with("Not saved. VFW") and tab.stored(:local, "dummy") == older_save
  tab.set_storage_full(false)
  book_by_name(tab, "County Fair")
  wait_for_storage_events()
  expect status(tab) == "County Fair is booked, and on the slip."
  tab.reload()
  expect news_by_page(tab) == "60 54 58 60 60 60 60 60" and tab.is_visible("1 to place")
}

test "an unreadable older save is left alone until there's a change and room to set it aside" {
  tab = open_with_older("[1, 2")
  expect status(tab) == "The saved dummy couldn't be read, so this is the sample week."
  tab.set_storage_full(true)
  place(tab, "Ives", 3)
  expect tab.stored(:local, "dummy") == "[1, 2" and status(tab).starts_with("Not saved")
  tab.set_storage_full(false)
  place(tab, "Ridgeway", 5)
  tab.reload()
  expect news_by_page(tab) == "50 52 52 54 42 56 46 30" and status(tab).starts_with("Drag ads")
  expect tab.stored(:unsent, "dummy.unread") == "[1, 2"
}

test "an older save that's damaged while the page is open doesn't cost her the week" {
  tab = open_with_older(older_save)
  tab.store(:local, "dummy", "[1, 2")
  expect tab.count(ad("VFW")) == 1 and status(tab) == "Not saved."
  place(tab, "VFW", 3)
  tab.reload()
  expect news_by_page(tab) == "60 54 58 60 60 60 60 60"
  expect tab.stored(:unsent, "dummy.unread") == "[1, 2"
}

test "a second tab follows the first change to an older save" {
  (tab, other) = (open_with_older(older_save), open_tab("/"))
  book_by_name(tab, "County Fair")
  wait_for_storage_events()
  expect other.is_visible("2 to place") and status(other) == "The dummy was changed in another tab."
}

test "the first change keeps what a tab with the older version has just saved" {
  tab = open_with_older(older_save)
  tab.store(:local, "dummy", later_save, is_heard: each(true, false))
  book_by_name(tab, "Stall")
  tab.reload()
  expect tab.texts(css("#slip li b")) == ["County Fair", "Stall"]
}

test "unsaved work doesn't erase what a tab with the older version has saved" {
  tab = open_with_older(older_save)
  tab.set_storage_full(true)
  book_by_name(tab, "Stall")
  tab.set_storage_full(false)
  tab.store(:local, "dummy", later_save)
  book_by_name(tab, "Booth")
  expect status(tab).starts_with("Not saved. Another tab has changed the dummy.")
  tab.reload()
  expect tab.texts(css("#slip li b")) == ["County Fair"]
}

test "once the week has changed, a save by the older version is reported and left alone" {
  tab = open_with_older(older_save)
  book_by_name(tab, "Stall")
  tab.store(:local, "dummy", later_save)
  expect status(tab).starts_with("A tab with an older version of this page has changes")
  book_by_name(tab, "Booth")
  tab.reload()
  expect tab.texts(css("#slip li b")) == ["VFW Bingo", "Stall", "Booth"]
  expect tab.stored(:local, "dummy") == later_save
}

test "a save that has no ids left can't be read, and is kept when she books an ad" {
  spent = older_save.replace(`"next_id":3`, `"next_id":9223372036854775807`)
  tab = if each(true, false) { open_with_older(spent) } else { open_with_save(spent) }
  (news, note) = (news_by_page(tab), status(tab))
  book_by_name(tab, "County Fair")
  expect news == sample_news
  expect note == "The saved dummy couldn't be read, so this is the sample week."
  expect tab.is_visible("11 to place") and tab.stored(:unsent, "dummy.unread") == spent
}

test "a save from before positions and Keep has every ad sold for anywhere, and nothing kept" {
  tab = if each(true, false) { open_with_older(older_save) } else { open_with_save(older_save) }
  expect news_by_page(tab) == "60 54 60 60 60 60 60 60" and keeps(tab) == "0 0 0 0 0 0 0 0"
  expect tab.texts(css("#slip li")) == ["VFW Bingo 1 col × 2 in Black"]
  expect tab.attribute(ad("Al"), "aria-label") == "Al's, 2 col × 3 in, color, on page 2"
}
