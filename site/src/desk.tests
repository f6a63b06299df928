import test_tabs { css, open_blank_tab, open_tab, wait }
import ./page_helpers { ad, hold_over, news_by_page, place, sample_news, status }

with test_tabs

test "the dummy is still there after a reload" {
  tab = open_tab("/")
  place(tab, "Bluebird", 2)
  tab.reload()
  expect news_by_page(tab) == "50 44 54 54 60 56 46 30" and tab.count(css(".stamp")) == 6
}

test "a move can be undone and redone, and a bad drop isn't a step" {
  tab = open_tab("/")
  place(tab, "Bluebird", 2)
  tab.press_in(ad("Sal"), "enter")
  for key in ["right", "enter"] { tab.press(key) }
  tab.click("Undo")
  expect news_by_page(tab) == sample_news and tab.is_disabled("Undo")
  tab.press("ctrl+shift+z")
  expect news_by_page(tab) == "50 44 54 54 60 56 46 30" and tab.is_disabled("Redo")
}

test "Undo in the middle of a drag calls the drag off" {
  tab = open_tab("/")
  place(tab, "Bluebird", 2)
  hold_over(tab, "Bluebird", 5, 2.0, 5.0)
  tab.press("ctrl+z")
  tab.pointer_up()
  expect news_by_page(tab) == sample_news and tab.count(css(".cutout, .landing")) == 0
}

test "two tabs that aim at the same spot can't both have it" {
  (first, second) = (open_tab("/"), open_tab("/"))
  place(first, "Ives", 3)
  first.press_in(ad("Bluebird"), "enter")
  first.press("5")
  place(second, "Ridgeway", 5)
  wait(1s)
  expect first.count(css(".landing")) == 0 and first.is_disabled("Undo")
  expect news_by_page(first) == "50 52 52 54 42 56 46 30"
}

test "a tab that missed another's change doesn't erase it" {
  uses_undo = each(true, false)
  elsewhere = open_tab("/", browser: "elsewhere")
  place(elsewhere, "Ridgeway", 5)
  tab = open_tab("/")
  place(tab, "Ives", 3)
  tab.store(:local, "dummy", elsewhere.stored(:local, "dummy"), is_heard: false)
  if uses_undo { tab.click("Undo") } else { place(tab, "Bluebird", 2) }
  expect tab.texts(css("#page-5 .news-inches")) == ["42"]
}

test "work goes on when the browser's storage is full" {
  tab = open_tab("/")
  tab.set_storage_full(true)
  place(tab, "Ives", 3)
  place(tab, "Ridgeway", 5)
  expect news_by_page(tab) == "50 52 52 54 42 56 46 30"
}

test "a damaged save gives the sample week, and says so" {
  tab = open_blank_tab()
  tab.store(:local, "dummy", "[1, 2")
  tab.visit("/")
  expect news_by_page(tab) == sample_news and status(tab).contains("couldn't be read")
}

test "a tab that missed the start of a new week doesn't move the wrong ad" {
  elsewhere = open_tab("/", browser: "elsewhere")
  for control in ["Start over", "Begin a week with no bookings", "Replace it", "Book an ad"] {
    elsewhere.click(control)
  }

  elsewhere.type("Advertiser", "County Fair")
  elsewhere.click("Add to the slip")
  tab = open_tab("/")
  tab.store(:local, "dummy", elsewhere.stored(:local, "dummy"), is_heard: false)
  place(tab, "Millers", 5)
  expect tab.is_visible("1 to place") and tab.count(css(".placed, .toast")) == 0
  expect status(tab) == "The dummy was changed in another tab."
}
