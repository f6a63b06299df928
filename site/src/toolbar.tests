import test_tabs { css, open_tab }
import ./page_helpers { click_all, news_by_page, sample_news, totals }
import ./tab_helpers { open_window }

with test_tabs

test "clearing the pages keeps every booking, on the slip" {
  tab = open_tab("/")
  tab.click("Start over")
  tab.click("Put every ad back on the slip")
  expect tab.is_visible("18 to place") and totals(tab) == "0 0% | 480 | None | $0 0 sides"
  tab.click("Undo")
  expect news_by_page(tab) == sample_news
}

test "a blank week has no bookings, and the sample can be brought back" {
  tab = open_tab("/")
  click_all(tab, ["Start over", "Begin a week with no bookings", "Keep this week"])
  expect news_by_page(tab) == sample_news
  click_all(tab, ["Start over", "Begin a week with no bookings", "Replace it"])
  expect tab.count(css(".ad")) == 0 and tab.is_visible("Nothing is booked yet.")
  tab.click("Start over")
  tab.click("Bring back the sample week")
  expect news_by_page(tab) == sample_news and tab.is_visible("10 to place")
}

test "the help explains Change booking, the promises and Place the slip, and lists the keys" {
  tab = open_tab("/")
  tab.click("How it works")
  expect tab.has_text(css("dialog"), "A column left")
  expect tab.has_text(css("dialog"), "Change its booking")
  expect tab.texts(css("dialog p b")) == ["Change booking", "Sold for", "Keep", "Place the slip"]
  tab.click("Close")
  expect tab.count(css("dialog")) == 0
}

test "the help opens at its beginning, though it's too long for the window" {
  tab = open_window(1366, 600)
  tab.click("How it works")
  expect tab.bounding_box(css("dialog h2")).y > 0.0
}
