import test_tabs { css, open_tab }
import ./page_helpers { ad, book_with_details, news_by_page, place, sample_news, set_size, totals }

with test_tabs

test "a new booking goes on the slip, and is placed at its size and in its ink" {
  tab = open_tab("/")
  tab.click("Book an ad")
  tab.type("Advertiser", "  Loon Lake Bait ")
  set_size(tab, 3, 7)
  tab.type("Ink", "Color")
  tab.type("Slogan (optional)", "Live minnows")
  expect tab.texts(css("dialog .artwork")) == ["Loon Lake Bait Live minnows"]
  expect tab.is_visible("21 of a page's 60 col. in.")
  tab.double_click("Add to the slip")
  expect tab.texts(css("#slip li")).last() == "Loon Lake Bait 3 col × 7 in Color"
  expect tab.is_visible("11 to place")
  place(tab, "Loon", 6)
  expect totals(tab) == "99 21% | 381 | 1, 3, 4, 5, 6, 8 | $720 3 sides"
}

test "nothing is booked without a name, or by a form that's abandoned" {
  tab = open_tab("/")
  tab.click("Book an ad")
  tab.type("Advertiser", "   ")
  tab.press("enter")
  expect tab.is_disabled("Add to the slip")
  tab.type("Advertiser", "Loon Lake Bait")
  tab.press("escape")
  expect tab.is_visible("10 to place")
  tab.click("Book an ad")
  expect tab.value("Advertiser") == ""
}

test "a full-page ad fits only on an empty page" {
  tab = open_tab("/")
  book_with_details(tab, "County Fair", 5, 12)
  place(tab, "County", 6)
  expect news_by_page(tab) == sample_news
  place(tab, "County", 5)
  expect news_by_page(tab) == "50 52 54 54 0 56 46 30"
}

test "canceling a booking gives back its room and its color, until that's undone" {
  tab = open_tab("/")
  tab.press_in(ad("Petal"), "enter")
  tab.click("Cancel booking")
  expect totals(tab) == "72 15% | 408 | 1, 8 | $240 1 side" and tab.count(ad("Petal")) == 0
  tab.press("ctrl+z")
  expect news_by_page(tab) == sample_news
}

test "she's asked before she leaves the page, if there's typing in the form" {
  tab = open_tab("/")
  tab.click("Book an ad")
  tab.reload()
  expect tab.browser_messages().is_empty()
  tab.click("Book an ad")
  tab.type(each("Advertiser", "Slogan (optional)"), "Loon Lake Bait")
  tab.reload()
  expect tab.browser_messages() == ["Leave site?"]
}
