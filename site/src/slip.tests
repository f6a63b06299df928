import test_tabs { css, open_tab }
import ./dummy { Dummy }
import ./helpers { promised_week }
import ./page_helpers { ad, news_by_page, sample_news, status, totals, wait_out_double_press }
import ./proofreading { expect_form, saved_ads }
import ./tab_helpers { open_with }

with test_tabs

test "Place the slip places the sample week, in one step of Undo" {
  tab = open_tab("/")
  tab.press_in("Place the slip", "enter")
  expect status(tab) == "Placed 10 ads." and tab.is_disabled("Place the slip")
  expect news_by_page(tab) == "50 46 44 28 31 41 44 30"
  expect totals(tab) == "166 35% | 314 | 1, 4, 5, 8 | $480 2 sides"
  expect_form(tab, saved_ads(tab))
  tab.press("ctrl+z")
  expect news_by_page(tab) == sample_news and tab.is_visible("10 to place")
}

test "what won't fit stays on the slip, and a second press isn't a step" {
  tab = open_with(promised_week())
  tab.click("Place the slip")
  expect status(tab) == "Placed 5 ads. 2 won't fit. Pages 1, 2, 7 and 8 turn color: +$480."
  expect tab.texts(css("#slip li b")) == ["Auction", "Realty"]
  expect totals(tab) == "70 15% | 410 | 1, 2, 7, 8 | $480 2 sides"
  wait_out_double_press()
  tab.click(ad("Auction"))
  tab.click("Place the slip")
  expect status(tab) == "Placed 0 ads. 2 won't fit."
  tab.click("Undo")
  expect tab.is_visible("7 to place") and tab.is_disabled("Undo")
}

test "a week with no bookings has nothing to place" {
  expect open_with(Dummy()).is_disabled("Place the slip")
}

test "on a phone, the slip has room for a sold position and both buttons" {
  tab = open_with(promised_week())
  tab.resize(360, 740)
  (list, sold) = (tab.bounding_box(css("#slip ul")), tab.bounding_boxes(css(".sold"))[0])
  expect sold.y + sold.height <= list.y + list.height
  expect not tab.overflows_horizontally(css("html, #slip, #slip header, .place-all"))
  tab.tap("Place the slip")
  expect tab.is_visible("2 to place")
}
