import test_tabs { BrowserTab, css }
import ./page_helpers {
  ad, drag_to, drawn_on, has_toast, news_by_page, rest_finger, sample_news, set_size, totals,
  touch_on, wait_out_double_press,
}
import ./tab_helpers { open_touch_screen }

with test_tabs

fn tap_into(tab: BrowserTab, name: Str, page: Int, x: F64, y: F64) {
  wait_out_double_press()
  tab.tap(ad(name))
  wait_out_double_press()
  touch_on(tab, page, x, y)
  tab.finger_up()
}

test "a tap just above or beside an ad stacks the one in hand there, and a tap on it is refused" {
  (width, height) = each((390, 844), (1180, 820))
  tab = open_touch_screen(width, height)
  tap_into(tab, "Bluebird", 2, 1.0, 7.5)
  expect news_by_page(tab) == "50 44 54 54 60 56 46 30"
  expect drawn_on(tab, 2, ad("Bluebird")) == "0 4 2 4" and totals(tab).ends_with("$720 3 sides")
  tab.tap("Undo")
  tap_into(tab, "Bluebird", 2, 2.25, 10.0)
  expect drawn_on(tab, 2, ad("Bluebird")) == "2 8 2 4"
  tab.tap("Undo")
  tap_into(tab, "Bluebird", 2, 1.0, 10.0)
  expect has_toast(
    tab,
    "Bluebird Diner would overlap Lindqvist Hardware, so it's back on the slip.",
  )
  expect news_by_page(tab) == sample_news
}

test "a tap fills a gap of one inch" {
  tab = open_touch_screen(390, 844)
  drag_to(tab, "Four Paws", 2, 1.0, 5.5)
  expect drawn_on(tab, 2, ad("Four Paws")) == "0 4 2 3"
  tab.press_in(ad("Ives"), "enter")
  tab.press("c")
  set_size(tab, 2, 1)
  tab.click("Save changes")
  tap_into(tab, "Ives", 2, 1.0, 7.5)
  expect news_by_page(tab) == "50 44 54 54 60 56 46 30"
    and drawn_on(tab, 2, ad("Ives")) == "0 7 2 1"
}

test "a finger that rests just above an ad lifts it only if she has nothing in hand" {
  has_ad = each(true, false)
  tab = open_touch_screen(390, 844)
  if has_ad { tab.tap(ad("Bluebird")) }
  wait_out_double_press()
  touch_on(tab, 2, 1.0, 7.75)
  rest_finger()
  expect tab.count(css(".lifted")) == if has_ad { 0 } else { 1 }
}

test "a double tap puts the ad down, and doesn't pick it up again" {
  tab = open_touch_screen(1180, 820)
  tap_into(tab, "Bluebird", 5, 2.0, 6.0)
  touch_on(tab, 5, 2.0, 6.0)
  tab.finger_up()
  expect drawn_on(tab, 5, ad("Bluebird")) == "1 4 2 4"
    and tab.count(css("[aria-pressed=true]")) == 0
}
