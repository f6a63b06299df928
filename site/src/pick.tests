import test_tabs { BrowserTab, css, open_tab, wait }
import ./page_helpers {
  ad, drawn_on, has_toast, news_by_page, point_on, press_all, sample_news, status, totals,
  wait_out_double_press,
}
import ./tab_helpers { open_window }

with test_tabs

test "one click picks an ad up, and another puts it where its outline is" {
  tab = open_tab("/")
  tab.click(ad("Ridgeway"))
  point_on(tab, 8, 4.8, 5.5)
  expect drawn_on(tab, 8, css(".landing")) == "2 0 3 6"
  tab.pointer_down()
  tab.pointer_up()
  expect drawn_on(tab, 8, ad("Ridgeway")) == "2 0 3 6" and tab.count(css(".landing")) == 0
}

test "taps move an ad to another page, and back to the slip" {
  tab = open_tab("/")
  tab.tap(ad("Okafor"))
  tab.tap(css("#grid-5"))
  expect news_by_page(tab) == "50 52 60 54 54 56 46 30"
  wait_out_double_press()
  tab.tap(ad("Okafor"))
  tab.tap("Back to the slip")
  expect news_by_page(tab) == "50 52 60 54 60 56 46 30" and tab.is_visible("11 to place")
}

test "a click on another ad is a bad drop" {
  tab = open_tab("/")
  tab.click(ad("Ives"))
  tab.click(ad("Hovland"))
  expect has_toast(tab, "Ives Piano would overlap Hovland Market, so it's back on the slip.")
  expect news_by_page(tab) == sample_news
}

test "a double click leaves an ad where it was" {
  tab = open_tab("/")
  point_on(tab, 7, 2.2, 8.4)
  tab.double_click(css("#grid-7"))
  tab.double_click(ad("Ives"))
  expect drawn_on(tab, 7, ad("Dunn")) == "2 8 3 4" and tab.is_visible("10 to place")
  expect tab.count(css("[aria-pressed=true], .toast")) == 0
}

test "the keys place an ad, stop at the margin, and keep the focus on it" {
  tab = open_tab("/")
  tab.press_in(ad("Bluebird"), "enter")
  press_all(tab, "5 right down left left right up up down")
  expect status(tab) == "Bluebird Diner to page 5, col 3–4, 7 in down, leaves 52 for news."
  tab.press("enter")
  expect news_by_page(tab) == "50 52 54 54 52 56 46 30" and tab.is_focused(ad("Bluebird"))
  press_all(tab, "enter delete")
  expect news_by_page(tab) == sample_news and tab.is_focused(ad("Bluebird"))
}

test "with no page chosen, an arrow takes an ad from the slip to the front page" {
  tab = open_tab("/")
  tab.press_in(ad("Bluebird"), "enter")
  tab.press("up")
  expect status(tab) == "Bluebird Diner to page 1, col 4–5, 6 in down, leaves 42 for news."
  press_all(tab, "up enter")
  expect drawn_on(tab, 1, ad("Bluebird")) == "3 5 2 4" and totals(tab).ends_with("$480 2 sides")
}

test "a click on the slip swaps the ad in hand, and Book an ad leaves it where it was" {
  tab = open_tab("/")
  tab.click(ad("Bluebird"))
  tab.click(ad("Ives"))
  expect tab.texts(css(".ad[aria-pressed=true] b")) == ["Ives Piano"]
  tab.press("5")
  tab.click("Book an ad")
  tab.click("Close")
  expect tab.count(css("[aria-pressed=true], .landing")) == 0
  expect tab.is_visible("10 to place") and news_by_page(tab) == sample_news
  expect tab.is_disabled("Undo")
}

test "Escape leaves an ad where it was, and the keys then do nothing" {
  tab = open_tab("/")
  tab.press_in(ad("Okafor"), "enter")
  press_all(tab, "5 escape 6 delete")
  expect news_by_page(tab) == sample_news and tab.count(css(".landing")) == 0
}

test "Leave it leaves an ad on its page" {
  tab = open_tab("/")
  tab.click(ad("Okafor"))
  tab.click("Leave it")
  expect news_by_page(tab) == sample_news and tab.attribute(ad("Okafor"), "aria-pressed") == "false"
}

test "Enter puts the ad down after a click on the masthead" {
  tab = open_tab("/")
  tab.click(ad("Bluebird"))
  tab.click(css("h1"))
  press_all(tab, "5 enter")
  expect news_by_page(tab) == "50 52 54 54 52 56 46 30"
}

test "a stray click makes no difference to what any key does with a picked ad" {
  set_time_limit(120s)
  keys = each("5 left up enter", "enter", "2 left enter", "5 escape", "delete")
  blank = each(".totals", "#note", "#slip header")
  (steady, stray) = (open_tab("/"), open_tab("/", browser: "elsewhere"))
  for tab in [steady, stray] { tab.click(ad("Okafor")) }
  stray.click(css(blank))
  for key in keys.words() {
    for tab in [steady, stray] { tab.press(key) }
    expect status(stray) == status(steady) and news_by_page(stray) == news_by_page(steady)
  }
}

test "Enter on another button presses that button, and doesn't put the ad down" {
  tab = open_tab("/")
  tab.press_in(ad("Okafor"), "enter")
  tab.press("5")
  tab.press_in(each("Leave it", ad("Ives")), "enter")
  expect news_by_page(tab) == sample_news and tab.attribute(ad("Okafor"), "aria-pressed") == "false"
}

fn expect_outline_in_sight(tab: BrowserTab, window_height: Int) {
  (outline, toolbar) = (tab.bounding_box(css(".landing")), tab.bounding_box(css("#toolbar")))
  expect (toolbar.y + toolbar.height).round() <= outline.y.round()
  expect (outline.y + outline.height).round() <= F64(window_height)
  expect not outline.overlaps(tab.bounding_box(css("#slip")))
}

test "the outline is in sight on a laptop that's zoomed to twice the size" {
  tab = open_window(640, 400)
  tab.press_in(ad("Ives"), "enter")
  tab.press("5")
  expect_outline_in_sight(tab, 400)
}

test "the keys keep the outline in sight, in each layout and from a page's foot to its top" {
  set_time_limit(120s)
  (width, height) = each((360, 640), (640, 400), (900, 400), (1280, 400))
  tab = open_window(width, height)
  tab.press_in(ad("Ives"), "enter")
  for key in ("1 8 2 7 3 6 5 4" + " up".repeat(10)).words() {
    tab.press(key)
    expect_outline_in_sight(tab, height)
  }
}

test "the mouse doesn't aim at a page that has scrolled behind the toolbar or the slip" {
  tab = open_window(360, 700)
  tab.scroll_by(css("#grid-1"), 0.0, tab.bounding_box(css("#grid-1")).y)
  wait(1s)  // The scrolling takes a moment.
  tab.click(ad("Ives"))
  cover = each("#toolbar", "#slip")
  point_on(tab, 8, 2.5, 1.0)
  expect tab.count(css(".landing")) == 1
  tab.point_at(css(cover), 60.0, 30.0)
  expect tab.count(css(".landing")) == 0
  tab.press("enter")
  expect news_by_page(tab) == sample_news
}
