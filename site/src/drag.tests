import test_tabs { css, open_tab, wait }
import ./page_helpers {
  ad, drag_to, drawn_on, has_toast, hold_over, news_by_page, point_on, rest_finger, sample_news,
  status, totals,
}
import ./tab_helpers { open_window }

with test_tabs

test "a color ad dragged to page two stamps page seven" {
  set_time_limit(120s)
  tab = open_tab("/")
  hold_over(tab, "Bluebird", 2, 3.0, 10.0)
  expect drawn_on(tab, 2, css(".landing")) == "2 8 2 4"
  expect status(tab).ends_with("leaves 44 for news. Pages 2 and 7 turn color: +$240.")
  expect news_by_page(tab) == sample_news and tab.count(css("#page-7 .stamp")) == 0
  tab.pointer_up()
  expect drawn_on(tab, 2, ad("Bluebird")) == "2 8 2 4"
  expect tab.texts(css("#page-7 .stamp")) == ["Color with page 2"]
  expect news_by_page(tab) == "50 44 54 54 60 56 46 30"
  expect totals(tab) == "86 18% | 394 | 1, 2, 4, 5, 7, 8 | $720 3 sides"
  expect tab.is_visible("9 to place") and tab.count(css(".cutout, .landing")) == 0
}

test "moving a color ad to a side that's paid for frees its own side" {
  tab = open_tab("/")
  drag_to(tab, "Petal", 8, 1.0, 4.5)
  expect totals(tab) == "78 16% | 402 | 1, 8 | $240 1 side"
  expect news_by_page(tab) == "50 52 54 60 60 56 46 24"
}

test "a drop on another ad goes back to the page that it came from" {
  tab = open_tab("/")
  hold_over(tab, "Okafor", 2, 2.0, 9.5)
  expect drawn_on(tab, 2, css(".landing.refused")) == "1 8 2 3"
  tab.pointer_up()
  expect has_toast(tab, "Okafor Dental would overlap Lindqvist Hardware, so it's back on page 3.")
  wait(1s)  // The cutout flies home.
  expect drawn_on(tab, 3, ad("Okafor")) == "3 9 2 3" and news_by_page(tab) == sample_news
  expect tab.count(css(".cutout, .landing")) == 0
}

test "a drop across the margin, or off the pages, goes back to the slip" {
  tab = open_tab("/")
  drag_to(tab, "Ridgeway", 5, 2.5, 11.0)
  expect has_toast(tab, "Ridgeway Motors would cross the margin, so it's back on the slip.")
  tab.drag(ad("Rialto"), css("#side-2"))
  expect has_toast(tab, "Rialto Theater missed the pages, so it's back on the slip.")
  expect tab.is_visible("10 to place") and news_by_page(tab) == sample_news
}

test "an ad can be dragged back to the slip" {
  tab = open_tab("/")
  tab.drag(ad("Hovland"), css("#slip"))
  tab.drag(ad("Petal"), css("#slip"))
  expect tab.is_visible("12 to place") and totals(tab) == "42 9% | 438 | None | $0 0 sides"
}

test "an ad that's held by its corner moves by as much as the pointer, and is then let go" {
  tab = open_tab("/")
  point_on(tab, 7, 2.2, 8.4)
  tab.pointer_down()
  point_on(tab, 7, 2.2, 6.4)
  tab.pointer_up()
  expect drawn_on(tab, 7, ad("Dunn")) == "2 6 3 4"
  drag_to(tab, "Dunn", 7, 3.5, 9.0)
  expect drawn_on(tab, 7, ad("Dunn")) == "2 7 3 4" and tab.count(css(".landing")) == 0
}

test "Escape calls off a drag" {
  tab = open_tab("/")
  hold_over(tab, "Bluebird", 5, 3.0, 6.0)
  tab.press("escape")
  point_on(tab, 5, 2.0, 6.0)
  tab.pointer_up()
  wait(1s)  // The cutout flies home.
  expect news_by_page(tab) == sample_news and tab.count(css(".cutout, .landing")) == 0
}

test "a finger drags an ad after resting on it, unless it's interrupted" {
  tab = open_tab("/")
  for is_interrupted in [true, false] {
    tab.finger_down(ad("Bluebird"), 60.0, 20.0)
    rest_finger()
    tab.finger_move(css("#grid-5"), 80.0, 80.0)
    expect tab.count(css(".landing")) == 1
    if is_interrupted { tab.cancel_touch() } else { tab.finger_up() }
    expect tab.count(css("#page-5 .ad")) == if is_interrupted { 0 } else { 1 }
  }
}

test "each side quotes for the color ad that's held, and for no black one" {
  tab = open_tab("/")
  hold_over(tab, "Bluebird", 5, 3.0, 6.0)
  expect tab.texts(css(".quote")) == ["No extra", "Adds $240", "Adds $240", "No extra"]
  tab.pointer_up()
  hold_over(tab, "Pruitt", 2, 3.5, 3.5)
  expect tab.count(css(".quote, .penciled")) == 0
}

test "the stamps show what a drop would change" {
  tab = open_tab("/")
  hold_over(tab, "Petal", 2, 3.0, 3.5)
  expect tab.texts(css(".quote")) == ["Saves $240", "No extra", "No extra", "No extra"]
  expect tab.texts(css(".page:has(.penciled) h3 b")) == ["2", "7"]
  expect tab.texts(css(".page:has(.struck) h3 b")) == ["4", "5"]
}

test "on a phone, the page fits, and scrolls while an ad is held at the window's edge" {
  set_time_limit(120s)
  tab = open_window(360, 740)
  expect not tab.overflows_horizontally(css("html, .fold, .page dl"))
  top = tab.bounding_box(css("#page-5")).y
  tab.hover(ad("Millers"))
  tab.pointer_down()
  tab.point_at(css("#slip"), 100.0, 100.0)
  wait(3s)  // The window scrolls for as long as she holds it there.
  expect top > 740.0 and tab.bounding_box(css("#page-5")).y < 500.0
  point_on(tab, 5, 2.5, 1.0)
  tab.pointer_up()
  expect drawn_on(tab, 5, ad("Millers")) == "0 0 5 2"
}

test "letting go over the ad itself after Escape doesn't pick it up" {
  tab = open_tab("/")
  hold_over(tab, "Hovland", 8, 2.5, 7.0)
  tab.press("escape")
  tab.pointer_up()
  expect drawn_on(tab, 8, ad("Hovland")) == "0 6 5 6"
  expect tab.attribute(ad("Hovland"), "aria-pressed") == "false"
}

test "dragging one ad while another is picked up moves only the dragged one" {
  tab = open_tab("/")
  tab.click(ad("Ridgeway"))
  drag_to(tab, "Okafor", 5, 2.0, 4.5)
  expect news_by_page(tab) == "50 52 60 54 54 56 46 30" and tab.is_visible("10 to place")
}

test "a drop on the toolbar doesn't reach a page that has scrolled behind it" {
  tab = open_window(360, 740)
  tab.scroll_by(css("#grid-8"), 0.0, tab.bounding_box(css("#grid-1")).y)
  wait(1s)  // The scrolling takes a moment.
  expect tab.bounding_box(css("#grid-1")).y.abs() < 1.0
  hold_over(tab, "Sal", 1, 2.5, 3.0)
  tab.pointer_up()
  expect has_toast(tab, "Sal the Barber missed the pages, so it's back on page 7.")
  expect news_by_page(tab) == sample_news
}
