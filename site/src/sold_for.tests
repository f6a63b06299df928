import test_tabs { BrowserTab, css, open_tab, role }
import ./dummy { Dummy }
import ./page_helpers {
  ad, book_with_details, click_all, drag_to, has_toast, hold_over, news_by_page, place, press_all,
  sample_news, status, totals, wait_for_tooltip, wait_out_double_press,
}
import ./tab_helpers { open_window, open_with }

with test_tabs

test "an ad can be sold for anywhere, a right-hand page, or a page by its number and name" {
  tab = open_tab("/")
  tab.click("Book an ad")
  expect tab.texts(css("dialog label:last-child option")) == [
    "Anywhere", "Right-hand page", "Page 1, Front", "Page 2, Town", "Page 3, Opinion",
    "Page 4, Neighbors", "Page 5, Schools", "Page 6, Records", "Page 7, Sports", "Page 8, Back",
  ]
}

test "the slip, the tooltip and the run sheet show a sold position" {
  set_time_limit(120s)
  tab = open_with(Dummy())
  book_with_details(tab, "Market", 5, 6, sold_for: "Page 8, Back")
  book_with_details(tab, "Motors", 3, 6, sold_for: "Right-hand page")
  book_with_details(tab, "Books", 1, 4)
  expect tab.texts(css("#slip li")) == [
    "Market 5 col × 6 in Black Sold for page 8",
    "Motors 3 col × 6 in Black Sold for a right-hand page",
    "Books 1 col × 4 in Black",
  ]

  place(tab, "Motors", 3)
  tab.hover(ad("Motors"))
  wait_for_tooltip()
  expect tab.texts(role(:tooltip))
    == ["Motors, 3 col × 6 in, black, sold for a right-hand page, on page 3"]
  tab.click("Run sheet")
  expect tab.texts(css("tbody tr:has(td + td)")) == [
    "Motors 3 col 3–5, 6 in down 3 col × 6 in 18 Black Right-hand",
    "Market still on the slip 5 col × 6 in 30 Black Page 8",
    "Books still on the slip 1 col × 4 in 4 Black",
  ]
  expect not tab.overflows_horizontally(css("td"))
}

fn dimmed(tab: BrowserTab) -> Text { tab.texts(css(".dimmed h3 b")).sorted().join(" ") }

fn sell_for(tab: BrowserTab, name: Str, choice: Str) {
  click_all(tab, [ad(name), "Sold for", choice])
}

test "an ad that's sold for the back page goes nowhere else, until that's changed" {
  tab = open_with(Dummy())
  book_with_details(tab, "Hovland Market", 5, 6, ink: "Color", sold_for: "Page 8, Back")
  expect dimmed(tab) == ""
  hold_over(tab, "Hovland", 7, 2.5, 11.0)
  expect dimmed(tab) == "1 2 3 4 5 6 7"
  expect tab.texts(css(".quote")) == ["Adds $240"] and tab.count(css("#side-1 .quote")) == 1
  expect status(tab) == "Hovland Market was sold for page 8."
  tab.pointer_up()
  expect has_toast(tab, "Hovland Market was sold for page 8. It's back on the slip.")
  expect tab.is_visible("1 to place") and dimmed(tab) == ""

  drag_to(tab, "Hovland", 8, 2.5, 9.0)
  expect totals(tab) == "30 6% | 450 | 1, 8 | $240 1 side"
  wait_out_double_press()
  sell_for(tab, "Hovland", "Right-hand page")
  expect status(tab)
    == "Hovland Market is now sold for a right-hand page, so it's back on the slip."
      + " Pages 1 and 8 turn black: −$240."
  expect tab.is_visible("1 to place") and totals(tab) == "0 0% | 480 | None | $0 0 sides"

  hold_over(tab, "Hovland", 2, 2.5, 9.0)
  expect dimmed(tab) == "2 4 6 8" and tab.count(css(".quote")) == 4
  tab.pointer_up()
  expect has_toast(tab, "Hovland Market was sold for a right-hand page.")
  tab.click("Undo")
  expect tab.attribute(ad("Hovland"), "aria-label")
    == "Hovland Market, 5 col × 6 in, color, sold for page 8, on page 8"
}

test "the keys change a position in one step, and neither move the ad nor act on the way" {
  tab = open_tab("/")
  tab.press_in(ad("Hovland"), "enter")
  for key in ["s", "down", "down", "3", "left", "right", "delete", "end"] {
    tab.press(key)
    expect tab.count(css(".landing")) == 0 and tab.is_visible("Page 8, Back")
  }

  tab.press("enter")
  expect status(tab) == "Hovland Market is now sold for page 8." and tab.is_focused(ad("Hovland"))
  tab.press("ctrl+z")
  expect news_by_page(tab) == sample_news and tab.is_disabled("Undo")
}

test "Escape closes the menu and leaves the ad in hand, and the same position isn't a step" {
  tab = open_tab("/")
  tab.press_in(ad("Ives"), "enter")
  press_all(tab, "s escape 5")
  expect tab.count(css("#page-5 .landing")) == 1
  tab.click("Sold for")
  expect tab.texts(css("[aria-checked=true]")) == ["Anywhere"]
  tab.click("Anywhere")
  expect news_by_page(tab) == sample_news and tab.is_disabled("Undo")
}

test "on a phone, taps change a position, and the buttons fit in their row" {
  tab = open_window(each(320, 360), 740)
  tab.tap(ad("Millers"))
  boxes = tab.bounding_boxes(css("#toolbar button"))
  expect boxes.size == 5 and boxes.all(box => box.y == boxes[0].y and box.x >= 0.0)
  tab.tap("Sold for")
  tab.tap("Page 2, Town")
  expect tab.texts(css("#slip .sold")) == ["Sold for page 2"] and tab.is_visible("11 to place")
}

test "an ad has a pin just while it has a sold position" {
  tab = open_tab("/")
  expect tab.count(css(".pin")) == 0
  sell_for(tab, "Okafor", "Right-hand page")
  expect tab.texts(css(".placed:has(.pin)")) == ["Okafor Dental Open Saturdays 2×3"]
  wait_out_double_press()
  sell_for(tab, "Okafor", "Anywhere")
  expect tab.count(css(".pin")) == 0 and status(tab) == "Okafor Dental is now sold for any page."
}
