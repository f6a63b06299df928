import test_tabs { BrowserTab, css, open_tab, wait }
import ./dummy { Dummy }
import ./helpers { add, at }
import ./page_helpers {
  ad, book_with_details, click_all, drag_to, drawn_on, has_toast, keeps, news_by_page, place,
  press_all, sample_news, status, type_keep,
}
import ./tab_helpers { open_with }

with test_tabs

test "a page takes ads until it has just the news that it keeps" {
  set_time_limit(120s)
  tab = open_with(Dummy())
  type_keep(tab, 3, "48")
  expect status(tab) == "Page 3 keeps 48 for news."
  book_with_details(tab, "Dunn Feed", 3, 4)
  book_with_details(tab, "Ives Piano", 1, 1)
  place(tab, "Dunn", 3)
  drag_to(tab, "Dunn", 3, 1.5, 2.0)
  expect drawn_on(tab, 3, ad("Dunn")) == "0 0 3 4"
    and news_by_page(tab) == "60 60 48 60 60 60 60 60"

  // The keys find a clear spot, though Dunn Feed is in the corner that they'd fall back on.
  tab.press_in(ad("Ives"), "enter")
  tab.press("3")
  expect status(tab) == "Ives Piano would leave 47 for news, and page 3 keeps 48."
  tab.press("enter")
  expect has_toast(
    tab,
    "Ives Piano would leave 47 for news, and page 3 keeps 48. It's back on the slip.",
  )
  drag_to(tab, "Ives", 3, 1.5, 1.5)
  expect has_toast(tab, "Ives Piano would overlap Dunn Feed, so it's back on the slip.")

  for text in ["49", "−1", "-1", "12.5", "many", "", "9".repeat(30)] {
    wait(10s)  // The last toast goes away.
    type_keep(tab, 3, text)
    expect keeps(tab) == "0 0 48 0 0 0 0 0"
    expect has_toast(tab, "from 0 to the page's news, which is 48. Page 3 still keeps 48.")
  }

  type_keep(tab, 3, " 47 ")
  drag_to(tab, "Ives", 3, 4.5, 11.5)
  expect news_by_page(tab) == "60 60 47 60 60 60 60 60"
}

test "a figure is one step of Undo, even from its field, and an unchanged one is none" {
  tab = open_tab("/")
  for text in ["00", "61", "40", "040"] { type_keep(tab, 5, text) }
  tab.press("ctrl+z")
  expect keeps(tab) == "0 0 0 0 0 0 0 0" and tab.is_disabled("Undo")
  tab.press("ctrl+shift+z")
  tab.reload()
  expect keeps(tab) == "0 0 0 0 40 0 0 0"
}

test "a tap selects the figure, leaving enters it, and Escape takes it back" {
  tab = open_tab("/")
  tab.tap(css("#page-2 .keep label"))
  press_all(tab, "3 5 tab")
  tab.tap("Keep for news on page 4")
  press_all(tab, "2 tab")
  tab.click("Keep for news on page 2")
  press_all(tab, "9 escape tab")
  expect keeps(tab) == "0 35 0 2 0 0 0 0"
}

test "with an ad picked up, a click on Keep isn't a drop, and its digits don't choose a page" {
  tab = open_tab("/")
  tab.click(ad("Ives"))
  tab.click("Keep for news on page 5")
  press_all(tab, "4 2 backspace 1 enter")
  expect keeps(tab) == "0 0 0 0 41 0 0 0" and news_by_page(tab) == sample_news
}

test "the figures outlast the ads, until the sample week is brought back" {
  tab = open_tab("/")
  type_keep(tab, 3, "48")
  click_all(tab, ["Start over", "Put every ad back on the slip"])
  expect keeps(tab) == "0 0 48 0 0 0 0 0"
  click_all(tab, ["Start over", "Begin a week with no bookings"])
  type_keep(open_tab("/"), 1, "60")
  tab.click("Replace it")
  expect keeps(tab) == "60 0 48 0 0 0 0 0" and tab.count(css(".ad")) == 0
  click_all(tab, ["Start over", "Bring back the sample week"])
  expect keeps(tab) == "0 0 0 0 0 0 0 0"
}

fn offers(tab: BrowserTab) -> List<Text> { tab.texts(css(".fold:has(.gather) h2 b")) }

test "Gather is offered only where the sold positions and the figures allow" {
  var dummy = Dummy()
  _ = add(edit dummy, 2, 3, at(7, 3, 9), ink: :color, name: "Al's")
  _ = add(edit dummy, 5, 6, at(8, 0, 6), ink: :color, sold_for: :page(8), name: "Hovland Market")
  tab = open_with(dummy)
  expect offers(tab) == ["2 + 7"]
  type_keep(tab, 1, "60")
  type_keep(tab, 8, "25")
  expect offers(tab).is_empty()
  type_keep(tab, 8, "24")
  tab.click(css("#side-2 .gather"))
  expect drawn_on(tab, 8, ad("Al")) == "0 3 2 3"
}

test "the totals fit their page in any window" {
  tab = open_tab("/")
  type_keep(tab, 7, "46")
  for (width, height) in [
    (320, 640), (360, 740), (740, 600), (992, 700), (1180, 700), (1280, 720), (1440, 900),
  ] {
    tab.resize(width, height)
    expect not tab.overflows_horizontally(css("html, .page dl, .page dl div, .keep input"))
  }
}
