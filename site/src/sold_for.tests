import test_tabs { css, open_tab, role, wait }
import ./dummy { Dummy }
import ./page_helpers { ad, book_as, place }
import ./proofreading { open_with }

with test_tabs

test "an ad can be sold for anywhere, a right-hand page, or a page by its number and name" {
  tab = open_tab("/")
  tab.click("Book an ad")
  expect tab.texts(css("dialog label:last-child option")) == [
    "Anywhere", "Right-hand page", "Page 1, Front", "Page 2, Town", "Page 3, Opinion",
    "Page 4, Neighbors", "Page 5, Schools", "Page 6, Records", "Page 7, Sports", "Page 8, Back",
  ]
}

test "the slip, the tooltip and the run sheet show a sold position" {
  tab = open_with(Dummy())
  book_as(tab, "Market", 5, 6, sold_for: "Page 8, Back")
  book_as(tab, "Motors", 3, 6, sold_for: "Right-hand page")
  book_as(tab, "Books", 1, 4)
  expect tab.texts(css("#slip li")) == [
    "Market 5 col × 6 in Black Sold for page 8",
    "Motors 3 col × 6 in Black Sold for a right-hand page",
    "Books 1 col × 4 in Black",
  ]

  place(tab, "Motors", 3)
  tab.hover(ad("Motors"))
  wait(1s)
  expect tab.texts(role(:tooltip))
    == ["Motors, 3 col × 6 in, black, sold for a right-hand page, on page 3"]
  tab.click("Run sheet")
  expect tab.texts(css("tbody tr:has(td + td)")) == [
    "Motors 3 col 3–5, 6 in down 3 col × 6 in 18 Black Right-hand",
    "Market still on the slip 5 col × 6 in 30 Black Page 8",
    "Books still on the slip 1 col × 4 in 4 Black",
  ]
  expect not tab.overflows_horizontally(css("td"))
}
