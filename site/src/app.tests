import json
import test_tabs { css, open_tab }
import ./dummy { Dummy }
import ./helpers { add, at, eleven_ads_for_ten_spots, small_color_ads }
import ./page_helpers { ad, drawn_on, news_by_page, place, press_all, sample_news, status, totals }
import ./proofreading { expect_form, saved_ads }
import ./sample
import ./tab_helpers { open_with }

with test_tabs

test "README.md's example runs as shown" {
  tab = open_tab("/")
  expect totals(tab).ends_with("$480 2 sides") and tab.is_visible("10 to place")
  tab.click(ad("Bluebird"))
  press_all(tab, "2 enter")
  expect status(tab)
    == "Bluebird Diner to page 2, col 3–4, 8 in down, leaves 44 for news. Pages 2 and 7 turn color: +$240."
  expect tab.texts(css("#page-7 .stamp")) == ["Color with page 2"]
  expect totals(tab).ends_with("$720 3 sides")
  tab.click(css("#side-2 .gather"))
  expect status(tab) == "Moved Bluebird Diner to page 8. Pages 2 and 7 turn black: −$240."
  tab.click("Place the slip")
  expect status(tab) == "Placed 9 ads."
  expect totals(tab) == "166 35% | 314 | 1, 4, 5, 8 | $480 2 sides"
}

test "each page reports its ads and its room for news" {
  tab = open_tab("/")
  expect tab.texts(css("h3 b")) == ["1", "8", "2", "7", "3", "6", "4", "5"]
  expect tab.texts(css(".ad-inches")) == ["10", "30", "8", "14", "6", "4", "6", "0"]
  expect tab.texts(css(".news-inches")) == ["50", "30", "52", "46", "54", "56", "54", "60"]
  expect tab.texts(css("#page-7 .run")) == ["12", "10", "8", "8", "8"]
}

test "a page with a color ad is stamped, and so is its partner" {
  tab = open_tab("/")
  expect tab.texts(css(".stamp")) == ["Color with page 8", "Color", "Color", "Color with page 4"]
  expect tab.texts(css(".charge")) == ["Color $240", "Black only", "Black only", "Color $240"]
}

test "an ad is drawn at its place and its booked size" {
  tab = open_tab("/")
  grid = tab.bounding_box(css("#grid-3"))
  box = tab.bounding_box(css("#grid-3 .placed"))
  (column, inch) = (grid.width / 5.0, grid.height / 12.0)
  expect (box.x - grid.x - 3.0 * column).abs() < 0.5 and (box.y - grid.y - 9.0 * inch).abs() < 0.5
  expect (box.width - 2.0 * column).abs() < 0.5 and (box.height - 3.0 * inch).abs() < 0.5
}

test "the slip lists the ads that aren't on a page, with their sizes and inks" {
  tab = open_tab("/")
  lines = tab.texts(css("#slip li"))
  expect lines.size == 10 and tab.is_visible("10 to place") and tab.count(css(".placed")) == 8
  expect lines[0] == "Bluebird Diner 2 col × 4 in Color"
  expect lines[2] == "Pruitt Estate Sale 3 col × 5 in Black"
}

test "the boxed totals are for the whole paper" {
  tab = open_tab("/")
  expect tab.texts(css(".totals dd")) == ["78 16%", "402", "1, 4, 5, 8", "$480 2 sides"]
}

test "Gather saves what it says, and can be undone" {
  tab = open_tab("/")
  expect tab.texts(css(".gather")) == ["Gather −$240", "Gather −$240"]
  tab.click(css("#side-4 .gather"))
  expect status(tab) == "Moved Petal & Stem to page 8. Pages 4 and 5 turn black: −$240."
  expect totals(tab) == "78 16% | 402 | 1, 8 | $240 1 side" and tab.count(css(".gather")) == 0
  expect news_by_page(tab) == "50 52 54 60 60 56 46 24"
  tab.click("Undo")
  expect news_by_page(tab) == sample_news
}

test "Gather names both of two ads, and stacks the larger one first" {
  tab = open_tab("/")
  place(tab, "Bluebird", 5)
  tab.click(css("#side-4 .gather"))
  expect status(tab)
    == "Moved Petal & Stem to page 8 and Bluebird Diner to page 8. Pages 4 and 5 turn black: −$240."
  expect drawn_on(tab, 8, ad("Bluebird")) == "0 2 2 4"
    and drawn_on(tab, 8, ad("Petal")) == "2 3 2 3"
  expect news_by_page(tab) == "50 52 54 60 60 56 46 16"
}

test "Gather moves twenty small ads to the back page" {
  tab = open_with(small_color_ads(20))
  expect totals(tab) == "21 4% | 459 | 1, 2, 7, 8 | $480 2 sides"
  tab.click(css("#side-2 .gather"))
  expect tab.count(css("#page-8 .placed")) == 21 and news_by_page(tab) == "60 60 60 60 60 60 60 39"
  expect totals(tab) == "21 4% | 459 | 1, 8 | $240 1 side"
}

test "a side that Gather gives up on is drawn as usual, without the offer" {
  set_time_limit(120s)
  dummy = eleven_ads_for_ten_spots()
  tab = open_with(dummy)
  expect_form(tab, dummy.ads.values())
  expect tab.texts(css(".fold:has(.gather) h2 b")) == ["1 + 8"]
}

test "color on each side makes every page a color page" {
  tab = open_tab("/")
  place(tab, "Bluebird", 7)
  place(tab, "Crumb", 3)
  expect totals(tab) == "90 19% | 390 | All | $960 4 sides" and tab.count(css(".stamp")) == 8
}

test "the whole slip can be placed without paying for another side" {
  tab = open_tab("/")
  for name in ["Northwoods", "Ridgeway", "Bluebird", "Crumb"] { place(tab, name, 5) }
  for name in ["Pruitt", "Four", "Attic", "Maple", "Ives"] { place(tab, name, 2) }
  expect not tab.is_visible("All placed")
  place(tab, "Rialto", 8)
  expect tab.is_visible("All placed") and news_by_page(tab) == "50 19 54 54 15 56 46 20"
  expect totals(tab) == "166 35% | 314 | 1, 4, 5, 8 | $480 2 sides"
}

test "random use breaks neither the page nor a rule" {
  set_time_limit(240s)
  tab = open_tab("/")
  for _ in 0..20 {
    tab.run_random_steps(5)
    ads = saved_ads(tab)
    expect_form(tab, ads)

    // Random steps soon start over, and empty pages have no rules to break.
    if ads.all(each => each.place == :slip) {
      tab.store(:unsent, "dummy", json.encode(sample.week()))
    }
  }
}

test "an ad of any size is drawn at that size" {
  set_time_limit(120s)
  columns = each(1..=5)
  var dummy = Dummy()
  for inches in 1..=12 {
    spot = if inches <= 6 {
      at(inches, 0, 0)
    } else {
      at(if inches < 12 { 12 - inches } else { 8 }, 5 - columns, 12 - inches)
    }

    _ = add(edit dummy, columns, inches, spot, ink: if inches == columns { :color } else { :black })
  }

  expect_form(open_with(dummy), dummy.ads.values())
}

test "only color ads are drawn in color, and a thumbnail has its ad's shape" {
  tab = open_tab("/")
  expect tab.texts(css(".artwork.in-color b")) == ["Hovland Market", "Petal & Stem"]
  shape = css("[aria-label^=Pruitt] rect")
  expect tab.attribute(shape, "width") == "6" and tab.attribute(shape, "height") == "5"
}
