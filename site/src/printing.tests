import test_tabs { BrowserTab, css, open_tab }
import ./dummy { Dummy }
import ./helpers { add, at, older_save, promised_week }
import ./page_helpers { ad, drag_to, hold_over, keeps, place, totals, type_keep }
import ./proofreading { expect_form, expect_pages, saved_ads }
import ./tab_helpers { Paper, open_with, open_with_older, print }

with test_tabs

fn words(tab: BrowserTab, selector: Str) -> Text { tab.texts(css(selector)).join(" ") }

fn expect_just_the_dummy(tab: BrowserTab) {
  expect_pages(tab, saved_ads(tab))
  expect words(tab, "body") == words(tab, ".masthead, .sides")
  for mark in [
    ".gather", ".landing", ".cutout", ".lifted", ".dimmed", ".penciled", ".struck", ".quote",
  ] {
    expect not tab.is_visible(css(mark))
  }
}

test "the printed dummy has the ads, stamps and totals on one sheet, and no controls" {
  paper = each(Paper.letter, Paper.a4)
  tab = open_tab("/")
  place(tab, "Bluebird", 2)
  print(tab, paper: paper)
  expect totals(tab) == "86 18% | 394 | 1, 2, 4, 5, 7, 8 | $720 3 sides"
  expect_just_the_dummy(tab)
  expect not tab.overflows_horizontally(css("html, .totals div, .fold, .page dl"))
  expect tab.bounding_box(css(".desk")).height <= F64(paper.height)
  tab.set_printing(false)
  expect_form(tab, saved_ads(tab))
}

test "the printed dummy says how many ads are still on the slip, beside the totals" {
  tab = open_tab("/")
  expect not tab.is_visible("10 ads still on the slip")
  print(tab)
  expect tab.is_visible("10 ads still on the slip")
  (note, boxes) = (tab.bounding_box(css(".unplaced")), tab.bounding_box(css(".totals")))
  expect boxes.y <= note.y and note.y + note.height <= boxes.y + boxes.height
  expect 0.0 <= boxes.x - (note.x + note.width) < 20.0
}

test "the printed dummy says so of one ad, and says nothing once that's placed" {
  tab = open_with_older(older_save)
  print(tab)
  expect tab.is_visible("1 ad still on the slip")
  tab.set_printing(false)
  place(tab, "VFW", 3)
  print(tab)
  expect not tab.has_text(css("body"), "on the slip")
}

test "the widest totals and a long slip still print on one sheet" {
  paper = each(Paper.letter, Paper.a4)
  var dummy = Dummy()
  for page in 1..=8 {
    _ = add(edit dummy, 5, 12, at(page, 0, 0), ink: if page < 4 { :color } else { :black })
  }

  for _ in 0..100 { _ = add(edit dummy, 1, 1, :slip) }
  tab = open_with(dummy)
  print(tab, paper: paper)
  expect tab.is_visible("100 ads still on the slip")
  expect not tab.overflows_horizontally(css("html, .masthead, .totals div"))
  expect tab.bounding_box(css(".desk")).height <= F64(paper.height)
}

test "the printed dummy shows each figure above 0, and not one that's still being typed" {
  paper = each(Paper.letter, Paper.a4)
  tab = open_tab("/")
  type_keep(tab, 7, "46")
  type_keep(tab, 2, "5")
  tab.type("Keep for news on page 2", "99")
  print(tab, paper: paper)
  expect tab.texts(css(":is(#page-1, #page-2, #page-7) dl")) == [
    "Ads 10 News, col. in. 50",
    "Ads 8 News, col. in. 52 Keep 5",
    "Ads 14 News, col. in. 46 Keep 46",
  ]
  expect not tab.is_visible(css("input")) and not tab.overflows_horizontally(css("html, .page dl"))
  expect tab.bounding_box(css(".desk")).height <= F64(paper.height)
}

// The page's own Print button is hidden then, but the browser's still works.
test "a move that's under way isn't printed" {
  tab = open_tab("/")
  if each(true, false) {
    hold_over(tab, "Petal", 2, 3.0, 3.5)
  } else {
    tab.press_in(ad("Petal"), "enter")
    tab.press("2")
  }

  for mark in [".landing", ".penciled", ".struck", ".quote"] { expect tab.is_visible(css(mark)) }
  print(tab)
  expect_just_the_dummy(tab)
  expect totals(tab) == "78 16% | 402 | 1, 4, 5, 8 | $480 2 sides"
}

test "a toast or an open menu isn't printed" {
  tab = open_tab("/")
  drag_to(tab, "Okafor", 2, 2.0, 9.5)
  tab.click("Start over")
  expect tab.is_visible(css(".toast")) and tab.is_visible("Bring back the sample week")
  print(tab)
  expect_just_the_dummy(tab)
}

fn rows(tab: BrowserTab) -> List<Text> { tab.texts(css("tbody tr:has(td + td)")) }

test "the printed run sheet has every booking, and neither the dummy nor its buttons" {
  tab = open_tab("/")
  drag_to(tab, "Ridgeway", 5, 1.5, 3.0)
  tab.click("Run sheet")
  print(tab)
  expect rows(tab) == [
    "Millers Savings Bank 1 col 1–5, 10 in down 5 col × 2 in 10 Black",
    "Lindqvist Hardware 2 col 1–2, 8 in down 2 col × 4 in 8 Black",
    "Okafor Dental 3 col 4–5, 9 in down 2 col × 3 in 6 Black",
    "Petal & Stem 4 col 1–2, 9 in down 2 col × 3 in 6 Color",
    "Ridgeway Motors 5 col 1–3, at the top 3 col × 6 in 18 Color",
    "Town Clerk 6 col 1–2, 10 in down 2 col × 2 in 4 Black",
    "Dunn Feed & Seed 7 col 3–5, 8 in down 3 col × 4 in 12 Black",
    "Sal the Barber 7 col 2, 10 in down 1 col × 2 in 2 Black",
    "Hovland Market 8 col 1–5, 6 in down 5 col × 6 in 30 Color",
    "Bluebird Diner still on the slip 2 col × 4 in 8 Color",
    "Pruitt Estate Sale still on the slip 3 col × 5 in 15 Black",
    "Northwoods Realty still on the slip 5 col × 3 in 15 Color",
    "Four Paws Vet still on the slip 2 col × 3 in 6 Black",
    "Rialto Theater still on the slip 2 col × 5 in 10 Color",
    "Attic Books still on the slip 1 col × 4 in 4 Black",
    "Crumb & Crust still on the slip 2 col × 2 in 4 Color",
    "Maple Street Shoes still on the slip 3 col × 2 in 6 Black",
    "Ives Piano still on the slip 1 col × 2 in 2 Black",
  ]
  expect words(tab, "body")
    == "Run sheet Advertiser Page Position Size Col. in. Ink Sold for {rows(tab).join(" ")}"
}

// On a screen, the table scrolls, and only draws the rows that are in view.
test "a long run sheet prints in full, and so do the longest names" {
  set_time_limit(120s)
  var dummy = Dummy(), expected = List<Text>()
  for i in 0..96 {
    (advertiser, page, top) = ("{i}".pad_start(40, fill: 'W'), i / 12 + 1, i % 12)
    _ = add(edit dummy, 5, 1, at(page, 0, top), name: advertiser)
    depth = if top == 0 { "at the top" } else { "{top} in down" }
    expected.push("{advertiser} {page} col 1–5, {depth} 5 col × 1 in 5 Black")
  }

  tab = open_with(dummy)
  tab.click("Run sheet")
  print(tab)
  expect rows(tab) == expected
  expect not tab.overflows_horizontally(css("html, dialog, .entries, td"))
  table = tab.bounding_box(css("table"))
  for frame in tab.bounding_boxes(css("dialog, .entries")) {
    expect table.y + table.height <= frame.y + frame.height
  }
}

// A cell is as deep as its row, so a short name's row shows whether a column's text wraps.
// A row of one line is 42 pixels deep, and one of two is at least 45.
fn is_one_line(tab: BrowserTab, row: Int) -> Bool {
  tab.bounding_boxes(css("tbody tr:has(td + td)"))[row].height < 44.0
}

test "long names are whole on the printed run sheet, and their sizes and positions don't wrap" {
  names: List<Text> = ["St. Olaf Lutheran Church Rummage Sale", "W".repeat(40), "Al"]
  var dummy = Dummy()
  for i, name in names { _ = add(edit dummy, 2, 2, at(2 * i + 1, 3, 10), name: name) }

  tab = open_with(dummy)
  tab.click("Run sheet")
  print(tab, paper: each(Paper.letter, Paper.a4))
  expect tab.texts(css("td[data-label=Advertiser]")) == names
  expect rows(tab).all(row => row.ends_with(" col 4–5, 10 in down 2 col × 2 in 4 Black"))
  expect not tab.overflows_horizontally(css("html, dialog, .entries, td"))
  expect is_one_line(tab, 2)
}

test "on the printed run sheet, only a name wraps, even if she turns the paper upright" {
  set_time_limit(120s)
  var dummy = Dummy()
  _ = add(edit dummy, 1, 1, at(1, 0, 0), name: "W".repeat(40))
  _ = add(edit dummy, 5, 12, at(2, 0, 0), name: "Al")
  _ = add(edit dummy, 5, 1, at(3, 0, 11), sold_for: :right_hand, name: "Bo")
  _ = add(edit dummy, 5, 12, :slip, name: "Cy")
  tab = open_with(dummy)
  tab.click("Run sheet")
  print(tab)
  for width in [Paper.a4.width, Paper.letter.width, Paper.letter.height, Paper.a4.height] {
    tab.resize(width, 900)
    for row in 1..=3 { expect is_one_line(tab, row) }
    expect not tab.overflows_horizontally(css("html, dialog, .entries, td"))
  }
}

test "a placed week keeps its promises through a reload, and prints them" {
  paper = each(Paper.letter, Paper.a4)
  tab = open_with(promised_week())
  tab.click("Place the slip")
  tab.reload()
  expect keeps(tab) == "48 0 48 0 0 0 0 0"
  print(tab, paper: paper)
  expect_just_the_dummy(tab)
  expect tab.bounding_box(css(".desk")).height <= F64(paper.height)
  expect words(tab, ":is(#page-1, #page-3) .keep") == "Keep 48 Keep 48"
  expect words(tab, ".placed:has(.pin) b") == "Bank Market Motors"
  expect tab.is_visible(css(".pin")) and tab.is_visible("2 ads still on the slip")

  tab.set_printing(false)
  tab.click("Run sheet")
  print(tab, paper: paper)
  expect rows(tab) == [
    "Bank 1 col 1–5, 10 in down 5 col × 2 in 10 Black Page 1",
    "Diner 2 col 1–2, 8 in down 2 col × 4 in 8 Color",
    "Books 6 col 1, 8 in down 1 col × 4 in 4 Black",
    "Motors 7 col 3–5, 6 in down 3 col × 6 in 18 Color Right-hand",
    "Market 8 col 1–5, 6 in down 5 col × 6 in 30 Color Page 8",
    "Auction still on the slip 5 col × 7 in 35 Black Page 8",
    "Realty still on the slip 5 col × 3 in 15 Black Page 3",
  ]
  for row in 0..7 { expect is_one_line(tab, row) }
}
