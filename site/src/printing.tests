import test_tabs { BrowserTab, css, open_tab }
import ./page_helpers { ad, drag_to, hold_over, place, totals }
import ./proofreading { expect_form, expect_pages, saved_ads }

with test_tabs

// A sheet on its side, less margins of 0.4 inches, at 96 pixels to the inch.
table Paper | width: Int | height: Int {
  letter    | 979        | 739
  a4        | 1045       | 716
}

fn print(tab: BrowserTab, paper: Paper = :letter) {
  tab.set_printing(true)
  tab.resize(paper.width, paper.height)
}

fn words(tab: BrowserTab, selector: Str) -> Text { tab.texts(css(selector)).join(" ") }

fn expect_just_the_dummy(tab: BrowserTab) {
  expect_pages(tab, saved_ads(tab))
  expect words(tab, "body") == words(tab, ".masthead, .sides")
  for mark in [".gather", ".landing", ".cutout", ".lifted", ".penciled", ".struck", ".quote"] {
    expect not tab.is_visible(css(mark))
  }
}

test "the printed dummy has the ads, stamps and totals on one sheet, and no controls" {
  paper = each(Paper.letter, Paper.a4)
  tab = open_tab("/")
  place(tab, "Bluebird", 2)
  print(tab, paper: paper)
  expect totals(tab) == "86 18% | 394 | 1, 2, 4, 5, 7, 8 | $720 3 sides"
  expect_just_the_dummy(tab)
  expect not tab.overflows_horizontally(css("html, .totals div, .fold, .page dl"))
  expect tab.bounding_box(css(".desk")).height <= F64(paper.height)
  tab.set_printing(false)
  expect_form(tab, saved_ads(tab))
}

// The page's own Print button is hidden then, but the browser's still works.
test "a move that's under way isn't printed" {
  tab = open_tab("/")
  if each(true, false) {
    hold_over(tab, "Petal", 2, 3.0, 3.5)
  } else {
    tab.press_in(ad("Petal"), "enter")
    tab.press("2")
  }

  for mark in [".landing", ".penciled", ".struck", ".quote"] { expect tab.is_visible(css(mark)) }
  print(tab)
  expect_just_the_dummy(tab)
  expect totals(tab) == "78 16% | 402 | 1, 4, 5, 8 | $480 2 sides"
}

test "a toast or an open menu isn't printed" {
  tab = open_tab("/")
  drag_to(tab, "Okafor", 2, 2.0, 9.5)
  tab.click("Start over")
  expect tab.is_visible(css(".toast")) and tab.is_visible("Bring back the sample week")
  print(tab)
  expect_just_the_dummy(tab)
}
