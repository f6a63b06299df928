import test_tabs { BrowserTab, css, open_tab }
import ./page_helpers {
  ad, book_by_name, click_all, drawn_on, news_by_page, open_change_form, place, press_all, set_size,
  status, totals, type_keep,
}
import ./proofreading { expect_form, saved_ads }
import ./sample
import ./tab_helpers { open_window, pass_on }

with test_tabs

fn change(tab: BrowserTab, name: Str, field: Str, text: Str) {
  open_change_form(tab, name)
  tab.type(field, text)
  tab.click("Save changes")
}

fn resize(tab: BrowserTab, name: Str, columns: Int, inches: Int) {
  open_change_form(tab, name)
  set_size(tab, columns, inches)
  tab.click("Save changes")
}

fn details(tab: BrowserTab) -> Text {
  typed = [tab.value("Advertiser"), tab.value("Slogan (optional)")]
  chosen = tab.texts(css("dialog option:checked"))
  "{typed.join(" | ")} | {chosen.join(" | ")}"
}

test "an ad on a left-hand page grows up and to the right, in one step of Undo" {
  set_time_limit(120s)
  tab = open_tab("/")
  click_all(tab, [ad("Lindqvist"), "Change booking"])
  expect tab.texts(css("dialog h2, dialog button")) == ["Change a booking", "Close", "Save changes"]
  expect details(tab) == "Lindqvist Hardware | Shovels are in | 2 | 4 | Black | Hardware | Anywhere"
  set_size(tab, 3, 5)
  tab.click("Save changes")
  expect drawn_on(tab, 2, ad("Lindqvist")) == "0 7 3 5"
  expect status(tab)
    == "Lindqvist Hardware is changed: page 2, col 1–3, 7 in down, leaves 45 for news."
  expect news_by_page(tab) == "50 45 54 54 60 56 46 30" and totals(tab).starts_with("85 ")
  tab.click("Undo")
  expect drawn_on(tab, 2, ad("Lindqvist")) == "0 8 2 4" and tab.is_disabled("Undo")
  tab.click("Redo")
  expect drawn_on(tab, 2, ad("Lindqvist")) == "0 7 3 5"
}

test "an ad on a right-hand page keeps its right edge, and the change is saved" {
  set_time_limit(120s)
  tab = open_tab("/")
  resize(tab, "Okafor", 3, 4)
  expect drawn_on(tab, 3, ad("Okafor")) == "2 8 3 4"
  expect news_by_page(tab) == "50 52 48 54 60 56 46 30"
  resize(tab, "Okafor", 1, 2)
  for _ in 0..2 {
    expect drawn_on(tab, 3, ad("Okafor")) == "4 10 1 2"
    expect news_by_page(tab) == "50 52 58 54 60 56 46 30"
    tab.click("Run sheet")
    expect tab.texts(css("tbody tr")).filter(row => row.starts_with("Okafor"))
      == ["Okafor Dental 3 col 5, 10 in down 1 col × 2 in 2 Black"]
    tab.reload()
  }
}

test "a change of ink leaves the ad in place, and the stamps and the charge follow" {
  set_time_limit(120s)
  tab = open_tab("/")
  change(tab, "Sal", "Ink", "Color")
  expect drawn_on(tab, 7, ad("Sal")) == "1 10 1 2"
  expect status(tab)
    == "Sal the Barber is changed: page 7, col 2, 10 in down, leaves 46 for news."
      + " Pages 2 and 7 turn color: +$240."
  expect tab.texts(css("#page-2 .stamp")) == ["Color with page 7"]
  expect totals(tab).ends_with("$720 3 sides")
  change(tab, "Petal", "Ink", "Black")
  expect status(tab).ends_with(" Pages 4 and 5 turn black: −$240.")
  expect totals(tab) == "78 16% | 402 | 1, 2, 7, 8 | $480 2 sides"
}

test "the keys alone change an ad on the slip, which keeps its turn" {
  tab = open_tab("/")
  var lines = tab.texts(css("#slip li"))
  tab.press_in(ad("Attic"), "enter")
  tab.press("c")
  expect tab.is_focused("Advertiser") and tab.value("Advertiser") == "Attic Books"
  tab.type("Advertiser", "Attic Books & Maps")
  press_all(tab, "tab tab down tab up up tab down tab tab tab tab enter")
  lines[6] = "Attic Books & Maps 2 col × 2 in Color"
  expect tab.texts(css("#slip li")) == lines and lines.size == 10
  expect status(tab) == "Attic Books & Maps is changed, and is still on the slip."
  expect totals(tab).ends_with("$480 2 sides") and tab.is_focused(ad("Attic"))
}

test "the form shows a sold position, and a change keeps it" {
  tab = open_tab("/")
  click_all(tab, [ad("Hovland"), "Sold for", "Page 8, Back"])
  open_change_form(tab, "Hovland")
  expect details(tab).ends_with("5 | 6 | Color | Grocer | Page 8, Back")
  set_size(tab, 3, 4)
  tab.type("Slogan (optional)", "Cider is in")
  tab.click("Save changes")
  expect drawn_on(tab, 8, ad("Hovland")) == "0 8 3 4"
  expect tab.attribute(ad("Hovland"), "aria-label")
    == "Hovland Market, 3 col × 4 in, color, sold for page 8, on page 8"
  expect tab.texts(css(".placed:has(.pin)")) == ["Hovland Market Cider is in 3×4"]
  expect news_by_page(tab) == "50 52 54 54 60 56 46 48"
}

test "saving the form as it was, or closing it, changes nothing" {
  tab = open_tab("/")
  open_change_form(tab, "Town Clerk")
  tab.click("Save changes")
  open_change_form(tab, "Town Clerk")
  tab.type("Ink", "Color")
  tab.click("Close")
  open_change_form(tab, "Town Clerk")
  expect details(tab) == "Town Clerk | Dog tags due | 2 | 2 | Black | Public notice | Anywhere"
  tab.type("Advertiser", each("", "  "))
  tab.press("enter")
  expect tab.is_disabled("Save changes")
  tab.click("Close")
  expect_form(tab, sample.week().ads.values())
  expect tab.is_disabled("Undo") and tab.stored(:unsent, "dummy") is none
  expect tab.is_focused(ad("Town Clerk"))
  tab.click("Book an ad")
  expect tab.texts(css("dialog h2, dialog button")) == ["Book an ad", "Close", "Add to the slip"]
  expect details(tab) == " |  | 2 | 4 | Black | Shop | Anywhere"
}

test "she's asked before she leaves the page, only once she has altered something" {
  set_time_limit(120s)
  (field, text) = each(
    ("Advertiser", ""),
    ("Slogan (optional)", ""),
    ("Columns wide", "3"),
    ("Inches deep", "3"),
    ("Ink", "Color"),
    ("Trade", "Bank"),
    ("Sold for", "Page 6, Records"),
  )
  tab = open_tab("/")
  open_change_form(tab, "Town Clerk")
  tab.reload()
  expect tab.browser_messages().is_empty()
  open_change_form(tab, "Town Clerk")
  tab.type(field, text)
  tab.reload()
  expect tab.browser_messages() == ["Leave site?"]
}

test "a change is made where the ad is, and not where it was being aimed" {
  tab = open_tab("/")
  tab.press_in(ad("Okafor"), "enter")
  press_all(tab, "5 c")
  tab.type("Trade", "Bank")
  tab.click("Save changes")
  var ads = sample.week().ads.values()
  ads[2].booking.trade = :bank
  expect saved_ads(tab) == ads and tab.count(css(".landing")) == 0
  tab.reload()
  expect tab.browser_messages().is_empty()
}

test "C needs a picked ad, and the dummy's keys don't act behind the form" {
  tab = open_tab("/")
  change(tab, "Okafor", "Inches deep", "4")
  tab.press("c")
  tab.press("enter")
  tab.press("ctrl+c")
  expect tab.count(css("dialog")) == 0
  press_all(tab, "c 5 delete ctrl+z escape")
  expect news_by_page(tab) == "50 52 52 54 60 56 46 30" and tab.count(css("dialog")) == 0
}

test "on a phone, taps change a booking, and the buttons hold their labels" {
  width = each(320, 360, 414)
  tab = open_window(width, 740)
  tab.tap(ad("Millers"))
  toolbar = tab.bounding_box(css("#toolbar"))
  for box in tab.bounding_boxes(css("#toolbar button")) {
    expect 0.0 <= box.x and box.x + box.width <= F64(width)
    expect box.y + box.height <= toolbar.y + toolbar.height
  }

  expect not tab.overflows_horizontally(css("html, #toolbar button"))
  tab.tap("Change booking")
  tab.type("Inches deep", "3")
  tab.tap("Save changes")
  expect drawn_on(tab, 1, ad("Millers")) == "0 9 5 3"
}

fn warning(tab: BrowserTab) -> Text { tab.texts(css("dialog .warning")).join("") }

test "a change that the page won't take sends the ad to the slip, and she's warned first" {
  set_time_limit(120s)
  (field, text, problem) = each(
    ("Columns wide", "4", "would overlap Sal the Barber"),
    ("Inches deep", "6", "would leave 40 for news, and page 7 keeps 43"),
    ("Sold for", "Page 2, Town", "was sold for page 2"),
  )
  tab = open_tab("/")
  type_keep(tab, 7, "43")
  open_change_form(tab, "Dunn")
  tab.type("Inches deep", "5")
  expect warning(tab) == ""
  tab.type(field, text)
  expect warning(tab) == "Saving sends this ad back to the slip, since it {problem}."
  tab.click("Save changes")
  expect status(tab) == "Dunn Feed & Seed is changed, and is back on the slip: it {problem}."
  expect news_by_page(tab) == "50 52 54 54 60 56 58 30" and tab.is_visible("11 to place")
  expect tab.is_focused(ad("Dunn"))
  tab.press("ctrl+z")
  expect saved_ads(tab) == sample.week().ads.values()
}

test "a color ad that outgrows the margin takes its color to the slip" {
  tab = open_tab("/")
  tab.press_in(ad("Petal"), "enter")
  press_all(tab, "up enter")
  change(tab, "Petal", "Inches deep", "12")
  expect status(tab)
    == "Petal & Stem is changed, and is back on the slip: it would cross the margin."
      + " Pages 4 and 5 turn black: −$240."
  expect tab.texts(css("#slip li"))[0] == "Petal & Stem 2 col × 12 in Color"
}

test "the form outlasts another tab's work, and changes the ad where it is by then" {
  set_time_limit(120s)
  (tab, other) = (open_tab("/"), open_tab("/", browser: "elsewhere"))
  open_change_form(tab, "Okafor")
  set_size(tab, 3, 4)
  place(other, "Okafor", 5)
  place(other, "Ives", 3)
  pass_on(other, tab, is_heard: each(true, false))
  tab.click("Save changes")
  tab.reload()
  expect news_by_page(tab) == "50 52 58 54 48 56 46 30"
}

test "the form isn't saved over a booking that another tab has changed, canceled or replaced" {
  set_time_limit(120s)
  (tab, other) = (open_tab("/"), open_tab("/", browser: "elsewhere"))
  open_change_form(tab, "Millers")
  tab.type("Slogan (optional)", "Free checking")
  match each("change", "cancel", "replace") {
    "change" => change(other, "Millers", "Ink", "Color")
    "cancel" => click_all(other, [ad("Millers"), "Cancel booking"])
    else => {
      click_all(other, ["Start over", "Begin a week with no bookings", "Replace it"])
      book_by_name(other, "County Fair")
    }
  }

  is_heard = each(true, false)
  pass_on(other, tab, is_heard: is_heard)
  if not is_heard { tab.click("Save changes") }
  expect warning(tab).starts_with("Another tab has changed or canceled this booking.")
  expect tab.is_disabled("Save changes") and tab.value("Slogan (optional)") == "Free checking"
  tab.click("Close")
  expect tab.count(css("dialog")) == 0 and saved_ads(tab) == saved_ads(other)
}

test "a change that can't be saved is still made, and she's told" {
  tab = open_tab("/")
  tab.set_storage_full(true)
  change(tab, "Okafor", "Inches deep", "4")
  expect status(tab).starts_with("Not saved. Okafor Dental is changed")
  tab.set_storage_full(false)
  change(tab, "Okafor", "Columns wide", "3")
  tab.reload()
  expect news_by_page(tab) == "50 52 48 54 60 56 46 30"
}

test "a stray click outside the form neither closes it nor lets Undo act behind it" {
  tab = open_tab("/")
  change(tab, "Okafor", "Inches deep", "4")
  open_change_form(tab, "Okafor")
  tab.point_at(css("dialog"), -50.0, 50.0)
  tab.pointer_down()
  tab.pointer_up()
  tab.press("ctrl+z")
  expect tab.is_visible("Change a booking") and saved_ads(tab)[2].booking.size.inches == 4
}
