// What she does on the page, and what she reads there.
import test_tabs { BrowserTab, css, wait }

// An ad, wherever it is, by the start of its advertiser's name.
pub fn ad(name: Str) -> Text { css(".ad[aria-label^='{name}']") }

// Moves the pointer to a point of a page, in columns and inches.
pub fn point_on(tab: BrowserTab, page: Int, x: F64, y: F64) {
  grid = tab.bounding_box(css("#grid-{page}"))
  tab.point_at(css("#grid-{page}"), x * grid.width / 5.0, y * grid.height / 12.0)
}

// Takes an ad by its middle, and holds that over a point of a page.
pub fn hold_over(tab: BrowserTab, name: Str, page: Int, x: F64, y: F64) {
  tab.hover(ad(name))
  tab.pointer_down()
  point_on(tab, page, x, y)
}

pub fn drag_to(tab: BrowserTab, name: Str, page: Int, x: F64, y: F64) {
  hold_over(tab, name, page, x, y)
  tab.pointer_up()
}

// Measures something on a page, as "left top width height" in columns and inches.
pub fn drawn_on(tab: BrowserTab, page: Int, target: Str) -> Text {
  grid = tab.bounding_box(css("#grid-{page}"))
  box = tab.bounding_box(target)
  (column, inch) = (grid.width / 5.0, grid.height / 12.0)
  cells = [
    (box.x - grid.x) / column,
    (box.y - grid.y) / inch,
    box.width / column,
    box.height / inch,
  ]
  cells.map(count => count.to_fixed(1).replace(".0", "")).join(" ")
}

// The room for news on pages 1 to 8.
pub fn news_by_page(tab: BrowserTab) -> Text {
  List.filled_by(8, i => tab.texts(css("#page-{i + 1} .news-inches")).join("")).join(" ")
}

pub const sample_news = "50 52 54 54 60 56 46 30"

pub fn totals(tab: BrowserTab) -> Text { tab.texts(css(".totals dd")).join(" | ") }
pub fn status(tab: BrowserTab) -> Text { tab.texts(css("#note")).join("") }
pub fn has_toast(tab: BrowserTab, text: Str) -> Bool { tab.has_text(css(".toast"), text) }

// The keys' names have spaces between them, as in "5 left enter".
pub fn press_all(tab: BrowserTab, keys: Str) {
  for key in keys.words() { tab.press(key) }
}

pub fn click_all(tab: BrowserTab, controls: [Text]) {
  for control in controls { tab.click(control) }
}

// Puts an ad in the first clear spot of a page, by the keys.
pub fn place(tab: BrowserTab, name: Str, page: Int) {
  tab.press_in(ad(name), "enter")
  press_all(tab, "{page} enter")
}

// Chooses a size in the open booking form.
pub fn set_size(tab: BrowserTab, columns: Int, inches: Int) {
  tab.type("Columns wide", "{columns}")
  tab.type("Inches deep", "{inches}")
}

// Books an ad by the mouse, and fills in its size, ink and sold position.
pub fn book_with_details(
  tab: BrowserTab,
  name: Str,
  columns: Int,
  inches: Int,
  ink: Str = "Black",
  sold_for: Str = "Anywhere",
) {
  tab.click("Book an ad")
  tab.type("Advertiser", name)
  set_size(tab, columns, inches)
  tab.type("Ink", ink)
  tab.type("Sold for", sold_for)
  tab.click("Add to the slip")
}

// Books an ad by the keys, and gives only its name. So it's black, and 2 columns by 4 inches.
pub fn book_by_name(tab: BrowserTab, name: Str) {
  tab.press_in("Book an ad", "enter")
  tab.type("Advertiser", name)
  tab.press("enter")
}

pub fn open_change_form(tab: BrowserTab, name: Str) {
  tab.press_in(ad(name), "enter")
  tab.press("c")
}

pub fn type_keep(tab: BrowserTab, page: Int, text: Str) {
  tab.type("Keep for news on page {page}", text)
  tab.press("enter")
}

// What pages 1 to 8 keep.
pub fn keeps(tab: BrowserTab) -> Text {
  List.filled_by(8, i => tab.value("Keep for news on page {i + 1}")).join(" ")
}

// Moves the mouse to a point of the window.
pub fn point_in_window(tab: BrowserTab, x: F64, y: F64) {
  body = tab.bounding_box(css("body"))
  tab.point_at(css("body"), x - body.x, y - body.y)
}

// Puts a finger on a point of a page, in columns and inches.
pub fn touch_on(tab: BrowserTab, page: Int, x: F64, y: F64) {
  grid = tab.bounding_box(css("#grid-{page}"))
  tab.finger_down(css("#grid-{page}"), x * grid.width / 5.0, y * grid.height / 12.0)
}

// The page ignores a press that comes just after one on another control in the same place.
pub fn wait_out_double_press() { wait(1s) }

// A finger has to rest on an ad before it can drag it.
pub fn rest_finger() { wait(1s) }

pub fn wait_for_tooltip() { wait(1s) }

// Each tab, even the one that saved, hears of a write to storage a moment afterward.
pub fn wait_for_storage_events() { wait(1s) }
