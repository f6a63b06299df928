// A mouse that's lying still has no say in where the keys put an ad.
import random
import test_tabs { css }
import ./page_helpers {
  ad, click_all, drawn_on, hold_over, point_in_window, point_on, press_all, status, totals,
}
import ./tab_helpers { open_window }

with test_tabs

test "opening the Sold for menu over a resting mouse leaves the aim as it was" {
  tab = open_window(1440, 900)
  point_on(tab, 3, 2.5, 1.0)
  press_all(tab, "tab enter 5 s escape enter")
  expect drawn_on(tab, 5, ad("Bluebird")) == "3 8 2 4" and totals(tab).ends_with("$480 2 sides")
  point_on(tab, 2, 3.5, 3.0)
  tab.focus(ad("Petal"))
  press_all(tab, "enter s escape enter")
  expect drawn_on(tab, 4, ad("Petal")) == "0 9 2 3"
}

test "the keys can scroll the pages out from under a resting mouse" {
  tab = open_window(900, 600)
  tab.press("tab")
  point_in_window(tab, 540.0, 485.0)
  press_all(tab, "enter 1 5 enter")
  expect tab.count(css("#page-5 .ad")) == 1 and drawn_on(tab, 5, ad("Bluebird")) == "3 8 2 4"
}

test "a mouse that really moves takes over the aim, and gives it up as it leaves the pages" {
  tab = open_window(1440, 900)
  if each(true, false) { point_on(tab, 3, 2.5, 1.0) }
  press_all(tab, "tab enter 5")
  point_on(tab, 6, 1.0, 1.0)
  tab.hover(css("h1"))
  expect status(tab).starts_with("Click or tap a place") and tab.count(css(".landing")) == 0
  tab.press("5")
  point_on(tab, 6, 1.0, 1.0)
  tab.press("enter")
  expect drawn_on(tab, 6, ad("Bluebird")) == "0 0 2 4"
}

test "the mouse has no say, however it came to lie where it does" {
  tab = open_window(1440, 900)
  match each("drag", "menu", "dialog", "reload") {
    "drag" => {
      hold_over(tab, "Ives", 2, 2.5, 2.0)
      point_on(tab, 3, 2.5, 2.0)
      tab.pointer_up()
    }
    "menu" => {
      tab.click("Start over")
      point_in_window(tab, 700.0, 200.0)
      tab.press("escape")
    }
    "dialog" => click_all(tab, ["Book an ad", "Close"])
    else => {
      point_on(tab, 3, 2.5, 2.0)
      tab.reload()
    }
  }

  tab.focus(ad("Bluebird"))
  press_all(tab, "enter 5 s escape enter")
  expect tab.count(css("#page-5 .ad")) == 1
}

// Some browsers report a move, to where the mouse already is, when the page changes under it.
test "wherever the mouse lies, each key does what it does with no mouse" {
  set_time_limit(240s)
  (width, height) = each((1440, 900), (900, 600), (1280, 400), (500, 700))
  var rng = random.new(width)
  (tab, keys_only) = (open_window(width, height), open_window(width, height, browser: "elsewhere"))
  for name in ["Bluebird", "Petal", "Ives", "Okafor"] {
    (x, y) = (F64(width * (30 + rng.below(65)) / 100), F64(height * (25 + rng.below(55)) / 100))
    point_in_window(tab, x, y)
    var steps = ["1", "5", "8", "up", "left", "s escape", "s down escape"]
    rng.shuffle(edit steps)
    for both in [tab, keys_only] { both.focus(ad(name)) }
    for key in "enter {steps.join(" ")} enter".words() {
      for both in [tab, keys_only] { both.press(key) }
      if rng.below(3) == 0 { point_in_window(tab, x, y) }
      expect status(tab) == status(keys_only)
    }

    expect tab.stored(:unsent, "dummy") == keys_only.stored(:unsent, "dummy")
  }
}
