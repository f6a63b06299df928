// A figure that's typed in Keep, with no Enter, against each way of moving an ad.
import test_tabs { BrowserTab, css }
import ./page_helpers {
  ad, drawn_on, has_toast, keeps, news_by_page, point_on, rest_finger, sample_news, touch_on,
  wait_out_double_press,
}
import ./tab_helpers { open_touch_screen }

with test_tabs

type Means = mouse_drag | finger_drag | clicks | taps | keys

fn press_digits(tab: BrowserTab, figure: Int) {
  for digit in "{figure}".chars { tab.press("{digit}") }
}

fn take_hold(tab: BrowserTab, means: Means) {
  match means {
    :mouse_drag => {
      tab.hover(ad("Ridgeway"))
      tab.pointer_down()
      point_on(tab, 6, 2.5, 6.0)
    }
    :finger_drag => tab.finger_down(ad("Ridgeway"), 60.0, 20.0)
    :clicks => tab.click(ad("Ridgeway"))
    :taps => tab.tap(ad("Ridgeway"))
    :keys => tab.press_in(ad("Ridgeway"), "enter")
  }

  if means == :finger_drag { rest_finger() } else { wait_out_double_press() }
}

// The click and the tap are just above the Keep field.
fn put_on_page_5(tab: BrowserTab, means: Means) {
  match means {
    :mouse_drag => {
      point_on(tab, 5, 2.5, 6.0)
      tab.pointer_up()
    }
    :finger_drag => {
      grid = tab.bounding_box(css("#grid-5"))
      tab.finger_move(css("#grid-5"), grid.width / 2.0, grid.height / 2.0)
      tab.finger_up()
    }
    :clicks => {
      point_on(tab, 5, 4.7, 11.9)
      tab.pointer_down()
      tab.pointer_up()
    }
    :taps => {
      touch_on(tab, 5, 4.7, 11.9)
      tab.finger_up()
    }
    :keys => {
      tab.press_in(ad("Ridgeway"), "5")
      tab.press("enter")
    }
  }
}

// Page 5 has 60 inches of news, and would have 42 with the ad.
test "however and whenever she takes hold of an ad, its drop obeys the figure that she typed" {
  set_time_limit(120s)
  means = each(Means.mouse_drag, :finger_drag, :clicks, :taps, :keys)
  is_typed_first = each(true, false)
  figure = each(42, 43, 61)
  tab = open_touch_screen(1180, 820)
  if not is_typed_first { take_hold(tab, means) }
  tab.focus("Keep for news on page 5")
  press_digits(tab, figure)
  if is_typed_first {
    take_hold(tab, means)
    expect not tab.is_focused("Keep for news on page 5")
  }

  put_on_page_5(tab, means)
  kept = if figure <= 60 { figure } else { 0 }
  expect keeps(tab) == "0 0 0 0 {kept} 0 0 0"
  expect tab.count(css(".toast"), showing: "still keeps 0") == if kept == 0 { 1 } else { 0 }

  // Setting a Keep leaves a picked ad where it was.
  is_left = kept > 0 and not is_typed_first and means is :clicks | :taps | :keys
  expect tab.count(css("#page-5 .ad")) == if kept <= 42 and not is_left { 1 } else { 0 }
  tab.reload()
  expect keeps(tab) == "0 0 0 0 {kept} 0 0 0"
}

fn type_and_drag_by_finger(figure: Int) -> BrowserTab {
  tab = open_touch_screen(1180, 820)
  tab.tap("Keep for news on page 5")
  press_digits(tab, figure)
  take_hold(tab, :finger_drag)
  put_on_page_5(tab, :finger_drag)
  tab
}

test "a drag by finger is refused by the figure that she has just typed" {
  tab = type_and_drag_by_finger(55)
  expect news_by_page(tab) == sample_news and keeps(tab) == "0 0 0 0 55 0 0 0"
  expect has_toast(
    tab,
    "Ridgeway Motors would leave 42 for news, and page 5 keeps 55. It's back on the slip.",
  )
  tab.reload()
  expect news_by_page(tab) == sample_news and keeps(tab) == "0 0 0 0 55 0 0 0"
}

test "one drag by finger sets a typed figure and places the ad, in two steps of Undo" {
  set_time_limit(120s)
  tab = type_and_drag_by_finger(30)
  expect drawn_on(tab, 5, ad("Ridgeway")) == "1 3 3 6"
  expect news_by_page(tab) == "50 52 54 54 42 56 46 30" and keeps(tab) == "0 0 0 0 30 0 0 0"
  tab.tap("Undo")
  expect news_by_page(tab) == sample_news and keeps(tab) == "0 0 0 0 30 0 0 0"
  tab.tap("Undo")
  expect keeps(tab) == "0 0 0 0 0 0 0 0" and tab.is_disabled("Undo")
}
