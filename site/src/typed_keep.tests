// A figure that's typed in Keep, with no Enter, against each way of moving an ad.
import test_tabs { BrowserTab, css, wait }
import ./page_helpers { ad, keeps, point_on, touch_on }
import ./tab_helpers { open_touch_screen }

with test_tabs

type Means = mouse_drag | finger_drag | clicks | taps | keys

fn take_hold(tab: BrowserTab, means: Means) {
  match means {
    :mouse_drag => {
      tab.hover(ad("Ridgeway"))
      tab.pointer_down()
      point_on(tab, 6, 2.5, 6.0)
    }
    :finger_drag => tab.finger_down(ad("Ridgeway"), 60.0, 20.0)
    :clicks => tab.click(ad("Ridgeway"))
    :taps => tab.tap(ad("Ridgeway"))
    :keys => tab.press_in(ad("Ridgeway"), "enter")
  }

  wait(1s)
}

// The click and the tap are just above the Keep field.
fn put_on_page_5(tab: BrowserTab, means: Means) {
  match means {
    :mouse_drag => {
      point_on(tab, 5, 2.5, 6.0)
      tab.pointer_up()
    }
    :finger_drag => {
      tab.finger_move(css("#grid-5"), 90.0, 110.0)
      tab.finger_up()
    }
    :clicks => {
      point_on(tab, 5, 4.7, 11.9)
      tab.pointer_down()
      tab.pointer_up()
    }
    :taps => {
      touch_on(tab, 5, 4.7, 11.9)
      tab.finger_up()
    }
    :keys => {
      tab.press_in(ad("Ridgeway"), "5")
      tab.press("enter")
    }
  }
}

// Page 5 has 60 inches of news, and would have 42 with the ad.
test "however and whenever she takes hold of an ad, its drop obeys the figure that she typed" {
  means = each(Means.mouse_drag, :finger_drag, :clicks, :taps, :keys)
  is_typed_first = each(true, false)
  figure = each(42, 43, 61)
  tab = open_touch_screen(1180, 820)
  if not is_typed_first { take_hold(tab, means) }
  tab.focus("Keep for news on page 5")
  for digit in "{figure}".chars { tab.press("{digit}") }
  if is_typed_first {
    take_hold(tab, means)
    expect not tab.is_focused("Keep for news on page 5")
  }

  put_on_page_5(tab, means)
  kept = if figure <= 60 { figure } else { 0 }
  expect keeps(tab) == "0 0 0 0 {kept} 0 0 0"
  expect tab.count(css(".toast"), showing: "still keeps 0") == if kept == 0 { 1 } else { 0 }

  // Setting a Keep leaves a picked ad where it was.
  is_left = kept > 0 and not is_typed_first and means is :clicks | :taps | :keys
  expect tab.count(css("#page-5 .ad")) == if kept <= 42 and not is_left { 1 } else { 0 }
  tab.reload()
  expect keeps(tab) == "0 0 0 0 {kept} 0 0 0"
}
