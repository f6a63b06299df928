// Gestures are drawn at random, and each is made both on the page and on a plain list of the ads.
import random
import test_tabs { BrowserTab, css, open_tab, role, wait }
import ./booking { Booking, Ink, sold_for_choices }
import ./dummy { Ad, Place }
import ./grid { AdSize, Spot }
import ./helpers { at, cells, page_of }
import ./page_helpers {
  ad, drag_to, hold_over, keeps, point_on, set_size, type_keep, wait_out_double_press,
}
import ./plain
import ./proofreading { expect_form, saved_ads }
import ./sample
import ./wording

with test_tabs

type Gesture =
  | drag
  | click
  | keys
  | drag_to_slip
  | call_off
  | gather
  | book
  | cancel
  | rebook
  | sell
  | keep
  | place_slip
  | undo
  | redo
  | reload

// A run has all of these, in a random order.
const gestures: List<Gesture> = [:drag_to_slip, :call_off, :cancel, :place_slip, :reload]
  + [Gesture.drag, :click, :keys].flat_map(move => List.filled(6, move))
  + [Gesture.gather, :book, :rebook, :sell, :keep, :undo, :redo].flat_map(
    other => List.filled(3, other)
  )

test "after each gesture, the form shows every booking once, and adds up" {
  set_time_limit(480s)
  var rng = random.new(each(1..=4))
  var order = copy gestures
  rng.shuffle(edit order)
  var editor = Editor { tab: open_tab("/"), rng, ads: sample.week().ads.values() }
  for gesture in order {
    editor.make(gesture)
    expect saved_ads(editor.tab) == editor.ads
    expect_form(editor.tab, editor.ads)
    expect keeps(editor.tab) == editor.keeps.map(inches => "{inches}").join(" ")

    // Any toast goes away, and the next press isn't taken for a double one.
    wait(10s)
    marks = css(".cutout, .landing, .penciled, .struck, .quote, .lifted, .dimmed")
    expect editor.tab.count(marks) == 0
  }

  expect editor.good_drops >= 5 and editor.bad_drops >= 3
}

// She keeps her own list of the ads and the figures, and their versions for Undo and Redo.
type Editor {
  tab: BrowserTab,
  rng: random.Rng,
  ads: List<Ad>,
  keeps: [Int; 8] = [0; 8],
  earlier: List<(List<Ad>, [Int; 8])> = [],
  later: List<(List<Ad>, [Int; 8])> = [],
  new_bookings: Int = 0,
  good_drops: Int = 0,
  bad_drops: Int = 0,
}

fn Editor.make(edit self, gesture: Gesture) {
  index = @rng.below(@ads.size)
  cell = Spot { page: 1 + @rng.below(8), left: @rng.below(5), top: @rng.below(12) }
  match gesture {
    :drag => @drag(index, cell)
    :click => @click(index, cell)
    :keys => @move_by_keys(index, cell.page)
    :drag_to_slip => {
      @tab.drag(ad(@name(index)), css("#slip header"))
      @drop(index, :slip)
    }
    :call_off => {
      hold_over(@tab, @name(index), cell.page, F64(cell.left), F64(cell.top))
      expect_form(@tab, @ads)
      @tab.press("escape")
      @tab.pointer_up()
    }
    :gather => @gather()
    :book => @book()
    :cancel => {
      @tab.press_in(ad(@name(index)), "enter")
      @tab.click("Cancel booking")
      @change(@ads[..index] + @ads[index + 1..])
    }
    :rebook => @rebook(index)
    :sell => @sell(index)
    :keep => @keep(cell.page)
    :place_slip => {
      @tab.click("Place the slip")
      @change(plain.place_slip(@ads, @keeps))
    }
    :undo => @undo()
    :redo => @redo()
    :reload => {
      @tab.reload()
      (@earlier, @later) = ([], [])
    }
  }
}

fn Editor.name(self, index: Int) -> Text { "{@ads[index].booking.advertiser}," }

// The ad's middle goes a quarter of the way into the cell, so it's never halfway between two rules.
fn Editor.drag(edit self, index: Int, cell: Spot) {
  size = @ads[index].booking.size
  (x, y) = (F64(cell.left) + 0.25, F64(cell.top) + 0.25)
  drag_to(@tab, @name(index), cell.page, x, y)
  @drop(index, at(cell.page, snapped(x, size.columns, 5), snapped(y, size.inches, 12)))
}

// The rule at which an ad begins. It's pulled in if it hangs over the margin by less than a cell.
fn snapped(middle: F64, length: Int, page_length: Int) -> Int {
  (start, end) = (middle - F64(length) / 2.0, middle + F64(length) / 2.0)
  if -1.0 < start < 0.0 { return 0 }
  if 0.0 < end - F64(page_length) < 1.0 { return page_length - length }
  start.round().to_int_clamped(-12, 12)
}

// The ad may go to any clear place that's under the click, and stays where it was if there's none.
fn Editor.click(edit self, index: Int, cell: Spot) {
  @tab.click(ad(@name(index)))
  wait_out_double_press()
  point_on(@tab, cell.page, F64(cell.left) + 0.5, F64(cell.top) + 0.5)
  @tab.pointer_down()
  @tab.pointer_up()
  choices = plain.corners(cell.page).filter(
    place => plain.fits(@ads, index, place) and cells(Ad { ..@ads[index], place }).has(cell)
  )
  if choices.all(place => plain.dropped(@ads, index, place, @keeps) is none) {
    @bad_drops += 1
    return
  }

  chosen = saved_ads(@tab)[index].place
  expect choices.has(chosen)
  @drop(index, chosen)
}

fn Editor.move_by_keys(edit self, index: Int, page: Int) {
  @tab.press_in(ad(@name(index)), "enter")
  @tab.press("{page}")
  first = plain.corners(page).first_where(place => plain.fits(@ads, index, place))
  var spot = if first is some(:page(free)) { free } else { Spot { page, left: 0, top: 0 } }
  arrows = [("left", -1, 0), ("right", 1, 0), ("up", 0, -1), ("down", 0, 1)]
  for (key, columns, inches) in @rng.sample(arrows, 2) {
    @tab.press(key)
    next = Spot { page, left: spot.left + columns, top: spot.top + inches }

    // The outline stops at the margin, but passes over other ads.
    if plain.fits([@ads[index]], 0, :page(next)) { spot = next }
  }

  @tab.press("enter")
  @drop(index, :page(spot))
}

fn Editor.gather(edit self) {
  offered = [1, 2, 3, 4].filter(page => plain.gather(@ads, page, keeps: @keeps) is not none)
  expect @tab.texts(css(".fold:has(.gather) h2 b")) == offered.map(page => "{page} + {9 - page}")
  page = @rng.choice(offered) else return
  @tab.click(css("#side-{page} .gather"))
  @change(plain.gather(@ads, page, keeps: @keeps) else panic("it was offered"))
}

fn Editor.book(edit self) {
  @tab.click("Book an ad")
  booking = @fill_in()
  @tab.click("Add to the slip")
  @change(@ads + [Ad { booking, place: :slip }])
}

fn Editor.rebook(edit self, index: Int) {
  was = copy @ads[index].booking
  @tab.press_in(ad(@name(index)), "enter")
  @tab.click("Change booking")
  booking = Booking { ..@fill_in(), trade: was.trade, slogan: was.slogan, sold_for: was.sold_for }
  @tab.click("Save changes")
  @change(plain.rebooked(@ads, index, booking, @keeps))
}

// Gives the open form a new name, and any size and ink.
fn Editor.fill_in(edit self) -> Booking {
  @new_bookings += 1
  booking = Booking {
    advertiser: "Stall {@new_bookings}",
    size: AdSize { columns: 1 + @rng.below(5), inches: 1 + @rng.below(12) },
    ink: Ink.all[@rng.below(2)],
  }

  @tab.type("Advertiser", booking.advertiser)
  set_size(@tab, booking.size.columns, booking.size.inches)
  @tab.type("Ink", booking.ink.label)
  booking
}

fn Editor.sell(edit self, index: Int) {
  sold_for = sold_for_choices[@rng.below(10)]
  @tab.press_in(ad(@name(index)), "enter")
  @tab.click("Sold for")
  @tab.click(wording.sale(sold_for).choice)
  var sold = copy @ads
  sold[index].booking.sold_for = sold_for
  if page_of(sold[index]) is some(page) and not plain.is_sold_for(sold[index], page) {
    sold[index].place = :slip
  }

  @change(sold)
}

// The figure is near the page's news, so that it's sometimes refused, and otherwise matters.
fn Editor.keep(edit self, page: Int) {
  news = plain.news(@ads, page)
  inches = news + 2 - @rng.below(10)
  type_keep(@tab, page, "{inches}")
  if 0 <= inches <= news and inches != @keeps[page - 1] {
    @begin_step()
    @keeps[page - 1] = inches
  }
}

// If the pointer has been resting on it, a button's tooltip has the same words.
fn button(label: Str) -> Text { role(:button, label) }

fn Editor.undo(edit self) {
  expect @tab.is_disabled(button("Undo")) == @earlier.is_empty()
  version = @earlier.pop() else return
  @tab.click(button("Undo"))
  @later.push((@ads, @keeps))
  (@ads, @keeps) = version
}

fn Editor.redo(edit self) {
  expect @tab.is_disabled(button("Redo")) == @later.is_empty()
  if @later.is_empty() { @undo() }
  version = @later.pop() else return
  @tab.click(button("Redo"))
  @earlier.push((@ads, @keeps))
  (@ads, @keeps) = version
}

fn Editor.drop(edit self, index: Int, place: Place) {
  moved = plain.dropped(@ads, index, place, @keeps) else {
    @bad_drops += 1
    return
  }

  @good_drops += 1
  @change(moved)
}

fn Editor.change(edit self, take changed: List<Ad>) {
  if changed == @ads { return }
  @begin_step()
  @ads = changed
}

fn Editor.begin_step(edit self) {
  @earlier.push((@ads, @keeps))
  @later.clear()
}
