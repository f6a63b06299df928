// Every note, toast and warning that the editor is given. Labels, questions and the help stay with
// the code that shows them.
import ./booking { Booking, SoldFor }
import ./dummy { AdId, Dummy, Place, Refusal }
import ./grid { Block, PageNumber }
import ./news
import ./press { Side }

// Names and phrases.

const sections = ["Front", "Town", "Opinion", "Neighbors", "Schools", "Records", "Sports", "Back"]

pub fn section(page: PageNumber) -> Text { sections[page - 1] }

pub fn name(dummy: Dummy, id: AdId) -> Text { dummy.ads.get(id)?.booking.advertiser else "That ad" }

pub fn place(where_it_is: Place) -> Text {
  match where_it_is {
    :slip => "the slip"
    :page(spot) => "page {spot.page}"
  }
}

pub fn position(block: Block) -> Text {
  (first, last) = (block.spot.left + 1, block.spot.left + block.size.columns)
  columns = if first == last { "col {first}" } else { "col {first}–{last}" }
  if block.spot.top == 0 { "{columns}, at the top" } else { "{columns}, {block.spot.top} in down" }
}

// A sold position in a list of choices, in a sentence after "sold for", and on the run sheet.
pub data Sale { choice: Text, phrase: Text, entry: Text }

pub fn sale(sold_for: SoldFor) -> Sale {
  match sold_for {
    :anywhere => Sale { choice: "Anywhere", phrase: "any page", entry: "" }
    :right_hand => Sale {
      choice: "Right-hand page",
      phrase: "a right-hand page",
      entry: "Right-hand",
    }
    :page(page) => Sale {
      choice: "Page {page}, {section(page)}",
      phrase: "page {page}",
      entry: "Page {page}",
    }
  }
}

fn problem(dummy: Dummy, refusal: Refusal) -> Text {
  match refusal {
    :not_booked => "is no longer booked"
    :sold_for(sold_for) => "was sold for {sale(sold_for).phrase}"
    :crosses_margin => "would cross the margin"
    :overlaps(other) => "would overlap {name(dummy, other)}"
    :too_little_news(page, inches) =>
      "would leave {inches} for news, and page {page} keeps {dummy.keep(page)}"
  }
}

// Where an ad is and what it leaves for news, unless it's on the slip.
fn placement(dummy: Dummy, id: AdId) -> Text? {
  block = try dummy.ads.get(id)?.block()
  page = block.spot.page
  "page {page}, {position(block)}, leaves {news.news_inches(dummy, page)} for news"
}

// A sentence for each side that turns color or black, with a space before it.
fn color_changes(before: Dummy, after: Dummy) -> Text {
  var text = ""
  for side in Side.all {
    pages = "Pages {side.low} and {side.high}"
    match (press.is_color(before, side), press.is_color(after, side)) {
      (false, true) => text += " {pages} turn color: +${press.dollars_per_color_side}."
      (true, false) => text += " {pages} turn black: −${press.dollars_per_color_side}."
      else => continue
    }
  }

  text
}

// The note, before any change and while an ad is in hand.

pub const welcome = "Drag ads from the slip onto the pages. Pages print in pairs, so a color ad on page 2 makes page 7 color too."

pub fn how_to_drop(dummy: Dummy, id: AdId) -> Text {
  "Drop {name(dummy, id)} on a page, or on the slip."
}

pub fn how_to_put_down(dummy: Dummy, id: AdId) -> Text {
  "Click or tap a place for {name(dummy, id)}. Or press 1 to 8, then the arrows, then Enter."
}

// What moving an ad to a place would do to the room for news and to the color, or why it can't go.
pub fn outcome(before: Dummy, id: AdId, target: Place) -> Text {
  var after = copy before
  after.move(id, target) catch refusal { return "{name(before, id)} {problem(before, refusal)}." }
  destination = placement(after, id) else place(target)
  "{name(before, id)} to {destination}.{color_changes(before, after)}"
}

// The note after a change.

pub const undone = "Undone."
pub const redone = "Redone."
pub const pages_cleared = "Every ad is back on the slip."
pub const blank_week = "This is a new week. Book its first ad on the slip."
pub const sample_week = "This is the sample week."

pub fn booked(booking: Booking) -> Text { "{booking.advertiser} is booked, and on the slip." }

pub fn canceled(before: Dummy, id: AdId) -> Text {
  "{name(before, id)} is canceled. Undo brings it back."
}

pub fn resold(before: Dummy, after: Dummy, id: AdId, sold_for: SoldFor) -> Text {
  has_moved = before.ads.get(id)?.place != after.ads.get(id)?.place
  var text = "{name(before, id)} is now sold for {sale(sold_for).phrase}"
  if has_moved { text += ", so it's back on the slip" }
  "{text}.{color_changes(before, after)}"
}

// `refusal` says why the ad couldn't stay on its page.
pub fn rebooked(before: Dummy, after: Dummy, id: AdId, refusal: Refusal?) -> Text {
  var text = "{name(after, id)} is changed"
  if refusal is some(reason) {
    text += ", and is back on the slip: it {problem(after, reason)}"
  } else if placement(after, id) is some(where_it_is) {
    text += ": {where_it_is}"
  } else {
    text += ", and is still on the slip"
  }

  "{text}.{color_changes(before, after)}"
}

pub fn kept(page: PageNumber, inches: Int) -> Text { "Page {page} keeps {inches} for news." }

pub fn gathered(before: Dummy, after: Dummy) -> Text {
  var moves = List<Text>()
  for id, ad in after.ads {
    if before.ads.get(id) != ad { moves.push("{ad.booking.advertiser} to {place(ad.place)}") }
  }

  summary = if moves.size <= 2 { moves.join(" and ") } else { "{moves.size} color ads" }
  "Moved {summary}.{color_changes(before, after)}"
}

pub fn slip_placed(before: Dummy, after: Dummy) -> Text {
  left_over = after.count_on_slip()
  placed = before.count_on_slip() - left_over
  var text = "Placed {placed.with_noun("ad", "ads")}."
  if left_over > 0 { text += " {left_over} won't fit." }

  were_color = press.color_pages(before)
  var turned = press.color_pages(after).filter(page => not were_color.has(page))
  last = turned.pop() else return text
  extra = press.color_charge(after) - press.color_charge(before)
  "{text} Pages {turned.map(page => "{page}").join(", ")} and {last} turn color: +${extra}."
}

// The note about the save, and other tabs.

pub const unreadable = "The saved dummy couldn't be read, so this is the sample week."
pub const recovered = "Your latest saved changes have been brought back."
pub const changed_elsewhere = "The dummy was changed in another tab."
pub const overtaken = "Another tab has changed the dummy. Note your changes here, and then reload."
pub const changed_in_older_version = "A tab with an older version of this page has changes that aren't here. Note them, and then reload it."

pub fn not_saved(report: Str) -> Text { "Not saved. {report}" }

// Toasts.

pub fn missed(dummy: Dummy, id: AdId, home: Place) -> Text {
  "{name(dummy, id)} missed the pages, so it's back on {place(home)}."
}

// Why a drop was refused, and where the ad is now.
pub fn returned(dummy: Dummy, id: AdId, refusal: Refusal, home: Place) -> Text {
  link = if refusal is :sold_for(_) | :too_little_news(_, _) { ". It's" } else { ", so it's" }
  "{name(dummy, id)} {problem(dummy, refusal)}{link} back on {place(home)}."
}

pub fn keep_refused(dummy: Dummy, page: PageNumber) -> Text {
  "Keep has to be a whole number from 0 to the page's news, which is {news.news_inches(dummy, page)}."
    + " Page {page} still keeps {dummy.keep(page)}."
}

// The booking form's warnings.

pub const stale_booking =
  "Another tab has changed or canceled this booking. Note your changes, and then close the form."

pub fn too_long(kind: Str, limit: Int, length: Int) -> Text {
  "A {kind} can have {limit} characters, and this one has {length}."
}

// This is empty unless the change would cost the ad its page.
pub fn warning(take dummy: Dummy, id: AdId, booking: Booking) -> Text {
  reason = dummy.rebook(id, booking) else return ""
  "Saving sends this ad back to the slip, since it {problem(dummy, reason)}."
}
