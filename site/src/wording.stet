// The sentences that tell the editor what a move does.
import ./booking { Booking, SoldFor }
import ./dummy { AdId, Dummy, Place, Refusal }
import ./grid { Block, PageNumber }
import ./news
import ./press { Side }

const sections = ["Front", "Town", "Opinion", "Neighbors", "Schools", "Records", "Sports", "Back"]

pub fn section(page: PageNumber) -> Text { sections[page - 1] }

pub fn name(dummy: Dummy, id: AdId) -> Text { dummy.ads.get(id)?.booking.advertiser else "That ad" }

pub fn place(where_it_is: Place) -> Text {
  match where_it_is {
    :slip => "the slip"
    :page(spot) => "page {spot.page}"
  }
}

pub fn position(block: Block) -> Text {
  (first, last) = (block.spot.left + 1, block.spot.left + block.size.columns)
  columns = if first == last { "col {first}" } else { "col {first}–{last}" }
  if block.spot.top == 0 { "{columns}, at the top" } else { "{columns}, {block.spot.top} in down" }
}

pub fn choice(sold_for: SoldFor) -> Text {
  match sold_for {
    :anywhere => "Anywhere"
    :right_hand => "Right-hand page"
    :page(page) => "Page {page}, {section(page)}"
  }
}

pub fn sale(sold_for: SoldFor) -> Text {
  match sold_for {
    :anywhere => "any page"
    :right_hand => "a right-hand page"
    :page(page) => "page {page}"
  }
}

pub fn problem(dummy: Dummy, refusal: Refusal) -> Text {
  match refusal {
    :not_booked => "is no longer booked"
    :sold_for(sold_for) => "was sold for {sale(sold_for)}"
    :crosses_margin => "would cross the margin"
    :overlaps(other) => "would overlap {name(dummy, other)}"
    :too_little_news(page, inches) =>
      "would leave {inches} for news, and page {page} keeps {dummy.keep(page)}"
  }
}

// Why a drop was refused, and where the ad is now.
pub fn returned(dummy: Dummy, id: AdId, refusal: Refusal, home: Place) -> Text {
  link = if refusal is :sold_for(_) | :too_little_news(_, _) { ". It's" } else { ", so it's" }
  "{name(dummy, id)} {problem(dummy, refusal)}{link} back on {place(home)}."
}

// What moving an ad to a place would do to the room for news and to the color, or why it can't go.
pub fn outcome(before: Dummy, id: AdId, target: Place) -> Text {
  var after = copy before
  after.move(id, target) catch refusal { return "{name(before, id)} {problem(before, refusal)}." }
  var text = "{name(before, id)} to {place(target)}"
  if after.ads.get(id)?.block() is some(block) {
    text += ", {position(block)}, leaves {news.news_inches(after, block.spot.page)} for news"
  }

  text += "."
  for side in Side.all { text += color_change(side, before, after) }
  text
}

pub fn resold(before: Dummy, after: Dummy, id: AdId, sold_for: SoldFor) -> Text {
  has_moved = before.ads.get(id)?.place != after.ads.get(id)?.place
  var text = "{name(before, id)} is now sold for {sale(sold_for)}"
  text += if has_moved { ", so it's back on the slip." } else { "." }
  for side in Side.all { text += color_change(side, before, after) }
  text
}

// This is empty unless the change would cost the ad its page.
pub fn warning(take dummy: Dummy, id: AdId, booking: Booking) -> Text {
  reason = dummy.rebook(id, booking) else return ""
  "Saving sends this ad back to the slip, since it {problem(dummy, reason)}."
}

// `refusal` says why the ad couldn't stay on its page.
pub fn rebooked(before: Dummy, after: Dummy, id: AdId, refusal: Refusal?) -> Text {
  var text = "{name(after, id)} is changed"
  if refusal is some(reason) {
    text += ", and is back on the slip: it {problem(after, reason)}"
  } else if after.ads.get(id)?.block() is some(block) {
    page = block.spot.page
    text += ": page {page}, {position(block)}, leaves {news.news_inches(after, page)} for news"
  } else {
    text += ", and is still on the slip"
  }

  text += "."
  for side in Side.all { text += color_change(side, before, after) }
  text
}

pub fn keep_refused(dummy: Dummy, page: PageNumber) -> Text {
  "Keep has to be a whole number from 0 to the page's news, which is {news.news_inches(dummy, page)}."
    + " Page {page} still keeps {dummy.keep(page)}."
}

pub fn gathered(before: Dummy, after: Dummy, side: Side) -> Text {
  var moves = List<Text>()
  for id, ad in after.ads {
    if before.ads.get(id) != ad { moves.push("{ad.booking.advertiser} to {place(ad.place)}") }
  }

  summary = if moves.size <= 2 { moves.join(" and ") } else { "{moves.size} color ads" }
  "Moved {summary}.{color_change(side, before, after)}"
}

pub fn slip_placed(before: Dummy, after: Dummy) -> Text {
  left_over = after.ads.count((_, ad) => ad.place == :slip)
  placed = before.ads.count((_, ad) => ad.place == :slip) - left_over
  var text = "Placed {placed.with_noun("ad", "ads")}."
  if left_over > 0 { text += " {left_over} won't fit." }

  were_color = press.color_pages(before)
  var turned = press.color_pages(after).filter(page => not were_color.has(page))
  last = turned.pop() else return text
  extra = press.color_charge(after) - press.color_charge(before)
  "{text} Pages {turned.map(page => "{page}").join(", ")} and {last} turn color: +${extra}."
}

fn color_change(side: Side, before: Dummy, after: Dummy) -> Text {
  pages = "Pages {side.low} and {side.high}"
  match (press.is_color(before, side), press.is_color(after, side)) {
    (false, true) => " {pages} turn color: +${press.dollars_per_color_side}."
    (true, false) => " {pages} turn black: −${press.dollars_per_color_side}."
    else => ""
  }
}
