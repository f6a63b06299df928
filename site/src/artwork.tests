import test_tabs { BoundingBox, css, open_tab, role }
import ./dummy { Dummy }
import ./helpers { add, at }
import ./page_helpers { drawn_on, wait_for_tooltip }
import ./tab_helpers { open_on_screen_or_paper, open_with }

with test_tabs

const slogan = "Everything must go by Saturday at noon"

fn is_inside(part: BoundingBox, box: BoundingBox) -> Bool {
  box.x <= part.x
    and box.y <= part.y
    and part.x + part.width <= box.x + box.width
    and part.y + part.height <= box.y + box.height
}

test "long names are shown whole, and nothing is cut through" {
  names: List<Text> = ["Ridgeway Motors", "Schneiderman's", "Card of Thanks: the Gustafson family"]
  var dummy = Dummy()
  _ = add(edit dummy, 1, 4, at(1, 0, 0), name: names[0], slogan: slogan)
  _ = add(edit dummy, 2, 3, at(2, 0, 0), name: names[1], slogan: slogan)
  _ = add(edit dummy, 3, 6, at(3, 0, 0), name: names[2], slogan: slogan)
  tab = open_on_screen_or_paper(dummy, each(false, true))
  expect tab.texts(css(".placed b")) == names
  expect tab.texts(css(".placed .size")) == ["1×4", "2×3", "3×6"]
  expect tab.texts(css(".placed i")).all(shown => shown == slogan)
  expect not tab.overflows_horizontally(css(".placed b, .placed i"))
  for page in 1..=3 {
    box = tab.bounding_box(css("#page-{page} .placed"))
    expect tab.bounding_boxes(css("#page-{page} .frame *")).all(part => is_inside(part, box))
  }
}

test "an ad keeps its slogan and its picture where there's room for them" {
  tab = open_tab("/")
  expect tab.texts(css("#page-1 .placed, #page-3 .placed, #page-8 .placed")) == [
    "Millers Savings Bank Your neighbors since 1908 5×2",
    "Hovland Market Crisp apples, 89¢ a pound 5×6",
    "Okafor Dental Open Saturdays 2×3",
  ]
  expect tab.count(css(":is(#page-1, #page-3, #page-8) .picture")) == 3
}

test "a name that can't fit is shortened to a line, and its tooltip keeps it whole" {
  name = "W".repeat(40)
  var dummy = Dummy()
  _ = add(edit dummy, 1, 1, at(1, 0, 0), name: name, slogan: slogan)
  tab = open_on_screen_or_paper(dummy, each(false, true))
  expect tab.texts(css(".placed")) == ["WWW…"]
  expect drawn_on(tab, 1, css(".placed .frame")) == "0 0 1 1"
  expect is_inside(tab.bounding_box(css(".placed b")), tab.bounding_box(css(".placed")))
  expect tab.attribute(css(".placed .ad"), "data-tip") == "{name}, 1 col × 1 in, black, on page 1"
}

test "the tooltip and the run sheet show all of a long name" {
  name = each("W".repeat(40), "St. Olaf Lutheran Church Rummage Sale", "Al's {"M".repeat(35)}")
  var dummy = Dummy()
  _ = add(edit dummy, 1, 1, at(1, 0, 0), name: name, slogan: slogan)
  tab = open_with(dummy)
  tab.resize(each(1440, 390), 900)
  if each(true, false) {
    tab.hover(css(".placed .ad"))
    wait_for_tooltip()
    expect tab.has_text(role(:tooltip), name) and not tab.overflows_horizontally(role(:tooltip))
  } else {
    tab.click("Run sheet")
    expect tab.has_text(css("td"), name) and not tab.overflows_horizontally(css("td"))
  }
}
