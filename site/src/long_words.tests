// A booking is saved with all the words that she gave it, or not at all.
import test_tabs { BrowserTab, css, open_tab }
import ./page_helpers { ad, click_all, open_change_form, place, status }
import ./proofreading { saved_ads }
import ./sample
import ./tab_helpers { open_with_older }

with test_tabs

fn complaints(tab: BrowserTab) -> List<Text> { tab.texts(css("dialog [role=alert]")) }

test "a long name stays whole in the form, and is booked once she has shortened it" {
  set_time_limit(120s)
  tab = open_tab("/")
  tab.click("Book an ad")
  tab.paste("Advertiser", "Tamarack County Volunteer Fire Department Auxiliary")
  expect tab.value("Advertiser") == "Tamarack County Volunteer Fire Department Auxiliary"
  expect complaints(tab) == ["A name can have 40 characters, and this one has 51."]
  tab.press("enter")
  expect tab.is_disabled("Add to the slip") and tab.is_visible("10 to place")
  tab.type("Advertiser", "Tamarack County Volunteer Fire Auxiliary")
  expect complaints(tab).is_empty()
  tab.click("Add to the slip")
  tab.click("Run sheet")
  expect tab.texts(css("td[data-label=Advertiser]")).has("Tamarack County Volunteer Fire Auxiliary")
}

test "a booking can't be changed to have a long slogan" {
  tab = open_tab("/")
  open_change_form(tab, "Lindqvist")
  tab.type("Slogan (optional)", "Snow shovels, sleds and salt are all in stock")
  expect tab.value("Slogan (optional)") == "Snow shovels, sleds and salt are all in stock"
  expect complaints(tab) == ["A slogan can have 40 characters, and this one has 45."]
  tab.press("enter")
  expect tab.is_disabled("Save changes")
  tab.click("Close")
  open_change_form(tab, "Lindqvist")
  expect tab.value("Slogan (optional)") == "Shovels are in"
}

test "a long name in an older save opens whole, and is only held to the limit in the form" {
  name = "Tamarack County Volunteer Fire Department Auxiliary"
  tab = open_with_older(
    `{"ads":[[1,{"booking":{"advertiser":"`
      + name
      + `","size":{"columns":2,"inches":4},`
      + `"ink":"black","trade":"shop","slogan":""},"place":"slip"}]],"next_id":2}`
  )
  place(tab, "Tamarack", 3)
  expect status(tab) == "{name} to page 3, col 4–5, 8 in down, leaves 52 for news."
  click_all(tab, [ad("Tamarack"), "Change booking"])
  expect complaints(tab) == ["A name can have 40 characters, and this one has 51."]
  expect tab.is_disabled("Save changes")
}

// Each is one character to her, whatever it takes to store.
const letters: List<Text> = ["a", "W", "é", "e\u{301}", "Ж", "🍎", "👩‍🌾", "&"]

type Length = Int where 36 <= it <= 44
type Letter = Int where 0 <= it <= 7
data Words { length: Length, letter: Letter, has_spaces_around: Bool }

fn Words.text(self) -> Text { "Al's " + letters[@letter].repeat(@length - 5) }

fn give(tab: BrowserTab, field: Str, words: Words) {
  given = if words.has_spaces_around { " {words.text()}  " } else { words.text() }
  tab.type(field, "")
  tab.paste(field, given)
  expect tab.value(field) == given
}

test "her words are saved whole, or else she's told which are too long" (
  name: Words,
  slogan: Words,
  is_new: Bool,
) {
  tab = open_tab("/")
  if is_new { tab.click("Book an ad") } else { open_change_form(tab, "Lindqvist") }
  give(tab, "Advertiser", name)
  give(tab, "Slogan (optional)", slogan)
  too_long = [("name", name.length), ("slogan", slogan.length)].filter(((_, length)) => length > 40)
  expect complaints(tab) == too_long.map(
    ((kind, length)) => "A {kind} can have 40 characters, and this one has {length}."
  )
  tab.press("enter")
  if too_long.is_empty() {
    booking = saved_ads(tab)[if is_new { 18 } else { 1 }].booking
    expect booking.advertiser == name.text() and booking.slogan == slogan.text()
  } else {
    expect saved_ads(tab) == sample.week().ads.values() and tab.is_disabled(css("dialog .primary"))
  }
}
