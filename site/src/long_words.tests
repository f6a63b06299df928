// A booking is saved with all the words that she gave it, or not at all.
import test_tabs { BrowserTab, css, open_tab }
import ./page_helpers { ad }

with test_tabs

fn complaints(tab: BrowserTab) -> List<Text> { tab.texts(css("dialog [role=alert]")) }

fn change_lindqvist(tab: BrowserTab) {
  tab.press_in(ad("Lindqvist"), "enter")
  tab.press("c")
}

test "a long name stays whole in the form, and is booked once she has shortened it" {
  tab = open_tab("/")
  tab.click("Book an ad")
  tab.paste("Advertiser", "Tamarack County Volunteer Fire Department Auxiliary")
  expect tab.value("Advertiser") == "Tamarack County Volunteer Fire Department Auxiliary"
  expect complaints(tab) == ["A name can have 40 characters, and this one has 51."]
  tab.press("enter")
  expect tab.is_disabled("Add to the slip") and tab.is_visible("10 to place")
  tab.type("Advertiser", "Tamarack County Volunteer Fire Auxiliary")
  expect complaints(tab).is_empty()
  tab.click("Add to the slip")
  tab.click("Run sheet")
  expect tab.texts(css("td[data-label=Advertiser]")).has("Tamarack County Volunteer Fire Auxiliary")
}

test "a booking can't be changed to have a long slogan" {
  tab = open_tab("/")
  change_lindqvist(tab)
  tab.type("Slogan (optional)", "Snow shovels, sleds and salt are all in stock")
  expect tab.value("Slogan (optional)") == "Snow shovels, sleds and salt are all in stock"
  expect complaints(tab) == ["A slogan can have 40 characters, and this one has 45."]
  tab.press("enter")
  expect tab.is_disabled("Save changes")
  tab.click("Close")
  change_lindqvist(tab)
  expect tab.value("Slogan (optional)") == "Shovels are in"
}
