import test_tabs { BrowserTab, css, open_tab, role }
import ./page_helpers { place }

with test_tabs

test "the run sheet lists the ads by page, and then those on the slip" {
  tab = open_tab("/")
  place(tab, "Ridgeway", 5)
  tab.click("Run sheet")
  rows = tab.texts(css("tbody tr:has(td + td)"))
  expect rows.size == 18
  expect rows[0] == "Millers Savings Bank 1 col 1–5, 10 in down 5 col × 2 in 10 Black"
  expect rows[4] == "Ridgeway Motors 5 col 3–5, 6 in down 3 col × 6 in 18 Color"
  expect rows[7] == "Sal the Barber 7 col 2, 10 in down 1 col × 2 in 2 Black"
  expect rows[9] == "Bluebird Diner still on the slip 2 col × 4 in 8 Color"
}

fn advertisers(tab: BrowserTab) -> List<Text> { tab.texts(css("td[data-label=Advertiser]")) }

test "a heading sorts the run sheet until it's closed, and that isn't a change" {
  tab = open_tab("/")
  tab.click("Run sheet")
  tab.click(role(:button, "Advertiser"))
  by_name = advertisers(tab)
  expect by_name.first() == "Attic Books" and by_name.last() == "Town Clerk"
  tab.click(role(:button, "Advertiser"))
  expect advertisers(tab) == by_name.reversed()
  tab.click("Close")
  tab.click("Run sheet")
  expect advertisers(tab)[..2] == ["Millers Savings Bank", "Lindqvist Hardware"]
  tab.click("Close")
  expect tab.is_disabled("Undo")
}
