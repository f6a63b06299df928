// Two tabs are used in turn, while their storage fills up and is freed.
import test_tabs { BrowserTab, css, open_tab, wait }
import ./dummy { Dummy }
import ./helpers { add }
import ./page_helpers { book_ad, place, status }
import ./proofreading { open_with, saved_ads }

with test_tabs

type Which = first | second
type Deed = book | move | undo | reload
data Step { which: Which, deed: Deed, is_full: Bool }

fn shown(tab: BrowserTab) -> List<Text> { tab.texts(css(".ad b")).sorted() }

fn saved(tab: BrowserTab) -> List<Text> { saved_ads(tab).map(ad => ad.booking.advertiser).sorted() }

fn is_warned(tab: BrowserTab) -> Bool { status(tab).starts_with("Not saved") }

test "no booking is lost without her say" (steps: [Step; 8]) {
  set_time_limit(240s)
  var week = Dummy()
  _ = add(edit week, 1, 1, :slip)
  tabs = [open_with(week), open_tab("/")]
  for number, step in steps {
    tab = tabs[Int(step.which)]
    (before, was_warned) = (saved(tab), is_warned(tab))
    tab.set_storage_full(step.is_full)
    match step.deed {
      :book => book_ad(tab, "{step.which.name} {number}")
      :move => place(tab, "Someone", number + 1)
      :undo => tab.press("ctrl+z")
      :reload => tab.reload()
    }

    wait(1s)

    // A saved booking goes only when it's undone in the tab that made it.
    gone = before.filter(name => not saved(tab).has(name))
    expect gone.all(name => step.deed == :undo and name.starts_with(step.which.name))

    // Each tab shows what's saved, or says that it doesn't, and it only says so for a reason.
    expect tabs.all(each => shown(each) == saved(tab) or is_warned(each))
    expect step.is_full or was_warned or not is_warned(tab)
  }
}
