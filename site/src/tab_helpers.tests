// The ways to open a tab: with a week, on a device, on paper, or beside another tab.
import json
import test_tabs { BrowserTab, open_blank_tab, open_tab }
import ./dummy { Dummy }

pub fn open_with(dummy: Dummy) -> BrowserTab { open_with_save(json.encode(dummy)) }

// A test can't write to `:unsent` until the page has been opened.
pub fn open_with_save(text: Str) -> BrowserTab {
  tab = open_tab("/")
  tab.store(:unsent, "dummy", text, is_heard: false)
  tab.reload()
  tab
}

// Older versions of the page saved the week in `:local`.
pub fn open_with_older(text: Str?) -> BrowserTab {
  tab = open_blank_tab()
  tab.store(:local, "dummy", text)
  tab.visit("/")
  tab
}

pub fn open_window(width: Int, height: Int, browser: Str = "tab") -> BrowserTab {
  tab = open_tab("/", browser: browser)
  tab.resize(width, height)
  tab
}

pub fn open_touch_screen(width: Int, height: Int, browser: Str = "tab") -> BrowserTab {
  tab = open_blank_tab(browser: browser)
  tab.add_touch_screen()
  tab.resize(width, height)
  tab.visit("/")
  tab
}

// A sheet on its side, less margins of 0.4 inches, at 96 pixels to the inch.
pub table Paper | width: Int | height: Int {
  letter        | 979        | 739
  a4            | 1045       | 716
}

pub fn print(tab: BrowserTab, paper: Paper = :letter) {
  tab.set_printing(true)
  tab.resize(paper.width, paper.height)
}

pub fn open_on_screen_or_paper(dummy: Dummy, is_printed: Bool) -> BrowserTab {
  tab = open_with(dummy)
  if is_printed { print(tab) } else { tab.resize(1440, 900) }
  tab
}

// Gives a tab the week that one in another browser has saved. One that's asleep doesn't hear of it.
pub fn pass_on(from: BrowserTab, to: BrowserTab, is_heard: Bool = false) {
  to.store(:unsent, "dummy", from.stored(:unsent, "dummy"), is_heard: is_heard)
}
