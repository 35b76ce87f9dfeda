// Helpers for the page tests.
import test_tabs { BrowserTab, open_blank_tab }

// A small window and few frames keep the tests quick.
pub fn open_game() -> BrowserTab {
  tab = open_blank_tab()
  tab.resize(760, 475)
  tab.set_frame_rate(10)
  tab.visit("/")
  tab
}

pub fn start_dive(site: Str = "The Wheelhouse") -> BrowserTab {
  tab = open_game()
  tab.click(site)
  tab.click("Dive")
  tab
}
