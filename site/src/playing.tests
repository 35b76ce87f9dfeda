// Helpers for the page tests.
import test_tabs { BrowserTab, css, open_blank_tab, wait }

// A small window and few frames keep the tests quick.
pub fn open_game() -> BrowserTab {
  tab = open_blank_tab()
  tab.resize(760, 475)
  tab.set_frame_rate(10)
  tab.visit("/")
  tab
}

pub fn start_dive(site: Str = "The Wheelhouse") -> BrowserTab {
  tab = open_game()
  tab.click(site)
  tab.click("Dive")
  wait(200ms)
  tab
}

pub fn hold(tab: BrowserTab, key: Str, time: Duration) {
  tab.key_down(key)
  wait(time)
  tab.key_up(key)
}

// The numbers that the matching elements start with.
pub fn numbers(tab: BrowserTab, selector: Str) -> List<F64> {
  tab.texts(css(selector))
    .map(text => text.cut(' ').0.replace("−", "-").to_float() else panic("{text}"))
}
