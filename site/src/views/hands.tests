// Steps that the page tests share.
import json
import test_tabs { BrowserTab, css, open_blank_tab }
import ../rules/picture { Picture }

// A test can only fill the :unsent area once the page is open, so this uses the page's fallback.
pub fn open_with(saved: Picture) -> BrowserTab {
  tab = open_blank_tab()
  tab.store(:local, "picture", json.encode(saved))
  tab.visit("/")
  tab
}

pub fn point_at_cell(tab: BrowserTab, x: Int, y: Int) {
  tab.point_at(css("#easel"), F64(x * 15), F64(y * 15))
}

pub fn drag_through(tab: BrowserTab, positions: [(Int, Int)]) {
  for i, (x, y) in positions {
    point_at_cell(tab, x, y)
    if i == 0 { tab.pointer_down() }
  }

  tab.pointer_up()
}

pub fn painted_outline(tab: BrowserTab, region: Int) -> Text? {
  tab.attribute(css("#easel [data-region='{region}']"), "d")
}
