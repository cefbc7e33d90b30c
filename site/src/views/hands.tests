// Steps that the page tests share.
import json
import test_tabs { BrowserTab, css, open_blank_tab }
import ../rules/picture { Picture }

// A test can only fill the :unsent area once the page is open, so this uses the page's fallback.
pub fn open_with(saved: Picture) -> BrowserTab {
  tab = open_blank_tab()
  tab.store(:local, "picture", json.encode(saved))
  tab.visit("/")
  tab
}

pub fn stored_picture(tab: BrowserTab) -> Picture {
  text = tab.stored(:unsent, "picture") else tab.stored(:local, "picture")
  json.try_decode<Picture>(text else "") else panic("nothing is saved")
}

// Where the pointer goes in a cell. A brush or a shape that follows the top left corners has its
// edges on the grid's lines, which makes its outline easy to work out.
pub table Aim | offset: F64 {
  middle      | 7.5
  corner      | 0.0
}

pub fn point_at_cell(tab: BrowserTab, x: Int, y: Int, aim: Aim = :middle) {
  tab.point_at(css("#easel"), F64(x * 15) + aim.offset, F64(y * 15) + aim.offset)
}

pub fn drag_through(tab: BrowserTab, cells: [(Int, Int)], aim: Aim = :middle) {
  for i, (x, y) in cells {
    point_at_cell(tab, x, y, aim: aim)
    if i == 0 { tab.pointer_down() }
  }

  tab.pointer_up()
}

pub fn click_cell(tab: BrowserTab, x: Int, y: Int) { drag_through(tab, [(x, y)]) }

// The warnings in the touch check.
pub fn problems(tab: BrowserTab) -> List<Text> { tab.texts(css("#checks strong")) }

pub fn painted_outline(tab: BrowserTab, region: Int) -> Text? {
  tab.attribute(css("#easel [data-region='{region}']"), "d")
}
